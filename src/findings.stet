// All that a recitation takes from the text: where its marks fell, and where its slips came from.
import ./concordance { Concordance }
import ./confusions { Mixup }
import ./indexed_text { IndexedText }
import ./mushaf { Surah }
import ./named_verses
import ./passage { Passage, Place, Verse }
import ./recitation { Marked, NamedVerse, Recitation, Record, TracedSlip }
import ./slips
import ./spoken_words

// `meant` is the verse that the student should have been reciting, which may follow the marked one.
pub data Trace { slip: TracedSlip, meant: Verse }

pub data Findings { marked: Marked, traces: List<Trace> }

// Why a recitation's marks can't be taken.
pub type Refusal = not_in_text | same_verse | words_not_there

// It's a value and not a failure, since a route holds it until it knows that this is no retry.
pub type Verdict = accepted(Findings) | refused(Refusal)

pub fn examine(recitation: Recitation, text: IndexedText, learned: [Passage]) -> Verdict {
  if not recitation.fits(text.mushaf) { return :refused(:not_in_text) }
  surah = text.mushaf.surah(recitation.passage.surah) else panic("the recitation fits")
  check_named_verses(trace_slips(recitation, surah, text.concordance, learned), text.concordance)
}

// The recitation has to fit the text. `surah` is the part of it that was recited.
fn trace_slips(
  recitation: Recitation,
  surah: Surah,
  index: Concordance,
  learned: [Passage],
) -> Findings {
  spec sent = recitation.slips
  claim result.marked == recitation.marked(surah) and result.traces.size == sent.size
  claim every i, traced in result.traces {
    due = result.marked.due_at(result.marked.slips[i])
    traced.slip.place
        == Place { surah: recitation.passage.surah, verse: sent[i].verse, word: sent[i].word }
      and traced.slip.spoken == sent[i].spoken
      and traced.meant == due.whole_verse()
      and traced.slip.competitors == slips.competitors(index, due, sent[i].spoken, learned)
  }

  claim every i, traced in result.traces {
    traced.slip.into.map(it => NamedVerse { surah: it.surah, verse: it.number }) == sent[i].into
  }

  marked = recitation.marked(surah)
  traces = List.filled_by(marked.slips.size, i => {
    (mark, due) = (recitation.slips[i], marked.due_at(marked.slips[i]))
    place = Place { surah: recitation.passage.surah, verse: mark.verse, word: mark.word }
    competitors = slips.competitors(index, due, mark.spoken, learned)
    into = mark.into.map(named => named.as_verse() else panic("the recitation fits"))
    Trace {
      slip: TracedSlip { place, spoken: mark.spoken, competitors, into },
      meant: due.whole_verse(),
    }
  })

  Findings { marked, traces }
}

// Refuses the findings if a verse that the teacher named can't be paired.
fn check_named_verses(findings: Findings, index: Concordance) -> Verdict {
  claim (result == :refused(:same_verse))
    == any traced in findings.traces { traced.slip.into == traced.meant }

  claim if result is :accepted(kept) {
    kept == findings and every traced in kept.traces {
      if traced.slip.into is some(named) {
        named_verses.may_be_named(index, named, spoken_words.recognize(index, traced.slip.spoken))
      }
    }
  }

  if findings.traces.any(traced => traced.slip.into == traced.meant) {
    return :refused(:same_verse)
  }

  lacks_words = findings.traces.any(traced => {
    traced.slip.into is some(named)
      and not named_verses.has_spoken_words(index, named, traced.slip.spoken)
  })

  if lacks_words { :refused(:words_not_there) } else { :accepted(findings) }
}

// The verses to pair: one mixup for each slip that has a named verse or a competitor.
pub fn Findings.mixups(self) -> List<Mixup> {
  claim every traced in @traces {
    if traced.slip.source() is some(spoken) { result.has(Mixup { meant: traced.meant, spoken }) }
  }

  claim every mixup in result {
    any traced in @traces {
      traced.meant == mixup.meant and traced.slip.source() == mixup.spoken
    }
  }

  @traces.filter_map(traced => Mixup { meant: traced.meant, spoken: try traced.slip.source() })
}

// The history's entry for this recitation.
pub fn Findings.record(self, teacher: Str, at: Moment) -> Record {
  Marked { passage, hesitations, .. } = @marked
  Record { teacher, at, passage, hesitations, slips: @traces.map(each => each.slip) }
}
