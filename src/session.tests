// Follows a student through random days at school, over HTTP, beside a plain model of what they've
// been given and how it went.
import json { Json }
import random
import server/scenarios { day, wait }
import ./mushaf { QuotedVerse }
import ./recitation { Recitation }
import ./samples { hesitating, sample_text, slipping }
import ./scenes { new_class, with_server }

data Shown { passage: Passage, verses: List<QuotedVerse> }
data ShownPair { recite: List<Shown> }

data ShownSession is Json {
  new: Shown?,
  recent: List<Shown>,
  older: List<Shown>,
  pairs: List<ShownPair>,
  joins: List<Shown>,
}

type Standing = unheard | weak | good | secure

fn verses_in(passages: [Passage]) -> Set<(Int, Int)> {
  var all = Set<(Int, Int)>()
  for part in passages {
    for number in part.first..=part.last { all.add((part.surah, number)) }
  }

  all
}

fn verses_that_are(wanted: [Standing], model: Map<Passage, Standing>) -> Set<(Int, Int)> {
  verses_in(model.keys().filter(part => wanted.has(model[part])))
}

fn check(session: ShownSession, model: Map<Passage, Standing>) {
  reviewed =
    session.recent + session.older + session.joins + session.pairs.flat_map(pair => pair.recite)
  expect verses_that_are([:weak, :good, :secure], model)
    .has_all(verses_in(reviewed.map(each => each.passage)))
  expect verses_that_are([:weak, :good], model)
    == verses_in(session.recent.map(each => each.passage))
  expect verses_that_are([:secure], model)
    .has_all(verses_in(session.older.map(each => each.passage)))

  text = sample_text()
  for shown in reviewed {
    surah = text.surahs.first_where(each => each.number == shown.passage.surah)
      else panic("no such surah")
    expect shown.verses.size == shown.passage.last - shown.passage.first + 1
    for i, verse in shown.verses {
      expect verse.text == surah.verses[shown.passage.first - 1 + i]
    }
  }
}

test "sessions keep the rules, whatever happens at school" (seed: u32) with scenarios {
  set_time_limit(5m)
  with_server(() => {
    class = new_class()
    _ = class.set_plan([114, 113, 109, 103, 95])
    var rng = random.new(seed), model = Map<Passage, Standing>(), has_had_new_today = false
    for _ in 0..40 {
      session = json.decode<ShownSession>(class.begin_session().body)
      is_finished = verses_in(model.keys()).size == 28
      is_owed_new = model.values().has(:unheard) or not (has_had_new_today or is_finished)
      expect (session.new is not none) == (is_owed_new and not model.values().has(:weak))
      if session.new is some(new) and not model.has(new.passage) {
        expect not verses_in(model.keys()).has_any(verses_in([new.passage]))
        model[new.passage] = :unheard
        has_had_new_today = true
      }

      check(session, model)

      chosen = model.keys()[if rng.below(2) == 0 { model.size - 1 } else { rng.below(model.size) }]
      standing = model[chosen]
      match rng.below(8) {
        0 => {
          wait(day)
          has_had_new_today = false
        }
        1 => {
          _ = class.teacher.put(class.path("portions/{chosen.surah}/{chosen.first}/secure"), "")
          if standing == :good { model[chosen] = :secure }
        }
        outcome => {
          // One hesitation is within the standard, and a slip isn't.
          var recited = hesitating(Recitation { passage: chosen }, chosen.last, 1)
          if outcome == 2 { recited = slipping(recited, chosen.first, 1, "من شر") }
          is_waiting = standing == :unheard and model.values().has(:weak)
          expect class.hear(recited).status() == if is_waiting { 409 } else { 201 }
          if not is_waiting and standing != :secure {
            model[chosen] = if outcome == 2 { :weak } else { :good }
          }
        }
      }
    }
  })
}
