import random
import ./mushaf { Mushaf }
import ./samples { is_one_word, listed_words, sample_text, text_of, with_attached_letters }

fn described(repeat: Repeat) -> Text {
  (here, there) = (repeat.here.first, repeat.there.first)
  "{repeat.word_count} from {here.verse}.{here.word} at {there.surah}:{there.verse}.{there.word}"
}

fn repeats_of(surah: Int, number: Int) -> List<Text> {
  of_verse(Concordance(sample_text()), Verse { surah, number }).map(repeat => described(repeat))
}

expect repeats_of(95, 6) == ["5 from 6.1 at 103:3.1"]
expect repeats_of(114, 1) == ["3 from 1.1 at 113:1.1"]
expect repeats_of(109, 5) == ["5 from 5.1 at 109:3.1"]
expect repeats_of(113, 4).is_empty()  // It shares only two words with its neighbors.

fn runs_through(one: Str, other: Str) -> Bool {
  index = Concordance(text_of([["a {one} b"], ["a {other} b"]]))
  of_verse(index, Verse { surah: 1, number: 1 }).map(repeat => repeat.word_count) == [3]
}

test "a repeat runs through any two forms of a listed word" (seed: u32) {
  var rng = random.new(seed)
  for word in listed_words {
    forms = with_attached_letters(edit rng, word)
    expect forms.all(one => forms.all(other => runs_through(one, other)))
  }
}

expect not runs_through("أنت", "إنه")
expect not runs_through("قل", "قال")
expect not runs_through("رحمات", "رحمة")
expect not runs_through("ورحمت", "فرحمة")

// Compares every word with every other, with no index.
fn plain_repeats(mushaf: Mushaf, verse: Verse) -> List<Text> {
  var all = List<(Place, Text)>(), found = List<Text>()
  for surah in mushaf.surahs {
    for v, text in surah.verses {
      for w, word in text.words().list() {
        all.push((Place { surah: surah.number, verse: v + 1, word: w + 1 }, word))
      }
    }
  }

  near = all.filter(
    ((place, _)) => place.surah == verse.surah and (place.verse - verse.number).abs() <= 1
  )
  for surah in mushaf.surahs {
    other = all.filter(((place, _)) => place.surah == surah.number)
    for i, (here, _) in near {
      for j, (there, _) in other {
        if here == there or (i > 0 and j > 0 and is_one_word(near[i - 1].1, other[j - 1].1)) {
          continue
        }

        var n = 0
        while i + n < near.size
            and j + n < other.size
            and is_one_word(near[i + n].1, other[j + n].1) {
          n += 1
        }

        if n >= 3 and near[i..i + n].any(((place, _)) => place.verse == verse.number) {
          found.push(
            "{n} from {here.verse}.{here.word} at {there.surah}:{there.verse}.{there.word}"
          )
        }
      }
    }
  }

  found
}

test "the index finds just the runs that a plain search does" (seed: u32) {
  var rng = random.new(seed)
  mushaf = text_of(List.filled_by(3, _ => {
    List.filled_by(1 + rng.below(5), _ => {
      List.filled_by(1 + rng.below(5), _ => ["a", "a", "سنت", "سنة"][rng.below(4)]).join(" ")
    })
  }))

  index = Concordance(mushaf)
  for surah in mushaf.surahs {
    for number in 1..=surah.verses.size {
      verse = Verse { surah: surah.number, number }
      found = of_verse(index, verse).map(repeat => described(repeat))
      expect found.sorted() == plain_repeats(mushaf, verse).sorted()
    }
  }
}
