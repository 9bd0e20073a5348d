// Which verses a slip is traced to, and in what order.
import random
import ./passage { Verse }
import ./plain_search { PlainMatch, plain_matches, random_words }
import ./samples { sample_text, suspects, text_of, verses }

test "a slip after a shared phrase is traced, however the teacher spells it" {
  spoken = each("وتواصوا بالحق", "وَتَوَاصَوْا۟ بِٱلْحَقِّ", "وتواصو", "وتواصوا بالهق وتواصوا")
  expect suspects(sample_text(), (95, 6, 6), spoken) == ["103:3"]
}

test "the teacher may mark the slip from the start of the shared phrase" {
  expect suspects(sample_text(), (103, 3, 1), "إلا الذين آمنوا وعملوا الصالحات فلهم") == ["95:6"]
}

test "a repeated verse leads into what follows its twin" {
  expect suspects(sample_text(), (109, 4, 1), "لكم") == ["109:6"]
  expect suspects(sample_text(), (109, 6, 1), "ولا") == ["109:4"]
}

test "words that are added after a verse's last are traced, even at the end of the text" {
  text = text_of([["a b", "z"], ["a b c"], ["a b"]])
  expect suspects(text, (each(1, 3), 1, 3), "c") == ["2:1"]
}

test "no passage is blamed without evidence" {
  spoken = each("كلام آخر تماما", "الناس", "فلهم أجر", "غير ممنون", "وتواصوا كلام آخر")
  expect suspects(sample_text(), (95, 6, 6), spoken).is_empty()
}

test "the spoken words count most, then a shared phrase, and then what the student has learned" {
  text = text_of([["a b c d e"], ["x y z"], ["b c d x y"], ["a b c d x y"]])
  expect suspects(text, (1, 1, 5), "x y z") == ["2:1"]
  expect suspects(text, (1, 1, 5), "x y") == ["4:1", "3:1", "2:1"]
  expect suspects(text, (1, 1, 5), "x y", [verses(2, 1, 1), verses(3, 1, 1)])
    == ["3:1", "4:1", "2:1"]
}

test "a slip is traced just when another verse has its words, and only to verses that do" (
  seed: u32,
) {
  var rng = random.new(seed)
  letters = ["a", "b", "c", "d", "e"]
  others =
    List.filled_by(6, _ => List.filled_by(1 + rng.below(8), _ => letters[rng.below(5)]).join(" "))
  spoken = "{letters[rng.below(5)]} {letters[rng.below(5)]}"
  var surahs: List<List<Text>> = others.map(verse => [verse])
  surahs.push(["a x b y"])

  place = Place { surah: 7, verse: 1, word: 1 + rng.below(4) }
  found = competitors(Concordance(text_of(surahs)), place, spoken, [])
  expect found.size == min(3, others.count(verse => verse.contains(spoken)))
  expect found.all(each => others[each.place.surah - 1].contains(spoken))
}

test "slips of any length are traced and ranked as a plain search would" (seed: u32) {
  var rng = random.new(seed)
  text =
    text_of(List.filled_by(3, _ => List.filled_by(4, _ => random_words(edit rng, 5).join(" "))))
  index = Concordance(text)
  learned = [verses(1 + rng.below(3), 1, 2), verses(1 + rng.below(3), 3, 3)]
  for _ in 0..10 {
    (surah, verse) = (text.surahs[rng.below(3)], 1 + rng.below(4))
    at = Place { surah: surah.number, verse, word: 1 + rng.below(surah.word_count(verse) + 1) }
    var spoken = random_words(edit rng, 7)
    if rng.below(4) == 0 { spoken[rng.below(spoken.size)] = "z" }  // The text never has this.

    var best_of_each = Map<Verse, PlainMatch>()
    for one in plain_matches(text, at, spoken, learned) {
      if not best_of_each.has(one.verse) { best_of_each[one.verse] = one }
    }

    is_own_best = best_of_each.keys().first() == at.whole_verse()
    expected =
      best_of_each.values().filter(one => not is_own_best and one.verse != at.whole_verse())

    // Two verses may tie on everything, so this compares their ranks.
    found = competitors(index, at, spoken.join(" "), learned)
    expect found.map(one => copy best_of_each[one.place.whole_verse()].rank)
      == expected.first_items(3).map(one => copy one.rank)
    expect found.all(one => one.matched_words == expected[0].matched)
    expect Set.of(found.map(one => one.place.whole_verse())).size == found.size
  }
}
