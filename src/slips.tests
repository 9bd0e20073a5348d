import random
import ./mushaf { Mushaf }
import ./samples { sample_text, text_of, verses }

fn suspects(text: Mushaf, at: (Int, Int, Int), spoken: Str, learned: [Passage] = []) -> List<Text> {
  place = Place { surah: at.0, verse: at.1, word: at.2 }
  competitors(Concordance(text), place, spoken, learned)
    .map(each => "{each.place.surah}:{each.place.verse}")
}

test "a slip after a shared phrase is traced, however the teacher spells it" {
  spoken = each("وتواصوا بالحق", "وَتَوَاصَوْا۟ بِٱلْحَقِّ", "وتواصو", "وتواصوا بالهق وتواصوا")
  expect suspects(sample_text(), (95, 6, 6), spoken) == ["103:3"]
}

test "the teacher may mark the slip from the start of the shared phrase" {
  expect suspects(sample_text(), (103, 3, 1), "إلا الذين آمنوا وعملوا الصالحات فلهم") == ["95:6"]
}

test "a repeated verse leads into what follows its twin" {
  expect suspects(sample_text(), (109, 4, 1), "لكم") == ["109:6"]
  expect suspects(sample_text(), (109, 6, 1), "ولا") == ["109:4"]
}

test "words that are added after a verse's last are traced, even at the end of the text" {
  text = text_of([["a b", "z"], ["a b c"], ["a b"]])
  expect suspects(text, (each(1, 3), 1, 3), "c") == ["2:1"]
}

test "a vocative may be typed as a word of its own" {
  expect suspects(sample_text(), (114, 1, 2), "يا أيها الكافرون") == ["109:1"]
}

test "no passage is blamed without evidence" {
  spoken = each("كلام آخر تماما", "الناس", "فلهم أجر", "غير ممنون", "وتواصوا كلام آخر")
  expect suspects(sample_text(), (95, 6, 6), spoken).is_empty()
}

test "words that differ only by an alef are told apart" {
  text = text_of([["فَكَذَّبُوهُ فَأَنجَيْنَٰهُ"], ["فَكَذَّبُوهُ فَنَجَّيْنَٰهُ"]])
  expect suspects(text, (2, 1, 2), "فأنجيناه") == ["1:1"]
  expect suspects(text, (1, 1, 2), "فنجيناه") == ["2:1"]
}

test "the spoken words count most, then a shared phrase, and then what the student has learned" {
  text = text_of([["a b c d e"], ["x y z"], ["b c d x y"], ["a b c d x y"]])
  expect suspects(text, (1, 1, 5), "x y z") == ["2:1"]
  expect suspects(text, (1, 1, 5), "x y") == ["4:1", "3:1", "2:1"]
  expect suspects(text, (1, 1, 5), "x y", [verses(2, 1, 1), verses(3, 1, 1)])
    == ["3:1", "4:1", "2:1"]
}

test "a slip is traced just when another verse has its words, and only to verses that do" (
  seed: u32,
) {
  var rng = random.new(seed)
  letters = ["a", "b", "c", "d", "e"]
  others =
    List.filled_by(6, _ => List.filled_by(1 + rng.below(8), _ => letters[rng.below(5)]).join(" "))
  spoken = "{letters[rng.below(5)]} {letters[rng.below(5)]}"
  var surahs: List<List<Text>> = others.map(verse => [verse])
  surahs.push(["a x b y"])

  place = Place { surah: 7, verse: 1, word: 1 + rng.below(4) }
  found = competitors(Concordance(text_of(surahs)), place, spoken, [])
  expect found.size == min(3, others.count(verse => verse.contains(spoken)))
  expect found.all(each => others[each.place.surah - 1].contains(spoken))
}
