// Slips whose words are divided otherwise than a verse divides them.
import random
import server/scenarios
import ./mushaf { Mushaf, Surah }
import ./named_verses { has_spoken_words }
import ./passage { Place }
import ./samples { clean, is_found, naming, sample_text, slipping, suspects, text_of }
import ./scenes { class_knowing, with_server }
import ./slips { competitors }

test "a vocative may be typed as a word of its own" {
  expect suspects(sample_text(), (114, 1, 2), "يا أيها الكافرون") == ["109:1"]
}

// Each vocative as it's typed, as one word and as two.
const vocatives: List<List<Text>> = [
  ["يا قوم", "يَٰقَوْمِ", "يَا قَوْمِ"],
  ["ويا قوم", "وَيَٰقَوْمِ", "وَيَا قَوْمِ"],
  ["يا أيها", "يَٰٓأَيُّهَا", "يَا أَيُّهَا"],
  ["ويا آدم", "وَيَٰٓـَٔادَمُ", "وَيَا آدَمُ"],
]

// Verses that write some of the vocatives in either way, or have words that resemble them.
fn look_alikes(edit rng: random.Rng) -> List<Text> {
  all: List<Text> = ["وَإِيَّٰىَ", "يَقُومُ", "وَيَقُومُ", "قَوْمِ"]
  (all + vocatives.flat_map(forms => copy forms[1..]))
    .filter(_ => rng.below(3) == 0)
    .map(word => "x x {word} x x")
}

// Words with one to four vocatives, as they're typed and as two verses might write them. Each is
// followed by a word that nothing else has.
fn phrase_with_vocatives(edit rng: random.Rng) -> List<Text> {
  var ways = List.filled_by(3, _ => List<Text>())
  for i in 0..1 + rng.below(4) {
    forms = vocatives[rng.below(vocatives.size)]
    for at, edit way in ways {
      way.push(forms[if at == 0 { 0 } else { 1 + rng.below(2) }])
      way.push("b{"c".repeat(i)}")
    }
  }

  ways.map(way => way.join(" "))
}

test "vocatives match a verse however it divides each, whatever else the text has" (seed: u32) {
  var rng = random.new(seed)
  [typed, written, _] = phrase_with_vocatives(edit rng) else panic("there are three")
  index = Concordance(text_of([["z z"], [written], look_alikes(edit rng) + ["x"]]))
  found = competitors(index, Place { surah: 1, verse: 1, word: 1 }, typed, [])
  expect found.map(each => (each.place, each.matched_words))
    == [(Place { surah: 2, verse: 1, word: 1 }, written.words().count())]
  expect has_spoken_words(index, Verse { surah: 2, number: 1 }, typed)
}

test "a vocative alone names a verse, and counts as the words that are written there" (seed: u32) {
  var rng = random.new(seed)
  (forms, word_count) = (vocatives[rng.below(vocatives.size)], 1 + rng.below(2))
  index = Concordance(text_of([[forms[word_count]], look_alikes(edit rng) + ["x"]]))
  verse = Verse { surah: 1, number: 1 }
  expect has_spoken_words(index, verse, forms[0])
  expect has_spoken_words(index, verse, "z {forms[0]}") == (word_count == 2)
}

// Words that can be divided in many ways at once.
test "any mix of particles is traced only to verses that may be named" (seed: u32) {
  var rng = random.new(seed)
  pieces: List<Text> = [
    "يا", "ويا", "و", "ا", "قوم", "يقوم", "ويقوم", "ياقوم", "وإياي", "b", "وb", "يَوٰb", "ياb", "يوb",
  ]
  phrases = List.filled_by(16, _ => {
    List.filled_by(1 + rng.below(6), _ => pieces[rng.below(pieces.size)]).join(" ")
  })

  index = Concordance(text_of([copy phrases[..1 + rng.below(8)]]))
  for spoken in phrases {
    for found in competitors(index, Place { surah: 1, verse: 1, word: 1 }, spoken, []) {
      expect has_spoken_words(index, found.place.whole_verse(), spoken)
    }
  }
}

test "how two verses divide a vocative is no reason to prefer one, or where they part" (seed: u32) {
  var rng = random.new(seed)
  [typed, one, other] = phrase_with_vocatives(edit rng) else panic("there are three")
  text = text_of([[one, "d"], [other, "f"], ["z z"], look_alikes(edit rng) + ["x"]])
  expect suspects(text, (1, 1, 1), typed).is_empty()
  expect suspects(text, (1, 1, 1), "{typed} f") == ["2:2"]
  expect suspects(text, (3, 1, 1), typed) == ["2:1", "1:1"]
  expect suspects(text, (3, 1, 1), "{typed} d") == ["1:1"]
}

test "where a verse lacks a vocative, it counts as the text usually writes it" {
  (elsewhere, count) = each(("يَٰقَوْمِ", 1), ("يَا قَوْمِ", 2), ("يَا قَوْمِ يَقُومُ", 2))
  text = text_of([["z z"], ["x x b c d"], [elsewhere]])
  expect suspects(text, (1, 1, 1), "يا قوم b c d") == ["2:1"]
  expect suspects(text, (1, 1, 1), "يا قوم b c").is_empty() == (count == 2)
}

test "an attached letter may be typed apart from a listed word" {
  expect is_found("و رحمة", "وَرَحْمَتُ")
}

test "two words are still read as one where the first is another word's bare letters" {
  text = text_of([["a b"], ["a مَوْلَاهُمْ"], ["مَوٰل"]])
  expect suspects(text, (1, 1, 2), "مول هم") == ["2:1"]
}

// 2:1 is the end of 2:40, and surah 11 is from Hud 29, 51, 3 and 52.
fn text_with_vocatives() -> Mushaf {
  text = text_of([
    ["وَإِيَّٰىَ فَٱرْهَبُونِ"],
    [
      "وَيَٰقَوْمِ لَآ أَسْـَٔلُكُمْ عَلَيْهِ مَالًا",
      "يَٰقَوْمِ لَآ أَسْـَٔلُكُمْ عَلَيْهِ أَجْرًا",
      "وَأَنِ ٱسْتَغْفِرُوا۟ رَبَّكُمْ ثُمَّ تُوبُوٓا۟ إِلَيْهِ",
      "وَيَٰقَوْمِ ٱسْتَغْفِرُوا۟ رَبَّكُمْ ثُمَّ تُوبُوٓا۟ إِلَيْهِ",
    ],
  ])

  Mushaf {
    ..text,
    surahs: [Surah { ..text.surahs[0], number: 2 }, Surah { ..text.surahs[1], number: 11 }],
  }
}

test "a vocative is traced to the verse that joins it, though another word resembles it"
    with scenarios {
  (recited, id) = each(
    (slipping(clean(11, 2, 2), 2, 1, "ويا قوم استغفروا ربكم ثم توبوا"), "11.2-11.4"),
    (slipping(clean(11, 2, 2), 2, 1, "ويا قوم لا أسألكم عليه مالا"), "11.1-11.2"),
    (naming(slipping(clean(11, 2, 2), 2, 1, "ويا قوم لا أسألكم"), 11, 1), "11.1-11.2"),
  )

  with_server(() => {
    class = class_knowing(text_with_vocatives())
    expect class.hear(recited).status() == 201
    expect class.confusion_ids() == [id]
  })
}

test "a vocative is traced to the verse that writes it apart, though it resembles one word"
    with scenarios {
  text = text_of([["يَا قَوْمِ اعْبُدُوا اللَّهَ"], ["يَوْمَ يَقُومُ النَّاسُ"], ["قُلْ هُوَ اللَّهُ أَحَدٌ"]])
  with_server(() => {
    class = class_knowing(text)
    expect class.hear(slipping(clean(3, 1, 1), 1, 1, "يا قوم اعبدوا")).status() == 201
    expect class.confusion_ids() == ["1.1-3.1"]
  })
}
