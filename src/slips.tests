import random
import ./mushaf { Mushaf }
import ./named_verses { has_spoken_words }
import ./passage { Verse }
import ./samples {
  is_one_word, listed_words, sample_text, text_of, text_with_two_spellings, verses,
  with_attached_letters,
}
import ./words

fn suspects(text: Mushaf, at: (Int, Int, Int), spoken: Str, learned: [Passage] = []) -> List<Text> {
  place = Place { surah: at.0, verse: at.1, word: at.2 }
  competitors(Concordance(text), place, spoken, learned)
    .map(each => "{each.place.surah}:{each.place.verse}")
}

test "a slip after a shared phrase is traced, however the teacher spells it" {
  spoken = each("وتواصوا بالحق", "وَتَوَاصَوْا۟ بِٱلْحَقِّ", "وتواصو", "وتواصوا بالهق وتواصوا")
  expect suspects(sample_text(), (95, 6, 6), spoken) == ["103:3"]
}

test "the teacher may mark the slip from the start of the shared phrase" {
  expect suspects(sample_text(), (103, 3, 1), "إلا الذين آمنوا وعملوا الصالحات فلهم") == ["95:6"]
}

test "a repeated verse leads into what follows its twin" {
  expect suspects(sample_text(), (109, 4, 1), "لكم") == ["109:6"]
  expect suspects(sample_text(), (109, 6, 1), "ولا") == ["109:4"]
}

test "words that are added after a verse's last are traced, even at the end of the text" {
  text = text_of([["a b", "z"], ["a b c"], ["a b"]])
  expect suspects(text, (each(1, 3), 1, 3), "c") == ["2:1"]
}

test "a vocative may be typed as a word of its own" {
  expect suspects(sample_text(), (114, 1, 2), "يا أيها الكافرون") == ["109:1"]
}

// Each vocative as it's typed, as one word and as two.
const vocatives: List<List<Text>> = [
  ["يا قوم", "يَٰقَوْمِ", "يَا قَوْمِ"],
  ["ويا قوم", "وَيَٰقَوْمِ", "وَيَا قَوْمِ"],
  ["يا أيها", "يَٰٓأَيُّهَا", "يَا أَيُّهَا"],
  ["ويا آدم", "وَيَٰٓـَٔادَمُ", "وَيَا آدَمُ"],
]

// Verses that write some of the vocatives in either way, or have words that resemble them.
fn look_alikes(edit rng: random.Rng) -> List<Text> {
  all: List<Text> = ["وَإِيَّٰىَ", "يَقُومُ", "وَيَقُومُ", "قَوْمِ"]
  (all + vocatives.flat_map(forms => copy forms[1..]))
    .filter(_ => rng.below(3) == 0)
    .map(word => "x x {word} x x")
}

// Words with one to four vocatives, as they're typed and as two verses might write them. Each is
// followed by a word that nothing else has.
fn phrase_with_vocatives(edit rng: random.Rng) -> List<Text> {
  var ways = List.filled_by(3, _ => List<Text>())
  for i in 0..1 + rng.below(4) {
    forms = vocatives[rng.below(vocatives.size)]
    for at, edit way in ways {
      way.push(forms[if at == 0 { 0 } else { 1 + rng.below(2) }])
      way.push("b{"c".repeat(i)}")
    }
  }

  ways.map(way => way.join(" "))
}

test "vocatives match a verse however it divides each, whatever else the text has" (seed: u32) {
  var rng = random.new(seed)
  [typed, written, _] = phrase_with_vocatives(edit rng) else panic("there are three")
  index = Concordance(text_of([["z z"], [written], look_alikes(edit rng) + ["x"]]))
  found = competitors(index, Place { surah: 1, verse: 1, word: 1 }, typed, [])
  expect found.map(each => (each.place, each.matched_words))
    == [(Place { surah: 2, verse: 1, word: 1 }, written.words().count())]
  expect has_spoken_words(index, Verse { surah: 2, number: 1 }, typed)
}

test "a vocative alone names a verse, and counts as the words that are written there" (seed: u32) {
  var rng = random.new(seed)
  (forms, word_count) = (vocatives[rng.below(vocatives.size)], 1 + rng.below(2))
  index = Concordance(text_of([[forms[word_count]], look_alikes(edit rng) + ["x"]]))
  verse = Verse { surah: 1, number: 1 }
  expect has_spoken_words(index, verse, forms[0])
  expect has_spoken_words(index, verse, "z {forms[0]}") == (word_count == 2)
}

// Words that can be divided in many ways at once.
test "any mix of particles is traced only to verses that may be named" (seed: u32) {
  var rng = random.new(seed)
  pieces: List<Text> = [
    "يا", "ويا", "و", "ا", "قوم", "يقوم", "ويقوم", "ياقوم", "وإياي", "b", "وb", "يَوٰb", "ياb", "يوb",
  ]
  phrases = List.filled_by(16, _ => {
    List.filled_by(1 + rng.below(6), _ => pieces[rng.below(pieces.size)]).join(" ")
  })

  index = Concordance(text_of([copy phrases[..1 + rng.below(8)]]))
  for spoken in phrases {
    for found in competitors(index, Place { surah: 1, verse: 1, word: 1 }, spoken, []) {
      expect has_spoken_words(index, found.place.whole_verse(), spoken)
    }
  }
}

test "how two verses divide a vocative is no reason to prefer one, or where they part" (seed: u32) {
  var rng = random.new(seed)
  [typed, one, other] = phrase_with_vocatives(edit rng) else panic("there are three")
  text = text_of([[one, "d"], [other, "f"], ["z z"], look_alikes(edit rng) + ["x"]])
  expect suspects(text, (1, 1, 1), typed).is_empty()
  expect suspects(text, (1, 1, 1), "{typed} f") == ["2:2"]
  expect suspects(text, (3, 1, 1), typed) == ["2:1", "1:1"]
  expect suspects(text, (3, 1, 1), "{typed} d") == ["1:1"]
}

test "where a verse lacks a vocative, it counts as the text usually writes it" {
  (elsewhere, count) = each(("يَٰقَوْمِ", 1), ("يَا قَوْمِ", 2), ("يَا قَوْمِ يَقُومُ", 2))
  text = text_of([["z z"], ["x x b c d"], [elsewhere]])
  expect suspects(text, (1, 1, 1), "يا قوم b c d") == ["2:1"]
  expect suspects(text, (1, 1, 1), "يا قوم b c").is_empty() == (count == 2)
}

// Surah 2 reads the last vocative as one word, and so has one fewer that's spelled inexactly.
test "a verse is no competitor if it has no spoken word that the right one lacks" {
  text = text_of([["يا وإياي x d f g"], ["يا z d f g"], ["يوي", "ويقوم"]])
  expect suspects(text, (1, 1, 1), "يا ويا قوم d f g").is_empty()
}

test "no passage is blamed without evidence" {
  spoken = each("كلام آخر تماما", "الناس", "فلهم أجر", "غير ممنون", "وتواصوا كلام آخر")
  expect suspects(sample_text(), (95, 6, 6), spoken).is_empty()
}

test "words that differ only by an alef are told apart" {
  text = text_of([["فَكَذَّبُوهُ فَأَنجَيْنَٰهُ"], ["فَكَذَّبُوهُ فَنَجَّيْنَٰهُ"]])
  expect suspects(text, (2, 1, 2), "فأنجيناه") == ["1:1"]
  expect suspects(text, (1, 1, 2), "فنجيناه") == ["2:1"]
}

test "a word is found where the text writes one of its letters small" {
  // From 2:136, 3:84 and 4:163. Only the first has the small yeh.
  text = text_of([
    ["وَمَآ أُنزِلَ إِلَىٰٓ إِبْرَٰهِـۧمَ وَإِسْمَٰعِيلَ"],
    ["وَمَآ أُنزِلَ عَلَىٰٓ إِبْرَٰهِيمَ وَإِسْمَٰعِيلَ"],
    ["وَأَوْحَيْنَآ إِلَىٰٓ إِبْرَٰهِيمَ وَإِسْمَٰعِيلَ"],
  ])

  expect suspects(text, (2, 1, 3), "إلى إبراهيم") == ["1:1", "3:1"]
}

// Whether a slip is traced to a verse that has `written` where the teacher typed `typed`.
fn is_found(typed: Str, written: Str) -> Bool {
  suspects(text_of([["a b"], ["a {written}"]]), (1, 1, 2), typed) == ["2:1"]
}

const marks = "\u{64e}\u{651}\u{653}\u{654}\u{6df}\u{640}"
const small_letters = "\u{670}\u{670}\u{6e5}\u{6e6}\u{6e7}\u{8f3}"

// It favors the letters that a mark can change the reading of.
fn random_letters(edit rng: random.Rng) -> Text {
  letters = "اءوويىیلتة".char_list()
  List.filled_by(1 + rng.below(4), _ => "{letters[rng.below(letters.size)]}").join("")
}

fn with_vowel_signs(edit rng: random.Rng, letters: Str) -> Text {
  signs = "{marks}{small_letters}".char_list()
  var word = ""
  for letter in letters.chars {
    word.push_char(letter)
    for _ in 0..rng.below(3) { word.push_char(signs[rng.below(signs.size)]) }
  }

  word
}

test "a word with the text's own letters is recognized, whichever marks each has" (seed: u32) {
  var rng = random.new(seed)
  letters = random_letters(edit rng)
  (typed, written) = (with_vowel_signs(edit rng, letters), with_vowel_signs(edit rng, letters))
  (index, verse) = (Concordance(text_of([[written]])), Verse { surah: 1, number: 1 })
  for spoken in [typed, letters] {
    expect is_found(spoken, written) and is_found(spoken, letters)
    expect has_spoken_words(index, verse, spoken)
  }
}

fn is_spelled_alike(one: Str, other: Str) -> Bool {
  (a, b) = (words.spelling(one), words.spelling(other))
  words.skeleton(a) == words.skeleton(b)
    or (words.modern(a) is some(form) and words.modern(b) == form)
}

test "two words are the same just if they're alike with their marks, or with none" (seed: u32) {
  var rng = random.new(seed)
  forms = listed_words[rng.below(listed_words.size)]
  (one, other) = if rng.below(4) == 0 {
    (forms[1 + 2 * rng.below(2)], forms[1 + 2 * rng.below(2)])
  } else {
    (random_letters(edit rng), random_letters(edit rng))
  }

  (typed, written) = (with_vowel_signs(edit rng, one), with_vowel_signs(edit rng, other))
  expect is_found(typed, written)
    == (is_spelled_alike(typed, written) or is_spelled_alike(one, other))
}

test "a word's letters may be another verse's, though the right word is read the same" {
  text = text_of([["a ٱلصَّلَاةَ"], ["a ٱلصَّلَوٰةَ"]])
  expect suspects(text, (1, 1, 2), "الصلوة") == ["2:1"]
  expect suspects(text, (2, 1, 2), "الصلوة").is_empty()
}

test "a listed word is the same in each of its forms, and the closer one fits better" (seed: u32) {
  var rng = random.new(seed)
  for word in listed_words {
    forms = with_attached_letters(edit rng, word)
    (one, other) = (forms[rng.below(4)], forms[rng.below(4)])
    expect is_found(one, other)
    expect suspects(text_of([["{one} b"], ["{other} c"]]), (1, 1, 2), "c") == ["2:1"]

    // The closer spelling is further away, and may have marks that weren't typed.
    (close, far) = [(0, 2), (2, 0)][rng.below(2)]
    typed = forms[close + rng.below(2)]
    text =
      text_of([["a b"], ["a {forms[far + rng.below(2)]}"], ["a {forms[close + rng.below(2)]}"]])
    expect suspects(text, (1, 1, 2), typed) == ["3:1", "2:1"]
    expect suspects(text, (2, 1, 2), typed).is_empty()
    expect suspects(text, (3, 1, 2), typed).is_empty()
  }
}

test "the list makes no other words the same" {
  (one, other) = each(
    ("أنت", "إنه"),
    ("كلمت", "كلمة"),
    ("علمؤا", "علماء"),
    ("حسنت", "حسنة"),
    ("كرحمت", "كرحمة"),
    ("أنعمت", "أنعمه"),
    ("ورحمت", "رحمة"),
    ("رحمتك", "رحمةك"),
    ("رحمات", "رحمة"),
    ("امرأت", "أمره"),
    ("جزؤا", "جزء"),
    ("يبدو", "يبدأ"),
    ("وراء", "ورأى"),
    ("ورءيا", "ورؤيا"),
  )

  expect not is_found(one, other) and not is_found(other, one)
}

test "a listed word still matches one that differs from it only by an alef or a hamza" {
  expect is_found("يبدؤ", "يَبْدَؤُا۟") and is_found("يبدء", "يَبْدَأُ")
}

test "the student hasn't strayed yet at a listed word that's only spelled differently" {
  text = text_of([["a نعمت", "b"], ["a نعمة", "c"]])
  expect suspects(text, (1, 1, 2), "نعمة c") == ["2:2"]
}

test "the right words in modern spelling have no competitor, though one also lacks an alef" {
  expect suspects(text_with_two_spellings(), (3, 2, 1), "وذلك جزاء").is_empty()
}

test "words that differ by more than a listed word's spelling still have a competitor" {
  text = text_of([["نعمت فأنجيناه b"], ["نعمة فنجيناه c"]])
  expect suspects(text, (1, 1, 1), each("نعمة فنجيناه", "نعمة فأنجيناه c")) == ["2:1"]
  expect suspects(text_with_two_spellings(), (1, 1, 3), "لعنة الله كلام") == ["2:1"]
}

test "an attached letter may be typed apart from a listed word" {
  expect is_found("و رحمة", "وَرَحْمَتُ")
}

test "two words are still read as one where the first is another word's bare letters" {
  text = text_of([["a b"], ["a مَوْلَاهُمْ"], ["مَوٰل"]])
  expect suspects(text, (1, 1, 2), "مول هم") == ["2:1"]
}

test "the spoken words count most, then a shared phrase, and then what the student has learned" {
  text = text_of([["a b c d e"], ["x y z"], ["b c d x y"], ["a b c d x y"]])
  expect suspects(text, (1, 1, 5), "x y z") == ["2:1"]
  expect suspects(text, (1, 1, 5), "x y") == ["4:1", "3:1", "2:1"]
  expect suspects(text, (1, 1, 5), "x y", [verses(2, 1, 1), verses(3, 1, 1)])
    == ["3:1", "4:1", "2:1"]
}

test "a slip is traced just when another verse has its words, and only to verses that do" (
  seed: u32,
) {
  var rng = random.new(seed)
  letters = ["a", "b", "c", "d", "e"]
  others =
    List.filled_by(6, _ => List.filled_by(1 + rng.below(8), _ => letters[rng.below(5)]).join(" "))
  spoken = "{letters[rng.below(5)]} {letters[rng.below(5)]}"
  var surahs: List<List<Text>> = others.map(verse => [verse])
  surahs.push(["a x b y"])

  place = Place { surah: 7, verse: 1, word: 1 + rng.below(4) }
  found = competitors(Concordance(text_of(surahs)), place, spoken, [])
  expect found.size == min(3, others.count(verse => verse.contains(spoken)))
  expect found.all(each => others[each.place.surah - 1].contains(spoken))
}

test "a named verse has most of the words in any order, or they run into or out of it" {
  index = Concordance(text_of([["b c", "d f g h j", "k l"], ["m n"]]))
  (spoken, surah, number, has_them) = each(
    ("g", 1, 2, true),
    ("d f h j", 1, 2, true),
    ("g f x", 1, 2, true),
    ("b c d", 1, 2, true),
    ("j k l", 1, 2, true),
    ("x b c", 1, 1, true),
    ("d x", 1, 2, false),
    ("k l", 1, 2, false),
    ("x k l", 1, 2, false),
    ("l m n", 1, 3, false),
    ("k l m", 2, 1, false),
  )

  expect has_spoken_words(index, Verse { surah, number }, spoken) == has_them
}

test "a named verse's words are compared without marks, and in either spelling" {
  (index, verse) = (Concordance(text_with_two_spellings()), Verse { surah: 1, number: 1 })
  expect has_spoken_words(index, verse, each("والخامسة", "لعنة", "لَعْنَتُ"))
  expect not has_spoken_words(index, verse, "غضب")
}

// The rest is a plain model of the tracing, which tries every word of the text and has no index.
// Its words are one letter, with or without an alef, or a listed word in either spelling. So two of
// them match if their first bytes do.
const vocabulary: List<Text> = ["a", "b", "سنت", "سنة", "a\u{627}"]

data PlainWord { text: Text, place: Place }

// `rank` is the order of NOTES.md, with the likeliest lowest.
data PlainMatch { verse: Verse, matched: Int, rank: List<Int> }

// A blank follows each surah.
fn plain_words(text: Mushaf) -> List<PlainWord?> {
  var all = List<PlainWord?>()
  for surah in text.surahs {
    for v, verse in surah.verses {
      for w, word in verse.words().list() {
        place = Place { surah: surah.number, verse: v + 1, word: w + 1 }
        all.push(PlainWord { text: word, place })
      }
    }

    all.push(none)
  }

  all
}

// The words from a position to the end of its surah, or back to its start.
fn read_on(all: [PlainWord?], from: Int, step: Int) -> List<PlainWord> {
  var read_so_far = List<PlainWord>()
  while all.get(from + step * read_so_far.size) is some(some(word)) { read_so_far.push(word) }
  read_so_far
}

fn is_at(words: [PlainWord], i: Int, word: PlainWord) -> Bool {
  words.get(i) is some(other) and is_one_word(other.text, word.text)
}

// How many of the spoken words are matched, and how many exactly.
fn plain_fit(spoken: [Text], written: [PlainWord]) -> (Int, Int) {
  offsets = List.filled_by(min(spoken.size, written.size), i => i)
  matched = offsets.count(i => spoken[i][0] == written[i].text[0])
  (matched, offsets.count(i => spoken[i] == written[i].text))
}

// How many of the spoken words are written there, in one of their own spellings.
fn same_words(spoken: [Text], written: [PlainWord]) -> Int {
  offsets = List.filled_by(min(spoken.size, written.size), i => i)
  offsets.count(i => is_one_word(spoken[i], written[i].text))
}

fn plain_matches(text: Mushaf, at: Place, spoken: [Text], learned: [Passage]) -> List<PlainMatch> {
  all = plain_words(text)
  verse_start = all.find_where(word => word?.place == Place { ..at, word: 1 })
  here = (verse_start else panic("the text has this verse")) + at.word - 1
  (meant, said_before) = (read_on(all, here, 1), read_on(all, here - 1, -1))

  var matches = List<PlainMatch>()
  for there in 0..all.size {
    (written, before) = (read_on(all, there, 1), read_on(all, there - 1, -1))
    (matched, exact) = plain_fit(spoken, written)
    var shared = 0
    while shared < min(10, before.size) and is_at(said_before, shared, before[shared]) {
      shared += 1
    }

    has_enough = 2 * matched > spoken.size and (matched > 1 or shared > 0)
    if not has_enough or (matched, exact) <= plain_fit(spoken, meant) { continue }
    are_right = plain_fit(spoken, meant).0 == spoken.size
    if are_right and same_words(spoken, written) <= same_words(spoken, meant) { continue }

    differing = List
      .filled_by(min(spoken.size, written.size), i => i)
      .filter(i => spoken[i][0] == written[i].text[0] and meant.get(i)?.text != written[i].text)
    strayed = differing.first_where(i => not is_at(meant, i, written[i])) else differing[0]
    verse = written[strayed].place.whole_verse()
    is_known = learned.any(part => part.contains(verse.alone()))
    standing = if verse == at.whole_verse() { 0 } else if is_known { 1 } else { 2 }
    rank: List<Int> = [-min(shared, 3), standing, -shared, -exact, (there - here).abs()]
    matches.push(PlainMatch { verse, matched, rank })
  }

  matches.filter(one => matches.all(other => other.matched <= one.matched)).sorted_by(it => it.rank)
}

fn random_words(edit rng: random.Rng, at_most: Int) -> List<Text> {
  List.filled_by(1 + rng.below(at_most), _ => vocabulary[rng.below(vocabulary.size)])
}

test "slips of any length are traced and ranked as a plain search would" (seed: u32) {
  var rng = random.new(seed)
  text =
    text_of(List.filled_by(3, _ => List.filled_by(4, _ => random_words(edit rng, 5).join(" "))))
  index = Concordance(text)
  learned = [verses(1 + rng.below(3), 1, 2), verses(1 + rng.below(3), 3, 3)]
  for _ in 0..10 {
    (surah, verse) = (text.surahs[rng.below(3)], 1 + rng.below(4))
    at = Place { surah: surah.number, verse, word: 1 + rng.below(surah.word_count(verse) + 1) }
    var spoken = random_words(edit rng, 7)
    if rng.below(4) == 0 { spoken[rng.below(spoken.size)] = "z" }  // The text never has this.

    var best_of_each = Map<Verse, PlainMatch>()
    for one in plain_matches(text, at, spoken, learned) {
      if not best_of_each.has(one.verse) { best_of_each[one.verse] = one }
    }

    is_own_best = best_of_each.keys().first() == at.whole_verse()
    expected =
      best_of_each.values().filter(one => not is_own_best and one.verse != at.whole_verse())

    // Two verses may tie on everything, so this compares their ranks.
    found = competitors(index, at, spoken.join(" "), learned)
    expect found.map(one => copy best_of_each[one.place.whole_verse()].rank)
      == expected.first_items(3).map(one => copy one.rank)
    expect found.all(one => one.matched_words == expected[0].matched)
    expect Set.of(found.map(one => one.place.whole_verse())).size == found.size
  }
}

fn plainly_has_words(text: Mushaf, verse: Verse, spoken: [Text]) -> Bool {
  all = plain_words(text)
  own = all.filter_map(word => word).filter(word => word.place.whole_verse() == verse)
  for there in 0..all.size {
    written = read_on(all, there, 1)
    matched = List
      .filled_by(min(spoken.size, written.size), i => i)
      .filter(i => spoken[i][0] == written[i].text[0])
    if 2 * matched.size > spoken.size and matched.any(i => own.has(written[i])) { return true }
  }

  2 * spoken.count(said => own.any(word => said[0] == word.text[0])) > spoken.size
}

test "a named verse has the words just when a plain search says so, as each competitor does" (
  seed: u32,
) {
  var rng = random.new(seed)
  text =
    text_of(List.filled_by(2, _ => List.filled_by(4, _ => random_words(edit rng, 3).join(" "))))
  (index, spoken) = (Concordance(text), random_words(edit rng, 7))
  for surah in text.surahs {
    for number in 1..=4 {
      verse = Verse { surah: surah.number, number }
      expect has_spoken_words(index, verse, spoken.join(" "))
        == plainly_has_words(text, verse, spoken)

      at = Place { surah: surah.number, verse: number, word: 1 }
      for found in competitors(index, at, spoken.join(" "), []) {
        expect has_spoken_words(index, found.place.whole_verse(), spoken.join(" "))
      }
    }
  }
}
