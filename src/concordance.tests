// Which typed words are the same as the text's.
import random
import server/scenarios
import ./named_verses { has_spoken_words }
import ./samples { clean, is_found, listed_words, naming, slipping, suspects, text_of }
import ./scenes { class_knowing, with_server }

test "a word is found where the text writes one of its letters small" {
  // From 2:136, 3:84 and 4:163. Only the first has the small yeh.
  text = text_of([
    ["وَمَآ أُنزِلَ إِلَىٰٓ إِبْرَٰهِـۧمَ وَإِسْمَٰعِيلَ"],
    ["وَمَآ أُنزِلَ عَلَىٰٓ إِبْرَٰهِيمَ وَإِسْمَٰعِيلَ"],
    ["وَأَوْحَيْنَآ إِلَىٰٓ إِبْرَٰهِيمَ وَإِسْمَٰعِيلَ"],
  ])

  expect suspects(text, (2, 1, 3), "إلى إبراهيم") == ["1:1", "3:1"]
}

const marks = "\u{64e}\u{651}\u{653}\u{654}\u{6df}\u{640}"
const small_letters = "\u{670}\u{670}\u{6e5}\u{6e6}\u{6e7}\u{8f3}"

// It favors the letters that a mark can change the reading of.
fn random_letters(edit rng: random.Rng) -> Text {
  letters = "اءوويىیلتة".char_list()
  List.filled_by(1 + rng.below(4), _ => "{letters[rng.below(letters.size)]}").join("")
}

fn with_vowel_signs(edit rng: random.Rng, letters: Str) -> Text {
  signs = "{marks}{small_letters}".char_list()
  var word = ""
  for letter in letters.chars {
    word.push_char(letter)
    for _ in 0..rng.below(3) { word.push_char(signs[rng.below(signs.size)]) }
  }

  word
}

test "a word with the text's own letters is recognized, whichever marks each has" (seed: u32) {
  var rng = random.new(seed)
  letters = random_letters(edit rng)
  (typed, written) = (with_vowel_signs(edit rng, letters), with_vowel_signs(edit rng, letters))
  (index, verse) = (Concordance(text_of([[written]])), Verse { surah: 1, number: 1 })
  for spoken in [typed, letters] {
    expect is_found(spoken, written) and is_found(spoken, letters)
    expect has_spoken_words(index, verse, spoken)
  }
}

fn is_spelled_alike(one: Str, other: Str) -> Bool {
  (a, b) = (words.spelling(one), words.spelling(other))
  words.skeleton(a) == words.skeleton(b)
    or (words.modern(a) is some(form) and words.modern(b) == form)
}

test "two words are the same just if they're alike with their marks, or with none" (seed: u32) {
  var rng = random.new(seed)
  forms = listed_words[rng.below(listed_words.size)]
  (one, other) = if rng.below(4) == 0 {
    (forms[1 + 2 * rng.below(2)], forms[1 + 2 * rng.below(2)])
  } else {
    (random_letters(edit rng), random_letters(edit rng))
  }

  (typed, written) = (with_vowel_signs(edit rng, one), with_vowel_signs(edit rng, other))
  expect is_found(typed, written)
    == (is_spelled_alike(typed, written) or is_spelled_alike(one, other))
}

test "the list makes no other words the same" {
  (one, other) = each(
    ("أنت", "إنه"),
    ("كلمت", "كلمة"),
    ("علمؤا", "علماء"),
    ("حسنت", "حسنة"),
    ("كرحمت", "كرحمة"),
    ("أنعمت", "أنعمه"),
    ("ورحمت", "رحمة"),
    ("رحمتك", "رحمةك"),
    ("رحمات", "رحمة"),
    ("امرأت", "أمره"),
    ("جزؤا", "جزء"),
    ("يبدو", "يبدأ"),
    ("وراء", "ورأى"),
    ("ورءيا", "ورؤيا"),
  )

  expect not is_found(one, other) and not is_found(other, one)
}

test "a listed word still matches one that differs from it only by an alef or a hamza" {
  expect is_found("يبدؤ", "يَبْدَؤُا۟") and is_found("يبدء", "يَبْدَأُ")
}

// A verse, another that begins alike, the word at which they part, and the first one's next words.
const with_fewer_marks: List<(Text, Text, Int, Text)> = [
  (
    "وَأَقِيمُوا۟ ٱلصَّلَوٰةَ وَءَاتُوا۟ ٱلزَّكَوٰةَ وَٱرْكَعُوا۟ مَعَ ٱلرَّٰكِعِينَ",
    "وَأَقِيمُوا۟ ٱلْوَزْنَ بِٱلْقِسْطِ",
    2,
    "الصلوة وءاتوا الزكوة",
  ),
  (
    "وَأَقِيمُوا۟ ٱلصَّلَوٰةَ وَءَاتُوا۟ ٱلزَّكَوٰةَ وَٱرْكَعُوا۟ مَعَ ٱلرَّٰكِعِينَ",
    "وَأَقِيمُوا۟ ٱلْوَزْنَ بِٱلْقِسْطِ",
    2,
    "الصلاة وآتوا الزكاة",
  ),
  ("وَمَا ٱلْحَيَوٰةُ ٱلدُّنْيَآ إِلَّا لَعِبٌ", "وَمَا كَانَ لِنَفْسٍ", 2, "الحيوة الدنيا"),
  ("لِلَّهِ مَا فِى ٱلسَّمَٰوَٰتِ وَٱلْأَرْضِ", "لِلَّهِ مَا فِى ٱلْبَرِّ وَٱلْبَحْرِ", 4, "السَّمٰوٰتِ وَالْاَرْضِ"),
  ("لِلّٰهِ مَا فِی السَّمٰوٰتِ وَالْاَرْضِ", "لِلّٰهِ مَا فِی الْبَرِّ وَالْبَحْرِ", 4, "السماوات والأرض"),
]

test "a verse's words are traced or named, though they're typed with other marks" with scenarios {
  (source, meant, word, spoken) = each(with_fewer_marks)
  slipped = slipping(clean(2, 1, 1), 1, word, spoken)
  recited = each(slipped, naming(slipped, 1, 1))
  with_server(() => {
    class = class_knowing(text_of([[source], [meant]]))
    expect class.hear(recited).status() == 201
    expect class.confusion_ids() == ["1.1-2.1"]
  })
}
