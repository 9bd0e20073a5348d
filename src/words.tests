test "signs that stand alone aren't words, and a word keeps its marks" {
  expect split("۞ لَا رَيْبَ \u{06db} فِيهِ\u{a0}هُدًى ﴿٢﴾ ۩") == ["لَا", "رَيْبَ", "فِيهِ", "هُدًى"]
  expect split(" ـ ۝ 12 ").is_empty()
}

test "Uthmani and modern spellings of a word have one skeleton" {
  (uthmani, modern) = each(
    ("ٱلرَّحْمَٰنِ", "الرحمن"),
    ("ٱلْكِتَٰبُ", "الكتاب"),
    ("ٱلصَّلَوٰةَ", "الصلاة"),
    ("ٱلسَّمَٰوَٰتِ", "السماوات"),
    ("ءَامَنُوا۟", "آمنوا"),
    ("أَدْرَىٰكَ", "ادراك"),
    ("مُوسَىٰٓ", "موسى"),
    ("ٱلَّيْلِ", "الليل"),
    ("شَيْـًٔا", "شيئا"),
    ("ٱلْأَفْـِٔدَةِ", "الأفئدة"),
    ("دَاوُۥدَ", "داوود"),
    ("يُحْىِۦ", "يحيي"),
    ("كَرِيمٌ", "کریم"),
    ("ٱللَّهُ", "ﷲ"),
  )

  expect skeleton(spelling(uthmani)) == skeleton(spelling(modern))
}

test "words that students confuse keep different spellings" {
  (one, other) = each(("يَعْمَلُونَ", "تَعْمَلُونَ"), ("نَزَّلَ", "أَنزَلَ"), ("فَنَجَّيْنَٰهُ", "فَأَنجَيْنَٰهُ"), ("قُلْ", "قَالَ"))

  expect spelling(one) != spelling(other)
}

test "a vowel mark never changes a spelling" (word: Text) {
  expect spelling("{word}\u{64e}") == spelling(word)
}

test "a long vowel inside a word is spelled alike whether it's written small or in full" (
  before: List<u8>,
  after: List<u8>,
) {
  (small, full) =
    each(("\u{670}", "ا"), ("\u{6e5}", "و"), ("\u{8f3}", "و"), ("\u{6e6}", "ي"), ("\u{6e7}", "ي"))
  (start, end, seat) = (syllables(before), syllables(after), each("", "\u{640}"))
  expect spelling("{start}{seat}{small}{end}") == spelling("{start}{full}{end}")

  // After the last letter it's left out, as modern spelling does for a pronoun's long vowel.
  expect spelling("{start}{seat}{small}") == spelling(start)
}

// One Arabic letter and a vowel for each number, and one more.
fn syllables(numbers: List<u8>) -> Text {
  letters = "ءابتثجحخدذرزسشصضطظعغفقكلمنهوىي".char_list()
  (numbers + [1]).map(number => "{letters[number % letters.size]}\u{650}").join("")
}
