test "signs that stand alone aren't words, and a word keeps its marks" {
  expect split("۞ لَا رَيْبَ \u{06db} فِيهِ\u{a0}هُدًى ﴿٢﴾ ۩") == ["لَا", "رَيْبَ", "فِيهِ", "هُدًى"]
  expect split(" ـ ۝ 12 ").is_empty()
}

test "Uthmani and modern spellings of a word have one skeleton" {
  (uthmani, modern) = each(
    ("ٱلرَّحْمَٰنِ", "الرحمن"),
    ("ٱلْكِتَٰبُ", "الكتاب"),
    ("ٱلصَّلَوٰةَ", "الصلاة"),
    ("ٱلسَّمَٰوَٰتِ", "السماوات"),
    ("ءَامَنُوا۟", "آمنوا"),
    ("أَدْرَىٰكَ", "ادراك"),
    ("مُوسَىٰٓ", "موسى"),
    ("ٱلَّيْلِ", "الليل"),
    ("شَيْـًٔا", "شيئا"),
    ("ٱلْأَفْـِٔدَةِ", "الأفئدة"),
    ("دَاوُۥدَ", "داوود"),
    ("يُحْىِۦ", "يحيي"),
    ("كَرِيمٌ", "کریم"),
    ("ٱللَّهُ", "ﷲ"),
  )

  expect skeleton(spelling(uthmani)) == skeleton(spelling(modern))
}

test "words that students confuse keep different spellings" {
  (one, other) = each(("يَعْمَلُونَ", "تَعْمَلُونَ"), ("نَزَّلَ", "أَنزَلَ"), ("فَنَجَّيْنَٰهُ", "فَأَنجَيْنَٰهُ"), ("قُلْ", "قَالَ"))

  expect spelling(one) != spelling(other)
}

test "a vowel mark never changes a spelling" (word: Text) {
  expect spelling("{word}\u{64e}") == spelling(word)
}
