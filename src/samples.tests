// Texts, plans and recitations for tests, and helpers for those that need no server.
import random { Rng }
import time { Date }
import ./concordance { Concordance }
import ./mushaf { Mushaf, Surah }
import ./passage { Passage, Place }
import ./plan { Plan, Standard }
import ./recitation { Hesitation, Marked, NamedVerse, Recitation, Slip }
import ./slips { competitors }

pub const strict = Standard { max_slips: 0, max_hesitations: 0 }
pub const one_hesitation = Standard { max_slips: 0, max_hesitations: 1 }

// It has no course, so the student is only given what they're vouched for in.
pub const strict_plan = Plan { surahs: [], standard: strict }

pub fn date(day: Int) -> Date { Date.from_day_number(20_000 + day) }

pub fn verses(surah: Int, first: Int, last: Int) -> Passage { Passage { surah, first, last } }

pub fn clean(surah: Int, first: Int, last: Int) -> Recitation {
  Recitation { passage: verses(surah, first, last) }
}

// Clean recitations that have each verse of a passage between them. They're in any order, and may
// overlap.
pub fn in_pieces(edit rng: Rng, whole: Passage) -> List<Recitation> {
  var pieces = List<Recitation>(), first = Int(whole.first)
  while first <= whole.last {
    last = min(first + rng.below(2), whole.last)
    pieces.push(clean(whole.surah, max(first - rng.below(4) / 3, whole.first), last))
    first = last + 1
  }

  rng.shuffle(edit pieces)
  pieces
}

pub fn hesitating(recited: Recitation, verse: Int, word: Int) -> Recitation {
  Recitation { ..recited, hesitations: recited.hesitations + [Hesitation { verse, word }] }
}

pub fn slipping(recited: Recitation, verse: Int, word: Int, spoken: Str) -> Recitation {
  Recitation { ..recited, slips: recited.slips + [Slip { verse, word, spoken }] }
}

// The teacher names the verse that the last slip went into.
pub fn naming(take recited: Recitation, surah: Int, verse: Int) -> Recitation {
  recited.slips[recited.slips.size - 1].into = NamedVerse { surah, verse }
  recited
}

// A few short surahs. This isn't an approved text.
//
// 95:6 and 103:3 begin alike, as do 113:1 and 114:1, and 109:3 is the same as 109:5.
pub fn sample_text() -> Mushaf {
  Mushaf {
    edition: "Sample",
    surahs: [
      Surah {
        number: 95,
        name: "التين",
        verses: [
          "وَٱلتِّينِ وَٱلزَّيْتُونِ",
          "وَطُورِ سِينِينَ",
          "وَهَٰذَا ٱلْبَلَدِ ٱلْأَمِينِ",
          "لَقَدْ خَلَقْنَا ٱلْإِنسَٰنَ فِىٓ أَحْسَنِ تَقْوِيمٍ",
          "ثُمَّ رَدَدْنَٰهُ أَسْفَلَ سَٰفِلِينَ",
          "إِلَّا ٱلَّذِينَ ءَامَنُوا۟ وَعَمِلُوا۟ ٱلصَّٰلِحَٰتِ فَلَهُمْ أَجْرٌ غَيْرُ مَمْنُونٍ",
          "فَمَا يُكَذِّبُكَ بَعْدُ بِٱلدِّينِ",
          "أَلَيْسَ ٱللَّهُ بِأَحْكَمِ ٱلْحَٰكِمِينَ",
        ],
      },
      Surah {
        number: 103,
        name: "العصر",
        verses: [
          "وَٱلْعَصْرِ",
          "إِنَّ ٱلْإِنسَٰنَ لَفِى خُسْرٍ",
          "إِلَّا ٱلَّذِينَ ءَامَنُوا۟ وَعَمِلُوا۟ ٱلصَّٰلِحَٰتِ وَتَوَاصَوْا۟ بِٱلْحَقِّ وَتَوَاصَوْا۟ بِٱلصَّبْرِ",
        ],
      },
      Surah {
        number: 109,
        name: "الكافرون",
        verses: [
          "قُلْ يَٰٓأَيُّهَا ٱلْكَٰفِرُونَ",
          "لَآ أَعْبُدُ مَا تَعْبُدُونَ",
          "وَلَآ أَنتُمْ عَٰبِدُونَ مَآ أَعْبُدُ",
          "وَلَآ أَنَا۠ عَابِدٌ مَّا عَبَدتُّمْ",
          "وَلَآ أَنتُمْ عَٰبِدُونَ مَآ أَعْبُدُ",
          "لَكُمْ دِينُكُمْ وَلِىَ دِينِ",
        ],
      },
      Surah {
        number: 113,
        name: "الفلق",
        verses: [
          "قُلْ أَعُوذُ بِرَبِّ ٱلْفَلَقِ",
          "مِن شَرِّ مَا خَلَقَ",
          "وَمِن شَرِّ غَاسِقٍ إِذَا وَقَبَ",
          "وَمِن شَرِّ ٱلنَّفَّٰثَٰتِ فِى ٱلْعُقَدِ",
          "وَمِن شَرِّ حَاسِدٍ إِذَا حَسَدَ",
        ],
      },
      Surah {
        number: 114,
        name: "الناس",
        verses: [
          "قُلْ أَعُوذُ بِرَبِّ ٱلنَّاسِ",
          "مَلِكِ ٱلنَّاسِ",
          "إِلَٰهِ ٱلنَّاسِ",
          "مِن شَرِّ ٱلْوَسْوَاسِ ٱلْخَنَّاسِ",
          "ٱلَّذِى يُوَسْوِسُ فِى صُدُورِ ٱلنَّاسِ",
          "مِنَ ٱلْجِنَّةِ وَٱلنَّاسِ",
        ],
      },
    ],
  }
}

pub fn sample_surah(number: Int) -> Surah {
  sample_text().surah(number) else panic("the sample has no such surah")
}

pub fn in_sample(recited: Recitation) -> Marked {
  recited.marked(sample_surah(recited.passage.surah))
}

// Parts of verses that write one word in two ways. 1:1, 1:2 and 2:1 are from 24:7, 24:9 and 7:44.
pub fn text_with_two_spellings() -> Mushaf {
  text_of([
    ["وَٱلْخَٰمِسَةُ أَنَّ لَعْنَتَ ٱللَّهِ عَلَيْهِ", "وَٱلْخَٰمِسَةَ أَنَّ غَضَبَ ٱللَّهِ عَلَيْهَآ"],
    ["بَيْنَهُمْ أَن لَّعْنَةُ ٱللَّهِ عَلَى ٱلظَّٰلِمِينَ"],
    ["وَذَٰلِكَ جَزَآءُ ٱلْمُحْسِنِينَ", "وَذَٰلِكَ جَزَٰٓؤُا۟ ٱلظَّٰلِمِينَ"],
    ["أَفَبِٱلْبَٰطِلِ يُؤْمِنُونَ وَبِنِعْمَتِ ٱللَّهِ هُمْ يَكْفُرُونَ"],
    ["أَفَبِٱلْبَٰطِلِ يُؤْمِنُونَ وَبِنِعْمَةِ ٱللَّهِ يَكْفُرُونَ"],
  ])
}

// The words of README.md's list: the old spelling with and without marks, and then the modern one.
pub const listed_words: List<List<Text>> = [
  ["رَحْمَتَ", "رحمت", "رَحْمَةً", "رحمة"],
  ["نِعْمَتَ", "نعمت", "نِعْمَةَ", "نعمة"],
  ["لَعْنَتَ", "لعنت", "لَّعْنَةُ", "لعنة"],
  ["سُنَّتُ", "سنت", "سُنَّةَ", "سنة"],
  ["ٱمْرَأَتُ", "امرأت", "ٱمْرَأَةٌ", "امرأة"],
  ["جَزَٰٓؤُا۟", "جزؤا", "جَزَآءُ", "جزاء"],
  ["يَبْدَؤُا۟", "يبدؤا", "يَبْدَأُ", "يبدأ"],
  ["رَءَآ", "رءا", "رَأَىٰٓ", "رأى"],
  ["ٱلرُّءْيَا", "الرءيا", "الرُّؤْيَا", "الرؤيا"],
  ["لِلرُّءْيَا", "للرءيا", "لِلرُّؤْيَا", "للرؤيا"],
]

// The forms of one word, after the same few attached letters, which may have a vowel.
pub fn with_attached_letters(edit rng: Rng, forms: [Text]) -> List<Text> {
  letters = List.filled_by(rng.below(4), _ => ["و", "ف", "ب", "ل"][rng.below(4)])
  forms.map(form => (letters + [form]).join(["", "\u{64e}"][rng.below(2)]))
}

// The plain searches draw one word that has two spellings.
pub fn is_one_word(one: Str, other: Str) -> Bool {
  one == other or [one, other].all(word => word == "سنت" or word == "سنة")
}

// Two surahs that begin with the same verse.
pub fn text_with_twin_verses() -> Mushaf { text_of([["b c d", "f g h"], ["b c d", "j k l"]]) }

// Two recitations of 1:1-2 in that text, or one that extends it. The second goes on with 2:2.
pub const no_marks = clean(1, 1, 2)
pub const the_slip = slipping(no_marks, 2, 1, "j k l")

// A made-up text, whose surahs are numbered from 1.
pub fn text_of(surahs: [List<Text>]) -> Mushaf {
  Mushaf {
    edition: "Made up",
    surahs: List.filled_by(surahs.size, i => Surah {
      number: i + 1,
      name: "Surah",
      verses: surahs[i].map(verse => mushaf.VerseText(verse)),
    }),
  }
}

// The verses that a slip at a surah, verse and word is traced to, likeliest first.
pub fn suspects(
  text: Mushaf,
  at: (Int, Int, Int),
  spoken: Str,
  learned: [Passage] = [],
) -> List<Text> {
  place = Place { surah: at.0, verse: at.1, word: at.2 }
  competitors(Concordance(text), place, spoken, learned)
    .map(each => "{each.place.surah}:{each.place.verse}")
}

// Whether a slip is traced to a verse that has `written` where the teacher typed `typed`.
pub fn is_found(typed: Str, written: Str) -> Bool {
  suspects(text_of([["a b"], ["a {written}"]]), (1, 1, 2), typed) == ["2:1"]
}
