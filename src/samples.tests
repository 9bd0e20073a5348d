// A few short surahs for tests. This isn't an approved text.
//
// 95:6 and 103:3 begin alike, as do 113:1 and 114:1, and 109:3 is the same as 109:5.
import time { Date }
import ./mushaf { Mushaf, Surah }
import ./passage { Passage }
import ./recitation { Hesitation, Recitation, Slip }

pub fn date(day: Int) -> Date { Date.from_day_number(20_000 + day) }

pub fn verses(surah: Int, first: Int, last: Int) -> Passage { Passage { surah, first, last } }

pub fn clean(surah: Int, first: Int, last: Int) -> Recitation {
  Recitation { passage: verses(surah, first, last) }
}

pub fn hesitating(recited: Recitation, verse: Int, word: Int) -> Recitation {
  Recitation { ..recited, hesitations: recited.hesitations + [Hesitation { verse, word }] }
}

pub fn slipping(recited: Recitation, verse: Int, word: Int, spoken: Str) -> Recitation {
  Recitation { ..recited, slips: recited.slips + [Slip { verse, word, spoken }] }
}

pub fn sample_text() -> Mushaf {
  Mushaf {
    edition: "Sample",
    surahs: [
      Surah {
        number: 95,
        name: "التين",
        verses: [
          "وَٱلتِّينِ وَٱلزَّيْتُونِ",
          "وَطُورِ سِينِينَ",
          "وَهَٰذَا ٱلْبَلَدِ ٱلْأَمِينِ",
          "لَقَدْ خَلَقْنَا ٱلْإِنسَٰنَ فِىٓ أَحْسَنِ تَقْوِيمٍ",
          "ثُمَّ رَدَدْنَٰهُ أَسْفَلَ سَٰفِلِينَ",
          "إِلَّا ٱلَّذِينَ ءَامَنُوا۟ وَعَمِلُوا۟ ٱلصَّٰلِحَٰتِ فَلَهُمْ أَجْرٌ غَيْرُ مَمْنُونٍ",
          "فَمَا يُكَذِّبُكَ بَعْدُ بِٱلدِّينِ",
          "أَلَيْسَ ٱللَّهُ بِأَحْكَمِ ٱلْحَٰكِمِينَ",
        ],
      },
      Surah {
        number: 103,
        name: "العصر",
        verses: [
          "وَٱلْعَصْرِ",
          "إِنَّ ٱلْإِنسَٰنَ لَفِى خُسْرٍ",
          "إِلَّا ٱلَّذِينَ ءَامَنُوا۟ وَعَمِلُوا۟ ٱلصَّٰلِحَٰتِ وَتَوَاصَوْا۟ بِٱلْحَقِّ وَتَوَاصَوْا۟ بِٱلصَّبْرِ",
        ],
      },
      Surah {
        number: 109,
        name: "الكافرون",
        verses: [
          "قُلْ يَٰٓأَيُّهَا ٱلْكَٰفِرُونَ",
          "لَآ أَعْبُدُ مَا تَعْبُدُونَ",
          "وَلَآ أَنتُمْ عَٰبِدُونَ مَآ أَعْبُدُ",
          "وَلَآ أَنَا۠ عَابِدٌ مَّا عَبَدتُّمْ",
          "وَلَآ أَنتُمْ عَٰبِدُونَ مَآ أَعْبُدُ",
          "لَكُمْ دِينُكُمْ وَلِىَ دِينِ",
        ],
      },
      Surah {
        number: 113,
        name: "الفلق",
        verses: [
          "قُلْ أَعُوذُ بِرَبِّ ٱلْفَلَقِ",
          "مِن شَرِّ مَا خَلَقَ",
          "وَمِن شَرِّ غَاسِقٍ إِذَا وَقَبَ",
          "وَمِن شَرِّ ٱلنَّفَّٰثَٰتِ فِى ٱلْعُقَدِ",
          "وَمِن شَرِّ حَاسِدٍ إِذَا حَسَدَ",
        ],
      },
      Surah {
        number: 114,
        name: "الناس",
        verses: [
          "قُلْ أَعُوذُ بِرَبِّ ٱلنَّاسِ",
          "مَلِكِ ٱلنَّاسِ",
          "إِلَٰهِ ٱلنَّاسِ",
          "مِن شَرِّ ٱلْوَسْوَاسِ ٱلْخَنَّاسِ",
          "ٱلَّذِى يُوَسْوِسُ فِى صُدُورِ ٱلنَّاسِ",
          "مِنَ ٱلْجِنَّةِ وَٱلنَّاسِ",
        ],
      },
    ],
  }
}

pub fn sample_surah(number: Int) -> Surah {
  sample_text().surah(number) else panic("the sample has no such surah")
}

// Parts of verses that write one word in two ways. 1:1, 1:2 and 2:1 are from 24:7, 24:9 and 7:44.
pub fn text_with_two_spellings() -> Mushaf {
  text_of([
    ["وَٱلْخَٰمِسَةُ أَنَّ لَعْنَتَ ٱللَّهِ عَلَيْهِ", "وَٱلْخَٰمِسَةَ أَنَّ غَضَبَ ٱللَّهِ عَلَيْهَآ"],
    ["بَيْنَهُمْ أَن لَّعْنَةُ ٱللَّهِ عَلَى ٱلظَّٰلِمِينَ"],
    ["وَذَٰلِكَ جَزَآءُ ٱلْمُحْسِنِينَ", "وَذَٰلِكَ جَزَٰٓؤُا۟ ٱلظَّٰلِمِينَ"],
    ["أَفَبِٱلْبَٰطِلِ يُؤْمِنُونَ وَبِنِعْمَتِ ٱللَّهِ هُمْ يَكْفُرُونَ"],
    ["أَفَبِٱلْبَٰطِلِ يُؤْمِنُونَ وَبِنِعْمَةِ ٱللَّهِ يَكْفُرُونَ"],
  ])
}

// A made-up text, whose surahs are numbered from 1.
pub fn text_of(surahs: [List<Text>]) -> Mushaf {
  Mushaf {
    edition: "Made up",
    surahs: List.filled_by(surahs.size, i => Surah {
      number: i + 1,
      name: "Surah",
      verses: surahs[i].map(verse => mushaf.VerseText(verse)),
    }),
  }
}
