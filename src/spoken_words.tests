// Slips whose words are typed otherwise than the text writes them, over HTTP.
import server/scenarios
import ./mushaf { Mushaf, Surah }
import ./samples { clean, naming, slipping, text_of }
import ./scenes { class_knowing, with_server }

with scenarios

// 2:1 is the end of 2:40, and surah 11 is from Hud 29, 51, 3 and 52.
fn text_with_vocatives() -> Mushaf {
  text = text_of([
    ["وَإِيَّٰىَ فَٱرْهَبُونِ"],
    [
      "وَيَٰقَوْمِ لَآ أَسْـَٔلُكُمْ عَلَيْهِ مَالًا",
      "يَٰقَوْمِ لَآ أَسْـَٔلُكُمْ عَلَيْهِ أَجْرًا",
      "وَأَنِ ٱسْتَغْفِرُوا۟ رَبَّكُمْ ثُمَّ تُوبُوٓا۟ إِلَيْهِ",
      "وَيَٰقَوْمِ ٱسْتَغْفِرُوا۟ رَبَّكُمْ ثُمَّ تُوبُوٓا۟ إِلَيْهِ",
    ],
  ])

  Mushaf {
    ..text,
    surahs: [Surah { ..text.surahs[0], number: 2 }, Surah { ..text.surahs[1], number: 11 }],
  }
}

test "a vocative is traced to the verse that joins it, though another word resembles it" {
  (recited, id) = each(
    (slipping(clean(11, 2, 2), 2, 1, "ويا قوم استغفروا ربكم ثم توبوا"), "11.2-11.4"),
    (slipping(clean(11, 2, 2), 2, 1, "ويا قوم لا أسألكم عليه مالا"), "11.1-11.2"),
    (naming(slipping(clean(11, 2, 2), 2, 1, "ويا قوم لا أسألكم"), 11, 1), "11.1-11.2"),
  )

  with_server(() => {
    class = class_knowing(text_with_vocatives())
    expect class.hear(recited).status() == 201
    expect class.confusion_ids() == [id]
  })
}

test "a vocative is traced to the verse that writes it apart, though it resembles one word" {
  text = text_of([["يَا قَوْمِ اعْبُدُوا اللَّهَ"], ["يَوْمَ يَقُومُ النَّاسُ"], ["قُلْ هُوَ اللَّهُ أَحَدٌ"]])
  with_server(() => {
    class = class_knowing(text)
    expect class.hear(slipping(clean(3, 1, 1), 1, 1, "يا قوم اعبدوا")).status() == 201
    expect class.confusion_ids() == ["1.1-3.1"]
  })
}

// A verse, another that begins alike, the word at which they part, and the first one's next words.
const with_fewer_marks: List<(Text, Text, Int, Text)> = [
  (
    "وَأَقِيمُوا۟ ٱلصَّلَوٰةَ وَءَاتُوا۟ ٱلزَّكَوٰةَ وَٱرْكَعُوا۟ مَعَ ٱلرَّٰكِعِينَ",
    "وَأَقِيمُوا۟ ٱلْوَزْنَ بِٱلْقِسْطِ",
    2,
    "الصلوة وءاتوا الزكوة",
  ),
  (
    "وَأَقِيمُوا۟ ٱلصَّلَوٰةَ وَءَاتُوا۟ ٱلزَّكَوٰةَ وَٱرْكَعُوا۟ مَعَ ٱلرَّٰكِعِينَ",
    "وَأَقِيمُوا۟ ٱلْوَزْنَ بِٱلْقِسْطِ",
    2,
    "الصلاة وآتوا الزكاة",
  ),
  ("وَمَا ٱلْحَيَوٰةُ ٱلدُّنْيَآ إِلَّا لَعِبٌ", "وَمَا كَانَ لِنَفْسٍ", 2, "الحيوة الدنيا"),
  ("لِلَّهِ مَا فِى ٱلسَّمَٰوَٰتِ وَٱلْأَرْضِ", "لِلَّهِ مَا فِى ٱلْبَرِّ وَٱلْبَحْرِ", 4, "السَّمٰوٰتِ وَالْاَرْضِ"),
  ("لِلّٰهِ مَا فِی السَّمٰوٰتِ وَالْاَرْضِ", "لِلّٰهِ مَا فِی الْبَرِّ وَالْبَحْرِ", 4, "السماوات والأرض"),
]

test "a verse's words are traced or named, though they're typed with other marks" {
  (source, meant, word, spoken) = each(with_fewer_marks)
  slipped = slipping(clean(2, 1, 1), 1, word, spoken)
  recited = each(slipped, naming(slipped, 1, 1))
  with_server(() => {
    class = class_knowing(text_of([[source], [meant]]))
    expect class.hear(recited).status() == 201
    expect class.confusion_ids() == ["1.1-2.1"]
  })
}
