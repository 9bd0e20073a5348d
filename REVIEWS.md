# Reviews

## 2027-01-09, at 51fb9a9

Tried on the built server: Quranic phrases in several spellings, with and without `into`; odd text, numbers and cursors; a made-up text of a Quran's size, with 8,000 confusions and 100 slips of 30 words (no timed request took over 0.2 s); 16 callers repeating, correcting and withdrawing at once; a kill and a restart; a classmate and a dismissed teacher. The older review was followed over 15 simulated days. The bugs are all in reading the spoken words. I found no lost data, panic or leak. No complete Quran was to hand, so the verses below are excerpts, renumbered.

### Bugs, worst first
In each, the whole text is vouched for, and the recitation is of the one verse that has the slip.

**1. An unrelated verse in the text makes ويا قوم trace to the wrong verse, or to none.**

| Verse | Text |
|-|-|
| 2:1 | وَإِيَّٰىَ فَٱرْهَبُونِ |
| 11:1 | وَيَٰقَوْمِ لَآ أَسْـَٔلُكُمْ عَلَيْهِ مَالًا |
| 11:2 | يَٰقَوْمِ لَآ أَسْـَٔلُكُمْ عَلَيْهِ أَجْرًا |
| 11:3 | وَأَنِ ٱسْتَغْفِرُوا۟ رَبَّكُمْ ثُمَّ تُوبُوٓا۟ إِلَيْهِ |
| 11:4 | وَيَٰقَوْمِ ٱسْتَغْفِرُوا۟ رَبَّكُمْ ثُمَّ تُوبُوٓا۟ إِلَيْهِ |

The slip is at word 1 of 11:2.

| `spoken` | `into` | Right answer | What it did |
|-|-|-|-|
| ويا قوم استغفروا ربكم ثم توبوا | none | The pair `11.2-11.4` | Saved the wrong pair, `11.2-11.3`, with no warning |
| ويا قوم لا أسألكم عليه مالا | none | The pair `11.1-11.2` | No competitor, and no pair |
| ويا قوم لا أسألكم | 11:1 | 201, and the pair `11.1-11.2` | 400 `words_not_there` |

Each is that verse word for word in modern spelling, which README.md allows. Without surah 2, the program gives all three right answers. That verse is the end of 2:40, so every complete text has it, and the others are from Hud 29, 51, 3 and 52, which students really confuse.

**2. The text's own words aren't recognized when they're typed with fewer marks.** README.md says that `spoken` may be "in Uthmani or modern spelling, with or without marks", and NOTES.md that vowel marks aren't compared.

In each row, 1:1 has the words, and the right answer is the pair `1.1-2.1`. The program gave no competitor and no pair, and with `into` 1:1 it gave 400 `words_not_there`.

| 1:1 | 2:1 | Slip in 2:1 at word | `spoken` |
|-|-|-|-|
| وَأَقِيمُوا۟ ٱلصَّلَوٰةَ وَءَاتُوا۟ ٱلزَّكَوٰةَ وَٱرْكَعُوا۟ مَعَ ٱلرَّٰكِعِينَ | وَأَقِيمُوا۟ ٱلْوَزْنَ بِٱلْقِسْطِ وَلَا تُخْسِرُوا۟ ٱلْمِيزَانَ | 2 | الصلوة وءاتوا الزكوة |
| وَمَا ٱلْحَيَوٰةُ ٱلدُّنْيَآ إِلَّا لَعِبٌ | وَمَا كَانَ لِنَفْسٍ | 2 | الحيوة الدنيا |
| لِلَّهِ مَا فِى ٱلسَّمَٰوَٰتِ وَٱلْأَرْضِ | لِلَّهِ مَا فِى ٱلْبَرِّ وَٱلْبَحْرِ | 4 | السَّمٰوٰتِ وَالْاَرْضِ |
| لِلّٰهِ مَا فِی السَّمٰوٰتِ وَالْاَرْضِ | لِلّٰهِ مَا فِی الْبَرِّ وَالْبَحْرِ | 4 | السموت والأرض |

These aren't second spellings, which README.md says may be missed: the missed words have the text's very letters. The last text is marked as Indo-Pak editions are, and there السماوات and السموات are missed too.

### For the owner to decide
I saw each of these. They may be deliberate, but could hurt a user.
- **The older review can stall for good.** With 1:1–6 vouched for as three portions of two verses, and one portion a day, a teacher heard 1:1 and then 1:2 cleanly every day. The review was 1:1–2 on all ten days, and the other portions never came up. A portion only counts as heard in one recitation, and the session doesn't show where portions end. NOTES.md says that the review "moves on the day after a teacher has heard it".
- **`words_not_there` refuses a teacher who's right,** and the whole recitation with it. This is NOTES.md's open question, and the ticket has no such refusal. Besides the bugs above, it refused أو لم يروا for أَوَلَمْ يَرَوْا۟ (in a text that also has أَوْ), and يَٰٓأَيُّهَا ٱلْكَٰفِرُونَ where the school's text has يَا أَيُّهَا الْكَافِرُونَ.
- **Naming a verse in a correction makes no pair if that pair was dismissed after the recitation.** The reply is 201 and shows the `into`. So a dismissal by mistake can't be undone that way.
- **A wrong next verse at the end of the passage pairs the verse before the one that was meant,** and marks no join. A teacher who stops the student there, and enters only the verses that were finished, doesn't get rule 9's pair.
- **The right words can get a competitor by spelling alone.** A vowel slip typed as سُعوا في آياتنا, in a verse with سَعَوْ, was paired with its twin that has سَعَوْا۟.
- **One word left out loses the competitor.** For a verse `q r s t u v`, the words `q r t u` had none, though naming it works.
- **Marks in separate parts aren't added up.** With one slip allowed, a portion that had passed and then had a slip in each half still met the standard, and could be secured.
- **Two mistakes can't be put right.** Once anyone has a plan, a verse that the text left out can't be added (409 `text_in_use`). And a vouching can't be removed: taking its mark away holds back all new material until the student has learned those verses.
