# Reviews

Each describes the commit that it names. The three bugs have since been mended, as have the older review's stall and its crawl. The owner has decided that the other findings stay as they are.

## 2027-01-09, at 51fb9a9

Tried on the built server: Quranic phrases in several spellings, with and without `into`; odd text, numbers and cursors; a made-up text of a Quran's size, with 8,000 confusions and 100 slips of 30 words (no timed request took over 0.2 s); 16 callers repeating, correcting and withdrawing at once; a kill and a restart; a classmate and a dismissed teacher. The older review was followed over 15 simulated days. The bugs are all in reading the spoken words. I found no lost data, panic or leak. No complete Quran was to hand, so the verses below are excerpts, renumbered.

### Bugs, worst first
In each, the whole text is vouched for, and the recitation is of the one verse that has the slip.

**1. An unrelated verse in the text makes ويا قوم trace to the wrong verse, or to none.**

| Verse | Text |
|-|-|
| 2:1 | وَإِيَّٰىَ فَٱرْهَبُونِ |
| 11:1 | وَيَٰقَوْمِ لَآ أَسْـَٔلُكُمْ عَلَيْهِ مَالًا |
| 11:2 | يَٰقَوْمِ لَآ أَسْـَٔلُكُمْ عَلَيْهِ أَجْرًا |
| 11:3 | وَأَنِ ٱسْتَغْفِرُوا۟ رَبَّكُمْ ثُمَّ تُوبُوٓا۟ إِلَيْهِ |
| 11:4 | وَيَٰقَوْمِ ٱسْتَغْفِرُوا۟ رَبَّكُمْ ثُمَّ تُوبُوٓا۟ إِلَيْهِ |

The slip is at word 1 of 11:2.

| `spoken` | `into` | Right answer | What it did |
|-|-|-|-|
| ويا قوم استغفروا ربكم ثم توبوا | none | The pair `11.2-11.4` | Saved the wrong pair, `11.2-11.3`, with no warning |
| ويا قوم لا أسألكم عليه مالا | none | The pair `11.1-11.2` | No competitor, and no pair |
| ويا قوم لا أسألكم | 11:1 | 201, and the pair `11.1-11.2` | 400 `words_not_there` |

Each is that verse word for word in modern spelling, which README.md allows. Without surah 2, the program gives all three right answers. That verse is the end of 2:40, so every complete text has it, and the others are from Hud 29, 51, 3 and 52, which students really confuse.

**2. The text's own words aren't recognized when they're typed with fewer marks.** README.md says that `spoken` may be "in Uthmani or modern spelling, with or without marks", and NOTES.md that vowel marks aren't compared.

In each row, 1:1 has the words, and the right answer is the pair `1.1-2.1`. The program gave no competitor and no pair, and with `into` 1:1 it gave 400 `words_not_there`.

| 1:1 | 2:1 | Slip in 2:1 at word | `spoken` |
|-|-|-|-|
| وَأَقِيمُوا۟ ٱلصَّلَوٰةَ وَءَاتُوا۟ ٱلزَّكَوٰةَ وَٱرْكَعُوا۟ مَعَ ٱلرَّٰكِعِينَ | وَأَقِيمُوا۟ ٱلْوَزْنَ بِٱلْقِسْطِ وَلَا تُخْسِرُوا۟ ٱلْمِيزَانَ | 2 | الصلوة وءاتوا الزكوة |
| وَمَا ٱلْحَيَوٰةُ ٱلدُّنْيَآ إِلَّا لَعِبٌ | وَمَا كَانَ لِنَفْسٍ | 2 | الحيوة الدنيا |
| لِلَّهِ مَا فِى ٱلسَّمَٰوَٰتِ وَٱلْأَرْضِ | لِلَّهِ مَا فِى ٱلْبَرِّ وَٱلْبَحْرِ | 4 | السَّمٰوٰتِ وَالْاَرْضِ |
| لِلّٰهِ مَا فِی السَّمٰوٰتِ وَالْاَرْضِ | لِلّٰهِ مَا فِی الْبَرِّ وَالْبَحْرِ | 4 | السموت والأرض |

These aren't second spellings, which README.md says may be missed: the missed words have the text's very letters. The last text is marked as Indo-Pak editions are, and there السماوات and السموات are missed too.

### For the owner to decide
I saw each of these. They may be deliberate, but could hurt a user.
- **The older review can stall for good.** With 1:1–6 vouched for as three portions of two verses, and one portion a day, a teacher heard 1:1 and then 1:2 cleanly every day. The review was 1:1–2 on all ten days, and the other portions never came up. A portion only counts as heard in one recitation, and the session doesn't show where portions end. NOTES.md says that the review "moves on the day after a teacher has heard it".
- **`words_not_there` refuses a teacher who's right,** and the whole recitation with it. This is NOTES.md's open question, and the ticket has no such refusal. Besides the bugs above, it refused أو لم يروا for أَوَلَمْ يَرَوْا۟ (in a text that also has أَوْ), and يَٰٓأَيُّهَا ٱلْكَٰفِرُونَ where the school's text has يَا أَيُّهَا الْكَافِرُونَ.
- **Naming a verse in a correction makes no pair if that pair was dismissed after the recitation.** The reply is 201 and shows the `into`. So a dismissal by mistake can't be undone that way.
- **A wrong next verse at the end of the passage pairs the verse before the one that was meant,** and marks no join. A teacher who stops the student there, and enters only the verses that were finished, doesn't get rule 9's pair.
- **The right words can get a competitor by spelling alone.** A vowel slip typed as سُعوا في آياتنا, in a verse with سَعَوْ, was paired with its twin that has سَعَوْا۟.
- **One word left out loses the competitor.** For a verse `q r s t u v`, the words `q r t u` had none, though naming it works.
- **Marks in separate parts aren't added up.** With one slip allowed, a portion that had passed and then had a slip in each half still met the standard, and could be secured.
- **Two mistakes can't be put right.** Once anyone has a plan, a verse that the text left out can't be added (409 `text_in_use`). And a vouching can't be removed: taking its mark away holds back all new material until the student has learned those verses.

## 2027-01-09, a second review, at 954ba27

This looked where the one above didn't, and the code hasn't changed since. Tried on the built server:
- Upgrades from the data of three older builds (a578134, bc4a753 and 7d83ea7), followed by retries and withdrawals.
- Data files cut short, removed or reached through a link, and two servers on one folder. A damaged journal and the second server were both refused.
- A made-up text with a Quran's size and roughly its word frequencies, a 7.7 MB text, 2,000 recitations in one day, and closing an old week with nearly 10,000 confusions. No timed request took over 0.4 s.
- Changes of text and role during recitations and withdrawals; misspelled and repeated fields; reused retry keys; odd characters, names and time zones; an applicant; README.md's first lesson.

The older review was followed for up to 65 simulated days. I found one small bug, and no lost data, panic or leak.

### Bug
**A recitation that's entered while the text is being corrected can be paired by the old text, and have its join marked by the new one.** It's rare, since the correction has to change the number of words in the marked verse at that moment.

Surah 1 is `b c d`, `f g h`, and surah 2 is `b c d`, `j k l`. Both are vouched for. Send these two at once:
- `PUT /text`, with 1:1 changed to `b c d e`.
- `POST /recitations` of 1:1–2, with the slip `{"verse":1,"word":4,"spoken":"j k l"}`.

The right answer is that of either order, since NOTES.md has a recitation count by the text that it was entered with.

| | Confusion | The join's days left | In 1,000 tries |
|-|-|-|-|
| Right, by the old text | `1.2-2.2` | 3 | 411 |
| Right, by the new text | `1.1-2.2` | 0 | 13 |
| Wrong, with a 201 | `1.2-2.2` | 0 | 576 |

So the student is held to have taken the wrong next verse, yet that join gets no practice (rule 6). Correcting the text the other way gave `1.1-2.2` with a stumble at the join, which breaks rule 9, in 598 of 1,000.

### For the owner to decide
I saw each of these, apart from the last, which is from the list of routes. They may be deliberate, but could hurt a user.
- **Some joins are never assigned.** The older review settles on the same cuts in every round, and its passages don't overlap. For a vouched surah of 20 verses with 60 words each, and the default plan, it was 1–10 and 11–20 in turn for 25 days. The join from 10 to 11 was never asked for, and had no record.
- **After a course that runs backward, the older review can crawl.** A student learned 20 surahs of 60 words, last first, one a day, and no older review was entered until the end. It then gave 20, then 19–20, then 18–20, and so on. Surah 1 waited 20 days, while surah 20 was heard on ten days running. It took 30 days to settle. Learned first to last, all 20 came round every two days from the start.
- **Raising the standard can make one day's review any length.** With 100 secure portions that each last had one hesitation, changing `max_hesitations` from 1 to 0 took it from 600 words to 6,000, with `older_words` at 650.
- **A withdrawal can bring back a course that was dropped.** Hear 1:1–2 as a new portion, change `surahs` from `[1]` to `[2]`, and withdraw that recitation. The session's `new` is then 1:1–2, and saving the plan again doesn't remove it.
- **Some editions' characters are misread without warning.** The editions are from memory, so try the school's own text.
  - A verse number written as a font's glyph from U+FC00 on, as in some King Fahd Complex files, counts as a word. With those, running on from 114:1 at word 5 with من شر ما خلق gave `113.2-114.1` and a clean join. With digits it gave `113.2-114.2` and a stumble.
  - The swash kaf (U+06AA) of some Indo-Pak texts isn't read as ك, though the Persian one is. So كل شيء found no competitor in a verse with ڪُلِّ شَىْءٍ.
  - A hair space (U+200A), which some texts put before the dagger alef of ذَٰلِكَ, splits the word. So ذلك لعبرة found no competitor, though it did without that space.
- **A forgotten password can't be reset,** even by a head. The student's records stay with the old account, and a school whose only head forgets theirs can never admit anyone again.
