# Quran Memorization Review

This is an HTTP service for schools that teach students to memorize the Quran. Each day it tells a student what to recite: a new portion, the recent ones, and a turn of the older ones. A teacher listens, and enters where the student hesitated and what they said at each slip.

Students often slip from one passage into another that shares a phrase. The service finds that other passage from the spoken words, and has the student practice the two side by side. It also tracks the joins between verses, since a student can know two verses and still not know that one follows the other.

It comes with no text, since each school supplies its own. NOTES.md has the rules that this page leaves out.

## Running it
You need Stet to build it, and `curl` and Python 3 for the examples. Run these from the project's folder.
```sh
export FOUNDING_KEY=$(python3 -c "import secrets; print(secrets.token_hex(16))")
stet build
tmp/main &
```

The server listens on `HOST` and `PORT`, which default to 127.0.0.1 and 8080, and keeps its data in the folder `DATA`, which defaults to data/. To deploy it, put it behind HTTPS and set `HOSTS` to its names. Take a backup before an upgrade, since an older build may refuse the newer one's data.

Founding a school takes `FOUNDING_KEY`. Whoever has the key is trusted with the server's memory, since each school's text stays there, and so is each head that they appoint. If it's unset or empty nobody can found a school, and those that exist carry on. With a key of 1 to 15 characters the server doesn't start.

## A first lesson
Run this in the same shell, so that it has the key. It signs up two people, so it only works once on the same data.
```sh
call() { curl -s -X "$2" "127.0.0.1:8080$3" ${1:+--oauth2-bearer "$1"} ${4:+--json "$4"}; echo; }
field() { python3 -c "import json, sys; print(json.load(sys.stdin)['$1'])"; }

# Wait for the server to start.
curl -s --retry 10 --retry-connrefused 127.0.0.1:8080/healthz > /dev/null

# A teacher founds a school, and admits a student who applies to it.
teacher=$(call "" POST /join '{"name":"maryam","password":"a long password"}' | field token)
joined=$(call "" POST /join '{"name":"yusuf","password":"another password"}')
student=$(echo "$joined" | field token) id=$(echo "$joined" | field id)
details='{"name":"An-Nur","time_zone":"Africa/Cairo","founding_key":"'$FOUNDING_KEY'"}'
school=/schools/$(call $teacher POST /schools "$details" | field id)
call $student POST $school/applications
call $teacher PUT $school/people/$id '{"role":"student"}'

# The text is cut short here, to keep the example small.
call $teacher PUT $school/text '{"edition":"Example","surahs":[
  {"number":113,"name":"الفلق","verses":["قُلْ أَعُوذُ بِرَبِّ ٱلْفَلَقِ","مِن شَرِّ مَا خَلَقَ"]},
  {"number":114,"name":"الناس","verses":["قُلْ أَعُوذُ بِرَبِّ ٱلنَّاسِ","مَلِكِ ٱلنَّاسِ"]}]}'
call $teacher PUT $school/students/$id/plan '{"surahs":[114,113],"standard":{"max_slips":0,"max_hesitations":1}}'

# The student is assigned 114:1-2. He slips into 113:1, and hesitates between the verses.
call $student POST $school/students/$id/session
call $teacher POST $school/students/$id/recitations '{"passage":{"surah":114,"first":1,"last":2},
  "slips":[{"verse":1,"word":4,"spoken":"الفلق"}],"hesitations":[{"verse":2,"word":1}]}'

# Now new material waits, and he has a pair and a join to practice.
call $student GET $school/students/$id/session
```
In the last reply, `waiting_for` has 114:1–2, `pairs` sets 114:1 beside 113:1, and `joins` has the step from 114:1 to 114:2. Stop the server with `kill %1`.

## Routes
Bodies are JSON, and callers send a bearer token. A failure is `{"error": CODE, "message": …}`. To retry a write safely, send an `idempotency-key` header. A *passage* is `{"surah", "first", "last"}`, in verses. A *portion* is a passage that a student learns as one piece, and the *standard* is the most slips and hesitations that one may have.

| Route | Who | What |
|-|-|-|
| `POST /join`, `POST /login` | anyone | `{name, password}` gives an `id` and a `token` |
| `POST /logout`, `POST /password` | signed in | The second takes `{old_password, new_password}` |
| `POST /schools`, `GET /schools` | signed in | Found a school with `{name, time_zone, founding_key}`, as its head, or list yours. A missing or wrong key gets 403 `founding_not_allowed` |
| `GET /healthz` | anyone | Whether it's up |

These are under `/schools/:school`, where a head may do all that a teacher may:

| Route | Who | What |
|-|-|-|
| `POST /applications` | signed in | Ask to join |
| `GET /people` | teacher | Everyone's id, name and role |
| `PUT`, `DELETE /people/:person` | head | Set `{role}` to `applicant`, `student`, `teacher` or `head`, or dismiss them |
| `PUT /text` | head | Supply or correct the whole text |
| `GET /text`, `GET /text/:surah?first=&last=` | student, teacher | All of it, or a passage |
| `GET /text/:surah/:verse/repeats?skip=` | student, teacher | The verse's runs of three or more words that are found elsewhere, longest first, 100 at a time |

These are under `/schools/:school/students/:id`, where the student and the teachers may read, and only teachers may write, apart from `POST /session`:

| Route | What |
|-|-|
| `PUT`, `GET /plan` | `surahs` to learn, in order, and the `standard` for one portion. It may also set `new_words` in a portion (60), and each day's `older_words` (650), `max_pairs` (5) and `max_joins` (10) |
| `POST`, `GET /session` | Today's `new`, `recent`, `older`, `pairs` and `joins`, with their text. `waiting_for` lists the portions that hold back new material. POST first assigns a new portion, if one is due |
| `POST /recitations` | A `passage` of any assigned verses, with its `hesitations` (`{verse, word}`) and `slips` (`{verse, word, spoken}`, and optionally `into`). Each slip in the reply has its `into` or null, and up to three `competitors`, which are the verses that it may have come from, likeliest first |
| `GET /recitations?from=&limit=` | The history, latest first, 20 at a time or as many as `limit`, from 1 to 100. Pass a page's `next` as `from`. An entry's `withdrawn` and `corrects` are null where they don't apply |
| `POST /recitations/:recitation/withdrawal` | `{reason}`. The entry stays in the history, with `withdrawn: {teacher, at, reason}`, and no longer counts |
| `POST /recitations/:recitation/correction` | `{reason, hesitations, slips}`. Withdraws it, and enters another of the same passage with just these marks, which has the old id as `corrects` and counts in its place |
| `GET /portions` | Each portion's stage, and how it last went. Its `later_parts` has the most marks in any part that's been heard since |
| `POST /portions` | Vouch for a `{passage}` that the student knew already, as secure portions |
| `PUT`, `DELETE /portions/:surah/:first/secure` | Mark the portion that begins at this verse as secure, or take the mark away |
| `GET /joins` | Each join that has been heard |
| `GET /confusions`, `DELETE /confusions/:confusion` | Each pair of confused verses, or dismiss one that's wrong |

**Marking a slip.** A verse's words are what spaces of any width separate, numbered from 1, not counting pause signs, numbers or ornaments that stand alone. `word` is the first one that went wrong, or one past the last if the student ran on. If the next verse was recited too, that's paired just as a slip on its first word is. `spoken` is what they said from there, in Uthmani or modern spelling, with or without marks. A typed يا or ويا and the next word match a verse that writes them as one word or as two. Other words that are split differently, such as أو لم for أَوَلَمْ, may be missed.

**Naming the verse.** A slip's `into: {surah, verse}`, in a recitation or a correction, is paired with the verse that was meant, in place of the likeliest competitor. It needn't be learned or among the `competitors`, which are still the service's own guesses. So a slip in a vowel, or in a single word, can be paired too. These get 400, in this order, and change nothing:

| Error | The named verse |
|-|-|
| `not_in_text` | Isn't in the text |
| `same_verse` | Is the one that was meant |
| `words_not_there` | Doesn't have more than half of the `spoken` words, either anywhere in it or in a run into or out of it. If a word's spelling is missed, type it as the text has it |

**The older review** starts with the secure portion that has gone longest unheard, and grows to either side as far as `older_words` allows. A portion has had its turn once each of its verses is recited within a day, even in pieces, but only a recitation of all of it can pass it.

**Withdrawing or correcting.** Either takes a reason of 1 to 500 characters. Grades, joins, confusions and the session become what the remaining recitations make them, so a portion may lose its secure mark or be new again. One that's withdrawn gets 409 `already_withdrawn`. One that doesn't count for today or one of the six days before gets 409 `too_old`, and so does any that was saved by a build without these routes.

**Words with two spellings.** These nine are the same word either way, in slips and in repeats, alone or after any of the attached letters و, ف, ب and ل. The closer spelling fits better, but the right words in the other spelling have no competitor. Other such words may be missed.

| Uthmani | Modern |
|-|-|
| رحمت | رحمة |
| نعمت | نعمة |
| لعنت | لعنة |
| سنت | سنة |
| امرأت | امرأة |
| جزؤا | جزاء |
| يبدؤا | يبدأ |
| رءا | رأى |
| الرءيا, للرءيا | الرؤيا, للرؤيا |

## Known limits
- **Some editions' characters are misread, without warning.** A verse number that's written as a font's glyph, from U+FC00 on, counts as a word. The swash kaf (U+06AA) isn't read as ك, and a hair space (U+200A) inside a word splits it. Try the school's own text first.
- **A forgotten password can't be reset,** even by a head. A student's records stay with the old account, and a school whose only head forgets theirs can never admit anyone again.
- **Some joins may never be asked for.** The older review may break at the same verses in each round, and its passages don't overlap.
- **Raising the standard can make a day's review any length,** since each secure portion that's now below it comes on top of `older_words`.
- **A withdrawal can bring back a portion of a dropped course.** If the course changes after a portion is heard, withdrawing that recitation makes the portion new again. Saving the same plan doesn't remove it, but changing `surahs` or `new_words` does.
- **A correction can't bring back a dismissed pair,** if the dismissal came after the recitation. Its reply is still 201 and shows the `into`. A new recitation with that slip does make the pair.
- **The right verse can be missed or refused.** A slip that leaves out a word may have no competitor, though its verse can be named. Where words are split otherwise than the text has them, as with يَٰٓأَيُّهَا typed for يَا أَيُّهَا, naming it can get `words_not_there` too, which refuses the whole recitation.
- **The right words can get a competitor by spelling alone.** Typing سُعوا for a verse that has سَعَوْ pairs it with a twin that has سَعَوْا۟.
- **Marks in separate parts aren't added up.** With one slip allowed, a portion that has passed still meets the standard after a slip in each half.
- **Two mistakes can't be put right.** Once anyone has a plan, a verse that a surah left out can't be added. A vouching can't be removed either, and taking its mark away holds back new material until the student passes those verses.

## What's proved, and what's only tested
To check it all, run `stet prove --thorough` and then `stet test --thorough --scripts`. Each rule below has one of these labels:

| Label | What it means |
|-|-|
| Proved for every route | No request can break the rule. |
| Proved of the function | The function that decides it is right for every input. That the routes give it the right rows, and send and save its answer, is only tested. |
| Checked on every write | It isn't proved, but a write that breaks it is refused. A test breaks it on purpose. |
| Only tested | It held for the cases that the tests tried. |

The proofs are about calls that return, and take the store's word for what its tables do. A star marks a proof that's only for data that began as an empty store. The tests use five short surahs, and made-up text up to the largest size. The service hasn't been tried on a complete Quran.

| Who may do what | How it's checked |
|-|-|
| Only a teacher of the student's school can secure or grade a portion, set a plan, change joins or confusions, add to a history, or withdraw or correct a recitation. | Proved for every route |
| Nobody can rewrite or remove a history's entry or a withdrawal, and a withdrawal names the teacher who made it. | Proved for every route |
| Only a head can change the text, or someone else's role. | Proved for every route |
| A school is only made after the founding check has passed in that request. | Proved for every route |
| The founding check passes exactly when a key is set and it's given that key. | Proved of the function |
| The key is read rightly from the setting and the request, and is in no reply, log or saved data. | Only tested |
| The check that opens a student's records admits that student and their school's teachers, and nobody else. | Proved of the function |
| Schools are kept apart, and an outsider gets the same replies whether or not a student has records. That leaves out the four routes for accounts, and how long a reply takes. | Only tested |
| The quotas hold. | Checked on every write |

| The text and the saved data | How it's checked |
|-|-|
| A quoted passage has exactly the stored verses, byte for byte. | Proved of the function |
| The text survives JSON and the disk unchanged. | Only tested |
| Once a school has a plan, each surah of its text keeps its number of verses. A plan is never removed, and its surahs are in the text. | Proved for every route |
| A record needs a plan, and names only verses of the text. | Checked on every write |
| Verses are split into words rightly, and a verse's repeats are those that a plain search finds. | Only tested |
| What was saved survives a crash or an upgrade, and a retry doesn't save it twice. | Only tested |

| Portions and sessions | How it's checked |
|-|-|
| No verse is in two of a student's portions, and a student's new portion replaces no other. | Proved for every route\* |
| A portion keeps its verses. Once it's been heard or vouched for, it isn't removed, and only withdrawing or correcting one of that student's recitations can make it new again. | Proved for every route\* |
| A portion is secured only while it meets the standard, unless it's added as one that a teacher vouches for. | Proved for every route\* |
| No new portion is assigned or first heard while a recent one is below the standard. | Proved for every route\* |
| A new portion is whole verses of the text, and begins at the course's first unassigned verse. One is assigned unless a recent one is below the standard, the last is unheard, the day has had one, or the course is finished. | Proved of the function |
| A new portion has as many verses as fit. | Only tested |
| A session shows the unheard portion exactly when no recent one is below the standard, and its recent passages are exactly the recent verses. | Proved of the function |
| The older review has only secure verses, and isn't empty if any are secure. It has each secure portion whose last hearing was on an earlier day and below the standard. | Proved of the function |
| A passage of the text is refused a hearing exactly when it has an unassigned verse, or a new one that has to wait. | Proved of the function |
| A recitation with too many marks on a portion puts it below the standard. Any other brings the portion up to the standard only if it covers all of it, and then always does. Marks in a part still count if the standard is raised later. | Proved of the function |
| A recitation adds exactly its own verses to those of a portion that have been recited that day. | Proved of the function |
| A day that covers a portion gives it its turn, the review takes the portions whose turn it is, and none waits much longer than a round. | Only tested |

| Slips and pairs | How it's checked |
|-|-|
| A competitor, or a named verse that's accepted, is never the verse that the student meant. | Proved of the function |
| A competitor has more than half of the spoken words, in order, counting any that run into or out of it. So does a named verse, unless it has that many of its own in any order. | Proved of the function |
| Typed words are read and divided rightly, and match the text whichever marks or listed spelling they have. | Only tested |
| The competitors, their order and the verses that may be named are those that a plain search finds. | Only tested |
| A slip between two recited verses is traced from the later one's first word, whichever way it's marked, and keeps the place where it was marked. | Proved of the function |
| A mark is rightly found to be past a verse's last word. | Only tested |
| Each slip is saved as a pair of the verse that was meant and the one that the teacher named, or else its likeliest competitor, if any, with three days of practice for both. Entering a recitation makes no other pair, and adds a slip to no other. | Proved of the function |
| A paired verse gains a day exactly when it's reached and recited cleanly, as it was set, on a later day. A pair asks only for verses of recent or secure portions. | Proved of the function |
| Each of the two routes that take a teacher's marks looks at the text only through one function, which both places the marks and traces the slips. | Proved of the function |
| A recitation that's entered while the text is replaced isn't refused for that. | Only tested |

| Joins and practice | How it's checked |
|-|-|
| Each join that a recitation crosses is saved, and the surah's others are left alone. A stumble sets three days of practice, and each later day on which the join is clean takes off exactly one. | Proved of the function |
| A join is never forgotten, and never loses more than a day of practice at once, unless that write withdraws one of the student's recitations. | Checked on every write |
| Each join with practice left is in the session, and so is each pair with practice left on a learned verse, unless the day is full. A full day has those with the most mistakes on record. | Proved of the function |
| The mistakes at each join and pair are counted rightly. | Only tested |

| Withdrawals and corrections | How it's checked |
|-|-|
| Neither adds, removes or secures a portion, or changes its verses, its day or a vouching. | Proved of the function |
| Afterward, a portion of that passage is new again exactly when no remaining recitation touches it and it's the latest one assigned. It only meets the standard if a remaining recitation has all of it. A join is kept exactly when one crosses it. | Proved of the function |
| The right recitations remain, and those that are too old to change are summed up rightly. | Only tested |
| The grades, secure marks, practice and confusions afterward, and the refusals, are those of a plain model of random days at school. | Only tested |

## The code
Everything is in src/. The handlers are in routes/, access.stet says who may do what, and state.stet has the tables and lists their rules. The deciding is done by pure functions.

| To follow | Start at |
|-|-|
| How a day is planned | session.stet, and then course.stet and rotation.stet |
| How a slip is traced | findings.stet, and then slips.stet, fit.stet, spoken_words.stet and concordance.stet |
| How a recitation counts | counting.stet, and then portion.stet, joins.stet and confusions.stet |
| How a withdrawal is worked out | ledger.stet |
