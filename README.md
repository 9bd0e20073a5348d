# Quran Memorization Review

An HTTP service for schools. It plans each student's daily recitation in continuous passages: a new portion, the recent ones, and a turn of the older ones. From the words that a teacher hears at a slip, it finds the similar passage that the student strayed into, and pairs the two for practice. A teacher who knows that verse can name it instead. The joins between verses have records and practice of their own.

It comes with no text, since each school supplies its own. NOTES.md has the rules in detail.

## Running it
    export FOUNDING_KEY=$(python3 -c "import secrets; print(secrets.token_hex(16))")
    stet build
    tmp/main &

It listens on `HOST` and `PORT` (127.0.0.1:8080), and keeps its data in the folder `DATA` (data/). To deploy it, put it behind HTTPS and set `HOSTS` to its names. Take a backup before an upgrade, since an older build may refuse the newer one's data.

Founding a school takes `FOUNDING_KEY`. Whoever has the key is trusted with the server's memory, since each school's text stays there, and so is each head that they appoint. If it's unset or empty nobody can found a school, and those that exist carry on. With a key of 1 to 15 characters the server doesn't start.

## A first lesson
Run this in the same shell, so that it has the key.
```sh
call() { curl -s -X "$2" "127.0.0.1:8080$3" ${1:+--oauth2-bearer "$1"} ${4:+--json "$4"}; echo; }
field() { python3 -c "import json, sys; print(json.load(sys.stdin)['$1'])"; }

# A teacher founds a school, and admits a student who applies to it.
teacher=$(call "" POST /join '{"name":"maryam","password":"a long password"}' | field token)
joined=$(call "" POST /join '{"name":"yusuf","password":"another password"}')
student=$(echo "$joined" | field token) id=$(echo "$joined" | field id)
details='{"name":"An-Nur","time_zone":"Africa/Cairo","founding_key":"'$FOUNDING_KEY'"}'
school=/schools/$(call $teacher POST /schools "$details" | field id)
call $student POST $school/applications
call $teacher PUT $school/people/$id '{"role":"student"}'

# The text is cut short here, to keep the example small.
call $teacher PUT $school/text '{"edition":"Example","surahs":[
  {"number":113,"name":"الفلق","verses":["قُلْ أَعُوذُ بِرَبِّ ٱلْفَلَقِ","مِن شَرِّ مَا خَلَقَ"]},
  {"number":114,"name":"الناس","verses":["قُلْ أَعُوذُ بِرَبِّ ٱلنَّاسِ","مَلِكِ ٱلنَّاسِ"]}]}'
call $teacher PUT $school/students/$id/plan '{"surahs":[114,113],"standard":{"max_slips":0,"max_hesitations":1}}'

# The student is assigned 114:1-2. He slips into 113:1, and hesitates between the verses.
call $student POST $school/students/$id/session
call $teacher POST $school/students/$id/recitations '{"passage":{"surah":114,"first":1,"last":2},
  "slips":[{"verse":1,"word":4,"spoken":"الفلق"}],"hesitations":[{"verse":2,"word":1}]}'

# Now new material waits, and he has a pair and a join to practice.
call $student GET $school/students/$id/session
```

## Routes
Bodies are JSON, and callers send a bearer token. A failure is `{"error": CODE, "message": …}`. To retry a write safely, send an `idempotency-key` header. A *passage* is `{"surah", "first", "last"}`, in verses.

| Route | Who | What |
|-|-|-|
| `POST /join`, `POST /login` | anyone | `{name, password}` gives an `id` and a `token` |
| `POST /logout`, `POST /password` | signed in | The second takes `{old_password, new_password}` |
| `POST /schools`, `GET /schools` | signed in | Found a school with `{name, time_zone, founding_key}`, as its head, or list yours. A missing or wrong key gets 403 `founding_not_allowed` |
| `GET /healthz` | anyone | Whether it's up |

Under `/schools/:school`, where a head may do all that a teacher may:

| Route | Who | What |
|-|-|-|
| `POST /applications` | signed in | Ask to join |
| `GET /people` | teacher | Everyone's id, name and role |
| `PUT`, `DELETE /people/:person` | head | Set `{role}` to `applicant`, `student`, `teacher` or `head`, or dismiss them |
| `PUT /text` | head | Supply or correct the whole text |
| `GET /text`, `GET /text/:surah?first=&last=` | student, teacher | All of it, or a passage |
| `GET /text/:surah/:verse/repeats?skip=` | student, teacher | The verse's runs of three or more words that are found elsewhere, longest first, 100 at a time |

Under `/schools/:school/students/:id`, where the student and the teachers may read, and only teachers may write, apart from `POST /session`:

| Route | What |
|-|-|
| `PUT`, `GET /plan` | `surahs` to learn, in order, and the `standard` for one portion. It may also set `new_words` in a portion (60), and each day's `older_words` (650), `max_pairs` (5) and `max_joins` (10) |
| `POST`, `GET /session` | Today's `new`, `recent`, `older`, `pairs` and `joins`, with their text. `waiting_for` lists the portions that hold back new material. POST first assigns a new portion, if one is due |
| `POST /recitations` | A `passage`, with its `hesitations` (`{verse, word}`) and `slips` (`{verse, word, spoken}`, and optionally `into`). Each slip in the reply has its `into` or null, and up to three `competitors`, likeliest first |
| `GET /recitations?from=&limit=` | The history, latest first. Pass a page's `next` as `from`. An entry's `withdrawn` and `corrects` are null where they don't apply |
| `POST /recitations/:recitation/withdrawal` | `{reason}`. The entry stays in the history, with `withdrawn: {teacher, at, reason}`, and no longer counts |
| `POST /recitations/:recitation/correction` | `{reason, hesitations, slips}`. Withdraws it, and enters another of the same passage with just these marks, which has the old id as `corrects` and counts in its place |
| `GET /portions` | Each portion's stage, and how it last went. Its `later_parts` has the most marks in any part that's been heard since |
| `POST /portions` | Vouch for a `{passage}` that the student knew already, as secure portions |
| `PUT`, `DELETE /portions/:surah/:first/secure` | Mark the portion that begins at this verse as secure, or take the mark away |
| `GET /joins` | Each join that has been heard |
| `GET /confusions`, `DELETE /confusions/:confusion` | Each pair of confused verses, or dismiss one that's wrong |

**Marking a slip.** A verse's words are what spaces of any width separate, numbered from 1, not counting pause signs, numbers or ornaments that stand alone. `word` is the first one that went wrong, or one past the last if the student ran on. If the next verse was recited too, that's paired just as a slip on its first word is. `spoken` is what they said from there, in Uthmani or modern spelling, with or without marks. A typed يا or ويا and the next word match a verse that writes them as one word or as two. Other words that are split differently, such as أو لم for أَوَلَمْ, may be missed.

**Naming the verse.** A slip's `into: {surah, verse}`, in a recitation or a correction, is paired with the verse that was meant, in place of the likeliest competitor. It needn't be learned or among the `competitors`, which are still the service's own guesses. So a slip in a vowel, or in a single word, can be paired too. These get 400, in this order, and change nothing:

| Error | The named verse |
|-|-|
| `not_in_text` | Isn't in the text |
| `same_verse` | Is the one that was meant |
| `words_not_there` | Doesn't have more than half of the `spoken` words, either anywhere in it or in a run into or out of it. If a word's spelling is missed, type it as the text has it |

**The older review** starts with the secure portion that has gone longest unheard, and grows to either side as far as `older_words` allows. A portion has had its turn once each of its verses is recited within a day, even in pieces, but only a recitation of all of it can pass it.

**Withdrawing or correcting.** Either takes a reason of 1 to 500 characters. Grades, joins, confusions and the session become what the remaining recitations make them, so a portion may lose its secure mark or be new again. One that's withdrawn gets 409 `already_withdrawn`. One that doesn't count for today or one of the six days before gets 409 `too_old`, and so does any that was saved by a build without these routes.

**Words with two spellings.** These nine are the same word either way, in slips and in repeats, alone or after any of the attached letters و, ف, ب and ل. The closer spelling fits better, but the right words in the other spelling have no competitor. Other such words may be missed.

| Uthmani | Modern |
|-|-|
| رحمت | رحمة |
| نعمت | نعمة |
| لعنت | لعنة |
| سنت | سنة |
| امرأت | امرأة |
| جزؤا | جزاء |
| يبدؤا | يبدأ |
| رءا | رأى |
| الرءيا, للرءيا | الرؤيا, للرؤيا |

## How far it's checked
The proofs are about calls that return, and take the store's word for what its tables do.

**Proved for every route,** and also checked on every write:
- Only a teacher of the student's school can secure or grade a portion, set a plan, change joins or confusions, add to a history, or withdraw or correct a recitation. A withdrawal names the teacher who made it. Nobody can rewrite or remove a history's entry or a withdrawal. Only a head can change the text, or someone else's role.
- No verse is in two of a student's portions, and a student's new portion replaces no other. This rule and the next three are proved for data that began as an empty store.
- A portion keeps its verses. Once it's been heard or vouched for, it isn't removed, and is only made new again by a write that withdraws one of that student's recitations. Only the routes for withdrawing and correcting can make such a write.
- A portion is secured only while it meets the standard, unless it's added as one that a teacher vouches for.
- No new portion is assigned or first heard while a recent one is below the standard.
- Once a school has a plan, each surah of its text keeps its number of verses. A plan is never removed, and its surahs are in the text.

**Also proved for every route:** a school is only made after the founding check has passed in that request, and the check passes exactly when a key is set and it's given that key.

**Checked by the compiler:** entering or correcting a recitation looks at the text only in one search, which both places the marks and traces the slips. That a change of text at the same moment refuses nothing is only tested.

**Proved of the functions that decide.** That the routes call them with the right rows, and send and save their answers, is only tested, except where it says so.
- A quoted passage has exactly the stored verses, byte for byte.
- A new portion is whole verses of the text, and begins at the course's first unassigned verse. One is assigned unless a recent one is below the standard, the last is unheard, the day has had one, or the course is finished. How many verses it has is only tested.
- A session shows the unheard portion exactly when no recent one is below the standard. Its recent passages are exactly the recent verses, and its older ones have only secure verses. There's an older one whenever a portion is secure, and they include each secure portion whose last hearing was on an earlier day and below the standard.
- A passage of the text is refused a hearing exactly when it has an unassigned verse, or a new one that has to wait.
- A recitation with too many marks on a portion puts it below the standard. Otherwise it brings the portion up to the standard if it covers all of it, and only then. Marks in a part still count if the standard is raised later, both for new material and for the review.
- A recitation adds exactly its own verses to those of a portion that have been recited that day, and doesn't change the last earlier day on which all of them were. That such a day gives the portion its turn is only tested.
- A competitor, or a named verse that's accepted, is never the verse that the student meant.
- A competitor has more than half of the spoken words, in order, counting any that run into or out of it. So does a named verse, unless it has that many of its own in any order. Reading the typed words, counting two of them as one, indexing the text and finding every such verse are only tested, and REVIEWS.md has cases where the right verse is still missed or refused.
- A slip between two recited verses is traced from the later one's first word, whichever way it's marked, and keeps the place where it was marked. Recognizing that a mark is between two verses is only tested.
- Each slip is saved as a pair of the verse that was meant and the one that the teacher named, or else its likeliest competitor, if any, with three days of practice for both. Entering a recitation makes no other pair, and adds a slip to no other. The same pairs are noted for use after a withdrawal or a correction, but rebuilding the confusions from them is only tested.
- A paired verse gains a day exactly when it's reached and recited cleanly, as it was set, on a later day. A pair asks only for verses of recent or secure portions.
- Each join that a recitation crosses is saved, and the surah's others are left alone. A stumble, which includes running on past the first verse's end, sets three days of practice, and each later day on which the join is clean takes off exactly one.
- Each saved join with practice left is in the session, and so is each pair with practice left on a learned verse, unless the day is full. A full day has those with the most mistakes on record. Counting the mistakes is only tested.
- A withdrawal or a correction adds, removes and secures no portion, and leaves each one's verses, its day and any vouching alone.
- After a withdrawal or a correction, a portion of that passage becomes new again exactly when no remaining recitation touches it and it's the latest portion assigned. It only meets the standard if a remaining recitation has all of it. A join is kept exactly when one crosses it. Working out which recitations remain, and summing up those that are too old to change, are only tested.
- The check that opens a student's records admits that student and their school's teachers, and nobody else. That no reply gives them away by some other means is only tested.

**Only checked on every write:** a record needs a plan and names only verses of the text, a join is never forgotten or loses more than a day of practice at once unless that write withdraws one of the student's recitations, and the quotas hold. Each of those is tested by breaking it, and each quota at its limit.

**Only tested:**
- That the text survives JSON and the disk unchanged, how a verse is split into words, and surviving crashes and retries.
- Finding repeats, finding and ranking competitors, and which verses may be named, each against a plain search. Which spellings are the same word, with random marks, and vocatives that are written in either way.
- Sessions, whose turn it is in the older review, and joins and pairs, named or traced, over HTTP, against a plain model of random days at school. Also that the review moves on alike however it's divided, and how long a portion waits after a course that runs forward or backward.
- The grades, secure marks, practice and confusions after a withdrawal or a correction, and when either is refused, against that model. All but the secure marks and refusals are also compared with a twin student for whom nothing was entered wrongly.
- Reading the founding key from the setting and the request, and that it's in no reply, log or saved data.
- That schools are kept apart. Also that a classmate, a former teacher and the head of the student's other school get the same replies whether or not the student has records. That leaves out the four routes for accounts, and how long a reply takes.

The tests use five short surahs, and made-up text up to the largest size. It hasn't been tried on a complete Quran.

## The code
src/routes/ has the handlers, src/access.stet says who may do what, and src/state.stet has the tables and their rules. The deciding is done by pure functions: start at src/session.stet for the planning, src/slips.stet for the tracing, and src/ledger.stet for withdrawals.
