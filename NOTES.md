# Notes

## Rules that must always hold
1. Our text comes back exactly as we entered it, with every mark.
2. A passage that I'm assigned is whole verses of our text, one after another, and no verse is in two of my portions.
3. I'm given nothing new while one of my recent portions is below my teacher's standard.
4. Only a teacher of my school can mark my portion as secure, say how I recited, or withdraw or correct my recitation.
5. The passage that I'm said to have slipped into really has most of the words that I spoke, and I practice it beside the one that I meant. When my teacher names that verse, the slip gives me no pair with any other.
6. A join that I stumble on stays in my practice until I get it right, however well I know its two verses. Only withdrawing or correcting a recitation can forget a join, take more than a day off its practice, or make a heard portion new.
7. Only I and my school's teachers see my records.
8. Only someone who has the operator's key can found a school.
9. When I take the wrong next verse, I practice the verse that I meant beside the one that I said, whichever way my teacher marks it.
10. A withdrawn recitation counts neither for me nor against me. All my others still count, with their pairs, whether those were named or traced.
11. My history keeps all that was entered, and shows who withdrew what, and why.
12. A portion that I recite in full within a day has had its turn, however it was divided.
13. A word that's typed with the text's own letters is recognized, whichever marks it has.
14. My recitation or its correction is checked and counted by one text, for its grades, joins and pairs alike, even if the text is replaced as it's entered.

## Other rules

### Schools and the text
- The founding key is checked before the school's name and time zone, and again on a retry.
- Every teacher of a school may teach all of its students. A person has one role there, and a head can't change their own. Only a head removes people, so an application counts toward both quotas of people until then.
- Records are kept for good. Someone who's dismissed loses access at once, and a student's records come back if they're admitted again. Nothing deletes an account, a school or a recitation.
- A day runs from midnight to midnight in the school's time zone.
- A text may have only some surahs. Once any student has a plan, a replacement may change wording and add surahs. Records go by the verses' numbers, even if the wording moves between verses.
- A passage stays within one surah, and there's no join between two surahs. A basmala is only part of the text if the school puts it in a verse.

### Portions
- A portion is new until a teacher hears some of it, and then recent, and in every session, until a teacher secures it.
- A new portion has as many verses as fit in `new_words`, and at least one. Changing `surahs` or `new_words` removes one that's still new.
- Verses that a teacher vouches for are secure from the start, apart from any that are already in a portion.
- A secure portion stays secure until a teacher takes the mark away, directly or by a withdrawal or a correction, which makes it recent. Marking it again while it's secure doesn't renew its mark. If it's recited badly, it comes back every day until it's recited well whole, but holds back no new material.
- Each mark counts against the portion that has its verse. A portion's grade goes by the latest hearing of the whole, if any, and each part since, against the standard as it is now. Once a part has failed it, the whole has to be heard again, even if the standard is lowered.
- The older review grows by one portion at a time: of the nearest secure ones before and after it, the one that has gone longer unheard, or on a tie the one after. It stops when that one would take it past `older_words`, or none is left, and always has its first portion. On one day, being vouched for comes before being heard, and other ties for the first portion go to the earliest in the text. Portions below the standard are added on top, and today's recitations don't move it.
- A portion has also had its turn on a day when a part failed it. Pieces don't set a session's `is_heard_today`, and those that were saved by a build without rule 12 may not make a turn.

### Slips
- Two words are the same in these cases. Vowel marks are never compared, ة is read as ه, ى as ي and ؤ as و, so لعنه is the same as لعنت too.

  | The words | A typed word and the text's | Two of the text's, in repeats and before a slip |
  |-|-|-|
  | Have the same letters, counting small ones, or are the two spellings of a word in README.md's list | The same, and the closer spelling fits better | The same |
  | Differ only by an alef, a hamza or a doubled lam, waw or yeh | The same, and the closer spelling fits better | Different |
  | Would be the same in either of those ways with all marks and small letters taken off both | The same, and no spelling is closer for it | Different |

- A typed يا or ويا and the word after it count as the words that a verse writes for them. Against a verse that has neither form, they count as one if the text has them joined and never has that يا or ويا alone, and otherwise as two. Verses are compared by how many of the words they lack, so none is preferred for how it divides them.
- A competitor has more than half of the spoken words, in order, and fits them better than the right words do. They're matched one for one, so those after a word that's left out or added don't count. One word is enough only if the word before it is shared too. A slip in a vowel alone has none, though it counts as a slip.
- If each spoken word is the same as the right one, a verse that only spells a listed word more closely is no competitor. If another word is wrong too, that spelling may make one.
- The spoken words may run across a competitor's verses. The verse that's given has the first of them that differs from the right word. One that's only spelled differently doesn't count for that, unless the competitor fits better in nothing else.
- Of the verses that have the most spoken words, the likeliest shares up to three words before the slip. Ties go to one that the student has learned, then to a longer shared phrase, closer spelling and nearness. If the student's own verse does as well, there's no competitor.
- For a named verse, words are compared as for a competitor, and one is enough. Its refusals keep their order whichever slips they're for, and come before `not_assigned` and `new_material_waits`.

### Joins and pairs
- A mark on a verse's first word, or a slip that runs on past the end of the verse before, is also a stumble at their join, if both were recited. The later verse then gains no clean day in a pair.
- A slip that runs on is still shown where it was marked, and counts against the marked verse's portion. Past the end of the passage's last verse, it's that verse that's paired.
- A join, or each verse of a pair, is practiced until it's been clean on three later days. Another stumble there, or slip between the two, starts it over.
- A paired verse is recited from the verse before, if that's learned. One that the student hasn't learned is shown beside their own verse, but they aren't asked to recite it.

### Withdrawals and corrections
- A reason's length is counted in Unicode characters, and it's kept as it's typed. After access, refusals come in the order 404, `already_withdrawn`, `too_old`, `not_in_text`, and then the others for a named verse.
- Each remaining recitation counts in its order, by the day, standard, text, learned verses, competitors and named verses that it was entered with, and none is refused. A dismissal wipes out the slips that count as before it.
- A correction counts with the old recitation's day, standard and learned verses. Its marks are checked and traced by the text and the learned verses of now, and it never waits as new material. It's the history's latest entry, and counts toward the quota. Withdrawing it doesn't bring the old one back.
- Either takes a secure mark away if the portion couldn't then have been secured, under the standard of that time.
- An assigned portion with no recitation left is new again, and a change of plan can then remove it. If the student has one that was assigned after it, it's recent and unheard instead, and holds back new material. It stays recent if a change of plan removes the later one.

### Sizes
- A text has at most 8 MB of JSON and 120,000 words, a surah 300 verses, and a verse 300 words. A recitation has at most 300 hesitations and 100 slips, each of 30 words. A day has at most 100 pairs and 100 joins.
- The quotas are 20 schools for a person, 10,000 people in a school, and 200,000 recitations and 10,000 confusions for a student.
