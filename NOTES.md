# Notes

## Open questions
None.

## Rules that must always hold
1. Our text comes back exactly as we entered it, with every mark.
2. A passage that I'm assigned is whole verses of our text, one after another, and no verse is in two of my portions.
3. I'm given nothing new while one of my recent portions is below my teacher's standard.
4. Only a teacher of my school can mark my portion as secure, or say how I recited.
5. The passage that I'm said to have slipped into really has most of the words that I spoke, and I practice it beside the one that I meant.
6. A join that I stumble on stays in my practice until I get it right, however well I know its two verses. Only withdrawing or correcting a recitation can forget a join, take more than a day off its practice, or make a heard portion new.
7. Only I and my school's teachers see my records.
8. Only someone who has the operator's key can found a school.
9. When I take the wrong next verse, I practice the verse that I meant beside the one that I said, whichever way my teacher marks it.
10. A withdrawn recitation counts neither for me nor against me, and all my others still count.
11. My history keeps all that was entered, and shows who withdrew what, and why.
12. Only a teacher of my school can withdraw or correct my recitation.
13. When my teacher names the verse that I slipped into, that slip gives me no pair with any other.
14. A named pair lasts just as a traced one does, whichever of my other recitations is withdrawn or corrected.
15. A portion that I recite in full within a day has had its turn, however it was divided.
16. A word that's typed with the text's own letters is recognized, whichever marks it has.
17. My recitation's grades, joins and pairs all go by the same text.

## Other rules
- The founding key is checked before the school's name and time zone, and again on a retry. It's never in a reply, a log or the saved data.
- Every teacher of a school may teach all of its students. A person has one role in a school, and a head can't change their own. Only a head removes people, so an application counts toward both quotas of people until then.
- Records are kept for good. Someone who's dismissed loses access at once, and a student's records come back if they're admitted again. Nothing deletes an account, a school or a recitation.
- A day runs from midnight to midnight in the school's time zone.
- A text may have only some surahs. Once any student has a plan, a replacement may change wording and add surahs, but can't drop one or change its number of verses. Records go by those numbers, even if the wording moves between verses.
- A recitation or a correction that's entered while the text is replaced is checked and counted wholly by the old text or wholly by the new one. The change itself refuses nothing.
- A passage stays within one surah, and there's no join between two surahs. A basmala is only part of the text if the school puts it in a verse.
- A new portion is the first unassigned verses of the course: as many as fit in `new_words`, and at least one. Changing `surahs` or `new_words` removes one that's still new.
- A portion is new until a teacher hears some of it, and then recent, and in every session, until a teacher secures it. It can only be secured while it meets the standard, though verses that a teacher vouches for are secure from the start. Vouching leaves alone any that are already in a portion, and isn't taken back.
- A secure portion stays secure until a teacher takes the mark away, directly or by a withdrawal or a correction, which makes it recent. If it's recited badly, it comes back every day until it's recited well, but holds back no new material.
- A recitation may be of any assigned verses. Each mark counts against the portion that has its verse. Hearing part of a portion can fail it, but can't pass it. What counts is the latest hearing of the whole, if any, and each part since, against the standard as it is now. Once a part has failed it, the whole has to be heard again, even if the standard is lowered.
- The older review starts with the secure portion that has gone longest unheard. On one day, being vouched for comes before being heard, and other ties go to the first in the text. It grows by one portion at a time: of the nearest secure ones before and after it, the one that has gone longer unheard, or on a tie the one after. It stops when that one would take it past `older_words`, or none is left, and always has the first. Portions below the standard are added on top, and today's recitations don't move it.
- For its turn in the older review, a portion was heard on a day when each of its verses was recited, in however many recitations, or when a part failed it. Pieces don't pass it or set a session's `is_heard_today`, so one that's below the standard comes back daily until it's heard well whole. Pieces that were saved by a build without this rule may not count.
- A competitor has more than half of the spoken words, in order, and fits them better than the right words do. They're matched one for one, so those after a word that's left out or added don't count. They may run across its verses, and the one that's named has the first of them that differs from the right word. One word is enough only if the word before it is shared too. Vowel marks aren't compared, so a slip in a vowel alone has no competitor, though it counts as a slip. Words that differ only by an alef, a hamza or a doubled lam, waw or yeh count as the same, and the closer spelling fits better.
- A typed word and a word of the text also count as the same if they would with all marks and small letters taken off both. That makes no spelling closer, and isn't used between two words of the text, as in repeats and the words before a slip.
- A typed يا or ويا and the word after it match a verse that writes them as one word or as two, and count as the words that are written there. Against a verse that has neither, they count as one if the text has them joined and never has that يا or ويا alone, and otherwise as two. Verses are compared by how many of the words they lack, so none is preferred for how it divides them.
- A word in README.md's list is the same in both spellings, for the spoken words, the words before a slip and repeats. If each spoken word counts as the same as the right one, a verse that only spells a listed word more closely is no competitor, though it still counts as a slip. If another word is wrong too, that spelling may make a competitor. A student hasn't strayed at one that's only spelled differently, unless the competitor fits better in nothing else. Here as everywhere, ة is read as ه, ى as ي and ؤ as و, so لعنه is the same as لعنت too.
- Of the verses that have the most spoken words, the likeliest shares up to three words before the slip. Ties go to one that the student has learned, then to a longer shared phrase, closer spelling and nearness. If the student's own verse does as well, there's no competitor. Only the likeliest is paired. If the student hasn't learned it, it's shown beside their own verse, but they aren't asked to recite it.
- A verse that a teacher names as a slip's `into` is paired in place of the likeliest competitor, and needn't be a competitor or learned. The pair is like any other, and competitors, grades and joins don't depend on it.
- A named verse has to be in the text (else `not_in_text`, whatever its numbers), not be the one that was meant (`same_verse`), and have most of the spoken words (`words_not_there`). Those refusals come in that order, whichever slips they're for, and before `not_assigned` and `new_material_waits`. It has the words if more than half of them are anywhere in it, or if they run into or out of it, one for one, as a competitor's may. Words are compared as for competitors, and one is enough.
- A mark on a verse's first word, or a slip that runs on past the end of the verse before, is also a stumble at their join, if both were recited. The later verse then gains no clean day in a pair.
- A slip that runs on into a recited verse gets the competitors and the pair that it would on that verse's first word. It's still shown where it was marked, and counts against the marked verse's portion. Past the end of the passage's last verse, it's that verse that's paired.
- A join, or each verse of a pair, is practiced until it's been clean on three later days. Another stumble there, or slip between the two, starts it over. A paired verse is recited from the verse before, if that's learned. If too many are due, those that went wrong most often come first.
- A recitation can be withdrawn or corrected while it counts for today or one of the six days before, unless it was saved before there were withdrawals. The reason has 1 to 500 Unicode characters, and is kept as it's typed. After access, refusals come in the order 404, `already_withdrawn`, `too_old`, `not_in_text`, and then the others for a named verse.
- After either, grades, joins and confusions are what the remaining recitations make them. Each counts in its order, by the day, standard, text, learned verses, competitors and named verses that it was entered with, and none is refused. A dismissal still wipes out the slips that count as before it.
- A correction is of the same passage, and counts in the old one's place, with its day, standard and learned verses. Its marks are checked and traced by the text and the learned verses of now, and it never waits as new material. It's the history's latest entry, and counts toward the quota. Withdrawing it doesn't bring the old one back.
- Either takes a secure mark away if the portion couldn't then have been secured, under the standard of that time. Marking a portion that's already secure doesn't renew its mark. A vouching stands, and neither ever makes a portion secure, removes one, or changes its verses or the day that it was assigned.
- An assigned portion with no recitation left is new again, and a change of plan can then remove it. If the student has one that was assigned after it, it's recent and unheard instead, and holds back new material. It stays recent if a change of plan removes the later one.
- Sizes: a text has at most 8 MB of JSON and 120,000 words, a surah 300 verses, and a verse 300 words. A recitation has at most 300 hesitations and 100 slips, each of 30 words. A day has at most 100 pairs and 100 joins.
- Quotas: 20 schools for a person, 10,000 people in a school, and 200,000 recitations and 10,000 confusions for a student.
