# Notes

## Open questions
- **Is the head of a school a teacher?** Taken as yes: a head teacher may do all that a teacher may.
- **Does a secure portion stop being secure when it's recited badly?** Taken as no, since that mark is the teacher's. It comes back every day until it's recited well, but holds back no new material unless a teacher takes the mark away.
- **What if a student slips into a verse that they haven't learned?** It's shown beside their own for comparison, but they aren't asked to recite it, since that would be new material.

## Rules that must always hold
1. Our text comes back exactly as we entered it, with every mark.
2. A passage that I'm assigned is whole verses of our text, one after another, and no verse is in two of my portions.
3. I'm given nothing new while one of my recent portions is below my teacher's standard.
4. Only a teacher of my school can mark my portion as secure, or say how I recited.
5. The passage that I'm said to have slipped into really has the words that I spoke, and I practice it beside the one that I meant.
6. A join that I stumble on stays in my practice until I get it right, however well I know its two verses.
7. Only I and my school's teachers see my records.
