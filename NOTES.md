# Notes

## Open questions
- **Is a "daily turn" a day for each move, or one move on each calendar day?** It's a day for each
  move, as in correspondence chess. The next team's 24 hours start as soon as a team has moved.
- **Is a target the meaning of a whole verb?** No, it names two meanings, such as "they" and "past".
  Every rival's move would spoil a whole verb, so hardly anyone would score.
- **Can a hand "reach" a target through a doubtful form?** Yes, until a teacher rejects that form.
- **Are curriculum writers and teachers different roles?** No. Both have a teacher's account.

## Rules that must always hold
1. What a teacher has recorded for a verb is what we see, whatever the joining rules would make.
2. We're never dealt a target that our hand can't reach from the current word.
3. Waiting for a teacher costs us neither points nor time, whatever the teacher decides.
4. The shared verb changes one part at a time, by the team whose turn it is, from its own hand.
5. No move makes the shared verb a form that's doubtful, or that a teacher has rejected.
6. No other team sees our hand or our target.
7. A move or a decision that the service has acknowledged is never lost.
