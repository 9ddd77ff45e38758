# Notes

## Open questions
None.

## Rules that must always hold
1. What a teacher has recorded for a verb is what we see, whatever the joining rules would make.
2. We're never dealt a target that our hand can't reach from the current word.
3. Waiting for a teacher costs us neither points nor time, whatever the teacher decides.
4. The shared verb changes one part at a time, by the team whose turn it is, from its own hand.
5. No move makes the shared verb a form that's doubtful, or that a teacher has rejected.
6. No other team sees our hand or our target.
7. A move or a decision that the service has acknowledged is never lost.
8. If a game's word or its waiting move is doubtful, teachers find it in their list.
9. Unless a rule's `left` begins with a mark, it matches whole letters only.
10. No reply about our game shows another team which part we're waiting on or had sent back.

## Other rules
- One server is one school. Any teacher sees and runs every language and game, and can reset a
  pupil's password. Anyone signed in can read the grammars and exceptions.
- Curriculum writers and teachers have the same role.
- A "daily turn" is a day for each move: the next team's 24 hours start as soon as a team has moved.
- Turns run out while the server is down, unless the game was paused first.
- A target names two meanings, and not a whole verb.
- A hand can reach a target through a doubtful form, until a teacher rejects that form.
- A pupil is in one team of a game at most, and teams don't change once it has begun.
- A game can't start on a doubtful or rejected verb. If its word is rejected later, it's shown with no
  spelling until the next move, and points already scored stay.
- A team with one turn left, or no two moves open to it, is dealt one meaning, for 1 point. With no
  turn left it's dealt nothing.
- When teachers have rejected every move, a team loses its hand and target, however near that was, and
  the clock runs on. It's dealt afresh once a move opens.
- A team keeps a target that its hand can reach, even when it has too few turns left to meet it.
- A target that rejections have cut off is replaced, along with the hand, by one that's worth as much
  and is no further away. Nothing is dealt while a move awaits a teacher.
- A held move waits until its form has an exception, even if a revision removes the doubt. A question
  about a form that already has one is ignored.
- A game keeps only the latest move that was sent back, whichever team's it was, and only until the
  verb next changes. It's shown whenever its form is rejected, so also if that's rejected anew.
- Revisions and exceptions show at once in every game and its history.
- A revision can't remove or move a part, or add, remove or rename a slot, while a game or an
  exception needs the old ones. A language can't be deleted while it has games.
- Spellings are kept in Unicode's composed form, and a letter with a mark is a letter of its own.
- A mark is whatever Unicode calls one, or the Thai or Lao vowel sign "am", which it calls a letter.
- A slot can't have the same meaning twice, nor a grammar the same rule.
- `/doubts` spells every game's word as it's read, and is given 10 minutes for that. A full school of
  small grammars takes under a second, but 200 games of a largest grammar can take over a second.
- The limits are 200 languages, each with 20 slots of 500 parts, 1,000 rules and 200 games. A spelling
  has up to 200 characters. A game has 2 to 12 teams of up to 100 pupils, up to 100 rounds, and hands
  of 2 to 12 parts. A name or a meaning has up to 200 bytes, a note or a question 1,000, and a
  grammar's JSON 16 MB.
