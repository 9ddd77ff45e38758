# Notes

## Open questions
- Should a team with no turn left get a new target when a pupil leaves it? We deal it nothing, as when a
  rejection cuts off its target. So a rival's last move can no longer happen to score for it.

## Rules that must always hold
1. What a teacher has recorded for a verb is what we see, whatever the joining rules would make.
2. We're never dealt a target that our hand can't reach from the current word.
3. Waiting for a teacher costs us neither points nor time, whatever the teacher decides.
4. The shared verb changes one part at a time, by the team whose turn it is, from its own hand.
5. No move makes the shared verb a form that's doubtful, or that a teacher has rejected.
6. No other team sees our hand or our target.
7. A move or a decision that the service has acknowledged is never lost.
8. If a game's word or its waiting move is doubtful, or no move is open, teachers find it in their list.
9. A letter is the same thing in every script. Unless a rule's `left` begins with a mark, it matches
   whole letters only.
10. No reply about our game shows another team which part we're waiting on or had sent back.
11. Unless it has its own exception, a verb in a rejected family is never made by a move, and no target
    is dealt that needs it.
12. A form never depends on a family that it isn't in, or on the order in which families were recorded.
13. No change to a language leaves a move waiting, unless its form is doubtful or the team asked a
    question.
14. A pupil is in one team of a game at most, and every team has 1 to 100 pupils.
15. Changing a team's pupils neither gives nor costs any team points or time.
16. While no move is open, we lose neither time nor what our target is worth.
17. When a pupil leaves our team, what they saw no longer gives away our hand or target.

## Other rules
- One server is one school. Any teacher sees and runs every language and game, and can reset a
  pupil's password. Anyone signed in can read the grammars, exceptions and families.
- Curriculum writers and teachers have the same role.
- A "daily turn" is a day for each move: the next team's 24 hours start as soon as a team has moved.
- Turns run out while the server is down, unless the game was paused first.
- A target names two meanings, and not a whole verb.
- A hand can reach a target through a doubtful form, until a teacher rejects that form.
- Teachers can change who is in a team while a game is playing or paused, but can't add, remove or
  rename a team. A move that was sent back stays with the team.
- The deal after a pupil leaves is drawn like any other, so it may have the old target by chance. Like
  any other, it lifts the bar on repeats.
- A pupil whose account is removed stays in their team, and counts toward its 1 to 100, until a teacher
  takes them out. Putting their id in any team gets `bad_teams`, even in the one that lists it.
- `game_over` and `awaiting_teacher` also refuse putting a pupil in the team that they're in, and come
  before the 404 for taking out one who isn't in the game.
- A move or a pass that's repeated under its `idempotency-key` within 14 days gets its first reply,
  unless its pupil has since left that team. They then get the board as they may now see it, or 404 if
  they're out. One that was refused is tried anew. The keys of other writes last 14 days too.
- A game can't start on a doubtful or rejected verb. If its word is rejected later, it's shown with no
  spelling until the next move, and points already scored stay.
- A team with one turn left, or no two moves open to it, is dealt one meaning, for 1 point. With no
  turn left it's dealt nothing.
- A game can start with no move open, as in a grammar with one part in each slot. It waits, and has no
  hands until a move opens. A team that scores by a move into such a wait has no target until then.
- A game that an earlier version left with no move open begins to wait when this one first starts. The
  turns and targets that it had lost by then aren't given back, and one that had run out stays over.
- In `/doubts`, only a game with no move open has the field `no_move_open`.
- A team keeps a target that its hand can reach, even when it has too few turns left to meet it.
- A target that rejections have cut off is replaced, along with the hand, by one that's worth as much
  and is no further away. Nothing is dealt while a game awaits a teacher.
- After any change to a language, each of its waiting moves is sent back if its form is rejected. It's
  played if its form has a recorded spelling, or isn't doubtful and the team asked no question. A move
  that an earlier version left waiting on a form with no doubt waits for the next such change.
- A question about a form that already has an exception is ignored. A shape answers no question.
- A verb's own exception comes first, then any rejected family that it's in, and then the shapes.
- A part whose shapes tie and disagree keeps its ordinary spelling and its own `is_doubtful`, and takes
  no shape from a family that names fewer slots.
- A form's `shapes_disagree` doubts come after its others. A rejected form's pieces have no shapes.
- A game keeps only the latest move that was sent back, whichever team's it was, and only until the
  verb next changes. It's shown whenever its form is rejected, so also if that's rejected anew.
- Revisions, exceptions and families show at once in every game and its history.
- A revision can't remove or move a part, or add, remove or rename a slot, while a game or an
  exception needs the old ones. A language can't be deleted while it has games.
- A revision can't remove a part that a family names, or move it to another slot.
- Renaming a slot doesn't move its parts, so families let it through. A slot counts as renamed if its
  name is gone, and a slot with a new name has most of its remaining parts, and got most of its old
  parts from it. Swapping two slots' names moves their parts.
- Withdrawing a family whose name has an unknown or repeated id gets 400, as recording it would.
- Spellings are kept in Unicode's composed form.
- A mark is whatever Unicode calls one, or the Thai or Lao vowel sign "am", which it calls a letter.
  A zero-width joiner or non-joiner isn't one, and so is a letter of its own.
- If only rules have given a word letters, the next join shows the part that was joined last as its
  `left_part`. A rule that names no `left_part` also follows a part whose letters a rule has deleted.
- A slot can't have the same meaning twice, nor a grammar the same rule.
- `/doubts` spells every game's word as it's read, and is given 10 minutes for that. A full school of
  small grammars takes under a second, but 200 games of a largest grammar can take over a second.
- A change to a language is given 60 s to bring its games into line, and saves nothing if it takes
  longer. Other writes wait for it. Dealing again to 200 games of 12 teams in a largest grammar takes
  10 to 20 s.
- The limits are 200 languages, each with 20 slots of 500 parts, 1,000 rules, 500 families of up to 50
  parts, and 200 games. A spelling or a shape has up to 200 characters. A game has 2 to 12 teams of up
  to 100 pupils, up to 100 rounds, and hands of 2 to 12 parts. A name or a meaning has up to 200 bytes,
  a note or a question 1,000, a grammar's JSON 16 MB, and a family's 500 KB.
