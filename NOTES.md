# Notes

## Rules that must always hold
"We" are a team of pupils.
1. What a teacher has recorded for a verb is what we see, whatever the joining rules would make.
2. We're never dealt a target that our hand can't reach from the current word.
3. Waiting for a teacher costs us neither points nor time, whatever the teacher decides. While no move
   is open, our target keeps its worth too. Changing a team's pupils neither gives nor costs any team
   points or time.
4. The shared verb changes one part at a time, by the team whose turn it is, from its own hand.
5. No move makes a form that's doubtful or rejected, and no target is dealt that needs a rejected one.
   A verb in a rejected family is rejected, unless it has its own exception.
6. No reply about our game shows another team our hand, our target, or the part that we're waiting on
   or had sent back. When a pupil leaves our team, what they saw no longer gives away our hand or target.
7. A move or a decision that the service has acknowledged is never lost.
8. If a game's word or its waiting move is doubtful, or no move is open, teachers find it in their list.
9. No change to a language leaves a move waiting, unless its form is doubtful or the team asked a
   question.
10. A letter is the same thing in every script. Unless a rule's `left` begins with a mark, it matches
    whole letters only.
11. A form never depends on a family that it isn't in, or on the order in which families were recorded.
12. A pupil is in one team of a game at most, and every team has 1 to 100 pupils.

## Other rules
### The school
- One server is one school. Any teacher sees and runs every language and game. Curriculum writers have
  a teacher's role.
- A move or a pass that's repeated under its `idempotency-key` gets its first reply, unless its pupil
  has since left that team. They then get the board as they may now see it, or 404 if they're out. Once
  the game is deleted, a repeat gets its first reply, even for a pupil who was taken out.
- A request that was refused is tried anew under the same key. The keys of other writes last 14 days too.

### Turns and moves
- The next team's 24 hours start as soon as a team has moved. Turns run out while the server is down,
  unless the game was paused first.
- A game can't start on a doubtful or rejected verb. If its word is rejected later, it's shown with no
  spelling until the next move, and points already scored stay.
- A question about a form that already has an exception is ignored. A shape answers no question.
- A game keeps only the latest move that was sent back, whichever team's it was, and only until the
  verb next changes. It's shown whenever its form is rejected, so also if that's rejected anew.
- In `/doubts`, only a game with no move open has the field `no_move_open`.

### Hands and targets
- A team with one turn left, or no two moves open to it, is dealt one meaning, for 1 point. A team with
  no turn left is dealt nothing, so it has no hand or target once a pupil leaves it.
- A team keeps its target while one or two moves with that target's own parts would meet it, even when
  it has too few turns left. Those moves may pass through a doubtful form, but not a rejected one.
- Any other target is cut off, even if a third move would meet it. It's replaced, along with the hand,
  by one that's worth as much and is no further away.
- A new deal may have the old target by chance.
- Nothing is dealt while a game awaits a teacher. So a game that starts with no move open, as in a
  grammar with one part in each slot, has no hands until a move opens. A team that scores by a move
  into such a wait has no target until then.

### Teams
- Teachers can't add, remove or rename a team. When a pupil leaves one, a move that was sent back stays
  with the team.
- A pupil whose account is removed stays in their team, and counts toward its 1 to 100, until a teacher
  takes them out. Putting their id in any team gets `bad_teams`, even in the one that lists it.
- `game_over` and `awaiting_teacher` also refuse putting a pupil in the team that they're in, and come
  before the 404 for taking out one who isn't in the game.

### Forms
- Revisions, exceptions and families show at once in every game and its history.
- Spellings are kept in Unicode's composed form.
- A mark is whatever Unicode calls one, or the Thai or Lao vowel sign "am", which it calls a letter.
  A zero-width joiner or non-joiner isn't one, and so is a letter of its own.
- If only rules have given a word letters, the next join shows the part that was joined last as its
  `left_part`. A rule that names no `left_part` also follows a part whose letters a rule has deleted.
- A part whose shapes tie and disagree keeps its ordinary spelling and its own `is_doubtful`, and takes
  no shape from a family that names fewer slots.
- A form's `shapes_disagree` doubts come after its others. A rejected form's pieces have no shapes.

### Changing a language
- A slot can't have the same meaning twice, nor a grammar the same rule.
- A revision can't remove or move a part, or add, remove or rename a slot, while a game or an
  exception needs the old ones. A language can't be deleted while it has games.
- A revision can't remove a part that a family names, or move it to another slot. Renaming a slot
  doesn't move its parts, but swapping two slots' names does. A slot counts as renamed if its name is
  gone, and a slot with a new name has most of its remaining parts, and got most of its old parts from it.
- Withdrawing a family whose name has an unknown or repeated id gets 400, as recording it would.

### Data from earlier versions
- A game that an earlier version left with no move open begins to wait when this one first starts. The
  turns and targets that it had lost by then aren't given back, and one that had run out stays over.
- A move that an earlier version left waiting on a form with no doubt waits for the next change to its
  language.

### Sizes and times
- The limits are 200 languages, each with 20 slots of 500 parts, 1,000 rules, 500 families and 200
  games. A spelling or a shape has up to 200 characters. A game has 2 to 12 teams, up to 100 rounds,
  and hands of 2 to 12 parts. A name or a meaning has up to 200 bytes, a note or a question 1,000, a
  grammar's JSON 16 MB, and a family's 500 KB.
- `/doubts` spells every game's word as it's read, and is given 10 minutes for that. A full school of
  small grammars takes under a second, but 200 games of a largest grammar can take over a second.
- A change to a language is given 60 s to bring its games into line, and saves nothing if it takes
  longer. Other writes wait for it. Dealing again to 200 games of 12 teams in a largest grammar takes
  10 to 20 s.
