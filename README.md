# Verb Building Relay

An HTTP service for a classroom correspondence game. Teams take turns changing one part of a shared
verb toward their secret target meanings, using only the parts and rules that their teachers supply.

## Running it
    stet build
    ADMIN_NAME=head ADMIN_PASSWORD='a long password' tmp/main

It listens on 127.0.0.1:8080 and saves in data/. Set `HOST`, `PORT` and `DATA` to change those. In
another shell, this enters a small Swahili grammar, starts a game, and plays a doubtful form:

```sh
api() { token=$1 method=$2 url=127.0.0.1:8080$3; shift 3; curl -s -H "Authorization: Bearer $token" -X "$method" "$url" "$@"; }
field() { python3 -c "import json, sys; print(json.load(sys.stdin)$1)"; }
login() { curl -s 127.0.0.1:8080/login --json '{"name":"'$1'","password":"a long password"}' | field '["token"]'; }
enroll() { api $head POST /people --json '{"name":"'$1'","password":"a long password","role":"pupil"}' | field '["id"]'; }

head=$(login head)
language=$(api $head POST /languages --json @examples/swahili.json | field '["id"]')
game=$(api $head POST /games --json '{
  "name": "Room 4", "language": "'$language'", "verb": "I,now,none,see", "hand_size": 12,
  "teams": [{"name": "Red", "pupils": ["'$(enroll ann)'"]}, {"name": "Blue", "pupils": ["'$(enroll bo)'"]}]
}' | field '["id"]')

ann=$(login ann)
api $ann GET /games/$game                       # the word "ninaona", and Red's hand and target
api $ann POST /games/$game/moves --json '{"part":"eat"}' | field '["status"]'    # awaiting_teacher
api $head GET /doubts | field '["items"][0]["form"]["spelling"]'                 # ninala
api $head PUT /languages/$language/exceptions/I,now,none,eat \
  --json '{"verdict":"spelled","spelling":"ninakula","note":"A one-syllable root keeps its ku."}'
api $ann GET /games/$game | field '["word"]["spelling"]'                         # ninakula
```

## The language
A grammar lists a verb's **slots** in order, each with its **parts**, as examples/swahili.json does.
A verb has one part from each slot, and is named by their ids, as in `we,past,her,see`. To let a slot
be empty, give it a part whose spelling is `""`.

Parts are joined from left to right. Where the word so far ends with a **rule**'s `left` and the next
part starts with its `right`, both are replaced by `becomes`. `left_part` and `right_part` limit a
rule to those parts. One rule applies at each joint: the one that names more parts, and then the one
that matches more letters. A rule passes over an empty part unless it names it, so the parts on either
side of that one meet. Once the word so far has letters, a rule that names no `left_part` can apply,
whichever part or rule they came from.

In every script, a **letter** is a character that isn't a mark, with all the **marks** (accents, tone
marks, vowel signs or viramas) that follow it, in Unicode's composed form. So "खर्च" is the three letters
"ख", "र्" and "च", and "စား" is one. Marks that begin a text are together one letter, or half of one
in a `left`. That holds both for matching a rule and for counting what it matches.

A rule matches whole letters, so one for "a" leaves "á" alone. But a `left` may begin with marks. It
then matches wherever the word so far ends with it, in Unicode's decomposed form, and the letter that
carried the marks stays. So "ा" + "आ" → "ाया" joins "खा" and "आ" as "खाया". Only a letter's last marks
can be matched this way, in Unicode's order, however they were typed: in "ą́" a rule can match the acute
accent, or both marks, but not the ogonek alone.

A form is **doubtful** if it uses a part or a rule marked `is_doubtful`, if two rules tie and
disagree, if two shapes do (see below), or if it has no letters. An **exception** gives one verb's
spelling or rejects that verb, and outranks all of the above. Recording one is also how a teacher
decides a doubtful form, for every game at once. To approve a form as it stands, record its spelling.

A **family** decides many verbs at once. It's named by 1 to 50 part ids, and holds each verb that has
one of them in every slot that they come from. So `me,you,eat` is "eat" with either object. A teacher
either rejects a family, or gives some of its parts a **shape**, as in `{"eat": "kula"}`.
1. A verb's own exception comes first, and its families are then ignored.
2. Otherwise, if any of its families is rejected, so is the verb.
3. Otherwise each part takes its shape from the family that names the most slots, of those that give
   it one. If those tie and disagree it takes none, and the form has the doubt `shapes_disagree`.

A shape stands in for the part's spelling, in `pieces` and under the joining rules, and clears that
part's own `is_doubtful`. A hand shows ordinary spellings. A form that a family rejects, or a piece
that one shapes, has that `family` and its `note`. Where several did, it's the one that names the most
slots, and then the first listed.

## The game
- Teams move in order, and have 24 hours each. A team that passes or runs out of time loses that turn.
- A move puts one part from the team's hand into the verb. A rejected form is refused, at no cost.
- A target is two meanings, such as "they" and "past". The team scores 2 points once the verb has
  both, whoever moved, and is dealt a new hand and target. The most points after the last round win.
- A played part is spent, unless the target needs it. A team can't play the same part two turns
  running, unless that scores, or it has since been dealt again or had a move sent back by a teacher.
- A move to a doubtful form waits for a teacher, and so does one sent with a `question`. The game and
  its clock stop meanwhile. A question that's empty or all white space is no question.
- After any change to the language, a waiting move is looked at again. If its form is rejected, the
  team has a whole day to move again. It's played if its form has a recorded spelling, or isn't
  doubtful and the team asked no question. Otherwise it goes on waiting.
- A board shows the waiting form as `awaiting`, and then as `sent_back` while it's rejected. Only
  teachers and the team that made the move get those. Rivals see the status `awaiting_teacher`, and
  whose turn it is. Exceptions and families are public, since they name no game or team, so a rival
  may guess the part from them.
- An unfinished game in which every change of one part is rejected waits for a teacher too, however it
  came to that. Its status is `awaiting_teacher`, with no `awaiting`. Its clock stops, it refuses
  whatever a game with a waiting move does, and nothing is dealt. Once a change to the language opens a
  move, the same turn has a whole day, and targets are kept, replaced or dealt as usual.
- A revision, a family or a withdrawal can make a game's word doubtful. That stops neither play nor the
  clock. Teachers find it in `/doubts` for as long as it's so, even if the game is paused or over.
- Teachers can change who is in a team while a game is playing or paused. It counts at once, even in
  the current turn, and changes no score or clock. A pupil who's taken out is a stranger to that game.
  These are refused, in this order: `game_over` or `awaiting_teacher`; `bad_teams`, for putting in an
  id that isn't a pupil's or naming no team exactly; `last_pupil`, for leaving a team with nobody; and
  `team_full`, for giving one over 100.
- A team that a pupil leaves, by being moved or taken out, is dealt afresh, as when a rejection cuts off
  its target. The new target is worth as much and is no further away. No other team's deal changes.

## Routes
Bodies are JSON, and every route but `/login` and `/healthz` takes a bearer token. An error has an
`error` code and a `message`. A list has `items`, and a `next` to pass as `?from=` if there are more.

A move or a pass may have an `idempotency-key` header. If it's accepted, then for **14 days** a repeat
under that key changes nothing, and is answered as a prompt repeat is. After that it's a new request.

| Route | Who | What |
|-|-|-|
| `POST /login`, `POST /logout` | anyone | Logging in takes `name` and `password`, and returns a `token` |
| `PUT /me/password` | anyone | `old_password`, `password` |
| `GET /people`, `POST /people` | teachers | `name`, `password`, and a `role` of `pupil`, or from the admin `teacher`. Replies show a role as 0, 1, or 2 for the admin |
| `PUT /people/:id/password`, `DELETE /people/:id` | teachers | Resets the `password` of someone in a lower role, or removes them |
| `GET /languages`, `GET /languages/:id` | anyone | The grammars |
| `POST /languages`, `PUT` or `DELETE /languages/:id` | teachers | A whole grammar. A `PUT` has the `revision` that was last read |
| `GET /languages/:id/forms/:verb` | anyone | A form, with its pieces, joins and doubts |
| `GET /languages/:id/exceptions` | anyone | The forms that teachers have recorded |
| `PUT` or `DELETE /languages/:id/exceptions/:verb` | teachers | A `verdict` of `spelled` with a `spelling`, or `rejected`, and an optional `note` |
| `GET /languages/:id/families` | anyone | The families that teachers have decided, in byte order of `family`, which is the ids in byte order |
| `PUT` or `DELETE /languages/:id/families/:parts` | teachers | A `verdict` of `shaped` with `shapes`, or `rejected`, and an optional `note` |
| `GET /doubts` | teachers | The moves awaiting a decision, oldest first, and then the games whose word is doubtful or has no move open. Each has its `game`, `language` and `form`. A move also has `team`, `since` and any `question`, and a game with no move open has `no_move_open` true |
| `POST /games`, `DELETE /games/:id` | teachers | As above. `rounds` is 10 and `hand_size` is 5 unless they're given |
| `POST /games/:id/pause`, `POST /games/:id/resume` | teachers | Stops the clock, as for a weekend |
| `PUT /games/:id/pupils/:pupil` | teachers | Puts the pupil at the end of the named `team`, and out of any other, and returns the board. One who's in it already stays where they are |
| `DELETE /games/:id/pupils/:pupil` | teachers | Takes the pupil out, even if their account has been removed. It's 404 if they aren't in the game |
| `GET /games`, `GET /games/:id`, `GET /games/:id/moves` | its pupils, teachers | The games, one's board, and its history |
| `POST /games/:id/moves`, `POST /games/:id/pass` | the team to move | A move has a `part`, and may have a `question` |

## What's checked
The proofs cover calls that return, and trust the store. They don't cover how a form is spelled from
its parts, shapes and rules, or which forms are doubtful. Those are only tested, and REVIEWS.md has
some odd cases of them. Reading a verb or a family from its ids, and the key under which a verb's
exception is kept, are only tested too.

**Proved of the saved data,** whichever route changes it, and also checked on every change:
- In a game that isn't over or waiting for a teacher, each team's hand can meet its target in at most
  two moves, through no rejected form. The bar on repeats may delay the first of them by a turn.
- No move waits on a form that has an exception, or is in a rejected family.
- While a game waits, on a move or for one to open, its clock doesn't run and the score of the team to
  move doesn't fall. The end of the wait starts a whole day.

The first two are proved of a new store. For data from an older version, they're proved to stay true
if they were true already.

**Proved of the functions that make forms and play games.** That the routes call these with the right
caller and time is only tested.
- A verb with a recorded exception is shown with that spelling, or as rejected, and never as doubtful.
- Any other verb is rejected exactly if it's in a rejected family of its own language.
- The families that are found for a verb are exactly those of its language that hold it. Of those that
  give a part a shape, the ones that name the most slots decide it. If they disagree, it gets none.
- A game starts on any verb but one that's doubtful or rejected.
- After a game starts, a move is played or the language changes, an unfinished game with no waiting
  move waits for a teacher exactly if every change of one part is rejected. Otherwise every team with a
  turn left has a target. A new target can be met from the hand in the turns that its team has left, if
  nobody else changes the verb or the language. An older one may not be.
- While no move is open, the clock stands still, moves, passes and changes of team are refused, and a
  change to the language alters no hand or target unless it opens a move. The same turn then has a
  whole day, and a pause still holds. That hands are kept when it's a move, played or sent back, that
  begins the wait is only tested.
- When the language changes, with no move played, each team keeps its target, or gets one that's worth
  as much and is no further away. Only a team with no turn left may lose its target and get none.
- A legal move waits if its form is doubtful, or if the team asks about a form that has no exception.
  Otherwise it's played. Any other move is refused, and so is a pass out of turn. A refusal changes
  nothing.
- A move changes one slot to a part from the hand, makes no doubtful or rejected form, and gives each
  team exactly the points of a target that it meets. That it then spends the part, and bars it as a
  repeat, is only tested.
- A move that waits changes no score, hand or clock, and uses no time. If it's accepted, every team
  gets the score that it would have had at once. If it's rejected, no score changes, and the same turn
  has a whole day again, with no part barred as a repeat.
- When a waiting move is looked at again, it's sent back if its form is rejected. Otherwise it's played
  or goes on waiting, just as a new move would.
- Only teachers and the team that made a move get `awaiting` or `sent_back`. They get `awaiting` while
  it waits. They get `sent_back` while the game remembers that move and its form is rejected. That
  each shows the right form, and how long the game remembers, are only tested.
- A running clock ends no turn before its deadline. That a pause stops it is only tested.
- Putting a pupil in a team, or taking one out, changes nothing in a game but where that pupil is
  listed, and the deal of a team that they've left. If that team has a turn left and a move is open, its
  new target is worth as much and is no further away. The change never puts a pupil in two teams, or
  leaves a team with none or over 100. It succeeds exactly when the rules above allow it, and a refusal
  changes nothing. Which refusal is given, and telling whether an id is a pupil's, are only tested.

**Proved of secrets,** in src/secrecy.stet. A team's secrets are its hand, its target, and the part
that it's waiting on or had sent back. Whatever secrets the other teams have, a pupil gets the same
board, history, entry in the list of games and refusals, and their move waits or makes the same verb.
And once a pupil has left a team, the game doesn't depend on the hand and target that they saw there,
beyond that target's worth and distance. The proofs leave out:
- What follows a move that's played, when a rival's target may score in public and new hands are drawn.
- What a pupil can guess from the public exceptions and families, or from timing.
- Whether each deal gets fresh random numbers. A test shows that a team's old target seldom comes back.
- Whether each route uses the proved functions, with the real caller. Tests compare all that a team is
  sent on two servers that differ only in a rival's secrets.
- A move or a pass that's repeated under its `idempotency-key`. Tests show that it hides the secrets of
  a team that its pupil has left. Once the game is deleted, it doesn't (see REVIEWS.md).

**Only checked on every change to the store:** only teachers change a language, pupils change only
their own games, a change to a language leaves no game waiting without a doubt, a question or every
move rejected, no running game is saved without a target, each saved game has a pupil in one team at
most and 1 to 100 in each, only teachers change a team and that leaves the scores and the clock alone,
and the limits on languages, families and games.

**Only tested:** the joining rules and their doubts, and what a letter is, with every mark in Unicode;
whole forms under random families, against a plain model, which covers the `family` and `note` that
are shown and that the order of recording doesn't matter; which revisions a family blocks; that
`/doubts` lists every waiting move, doubtful word and game with no move open, in pages; that a target
is two moves away when it can be; that one is kept while it's in reach, and keeps its worth when a move
cuts it off; that a team whose move is sent back can still win as much, as soon, if it has a move open;
whole games with pauses, repeats, changes of team and no move open, against a plain model; that a
pupil's list of games follows those changes; the winners and the history's contents; that a verb has
one key however its ids are ordered; that the routes give the proved functions the right viewer and
time; that a repeat changes nothing for 14 days; that a game which an earlier version left with no move
open is made to wait; accounts, and who may call each route; revisions; simultaneous requests; that
acknowledged moves, decisions and changes of team survive crashes and disk faults; and the largest
grammar and game. The gate plays 50 rounds of that game, and slow/longest_game.sh plays all 100. It
tries 500 families with 10 games, and slow/largest_families.sh tries them with 200. It fills two teams
with 100 pupils, and slow/largest_teams.sh fills all 12.

The access test notes that no request added an admin. None may, and src/accounts.tests tries that as
every kind of caller.
