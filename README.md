# Verb Building Relay

This is an HTTP service for a classroom game, in a language where one verb can say who acts, upon whom
and when. Teachers enter the parts of a verb and the rules that join them. Teams of pupils then take
daily turns changing one part of a shared verb, each toward a secret target meaning. The service spells
and explains each form, and sends any doubtful one to a teacher.

## Running it
Build the server, and start it with the name and password of its first admin, who can also teach.

    stet build
    ADMIN_NAME=head ADMIN_PASSWORD='a long password' tmp/main

It listens on 127.0.0.1:8080 and saves its data in data/. Set `HOST`, `PORT` and `DATA` to change those.

Run this example in another shell, from the same folder, while the school is still empty. It needs curl
and Python. It enters a small Swahili grammar and starts a game. Ann then plays a doubtful form, and
the teacher corrects it.

```sh
api() { token=$1 method=$2 url=127.0.0.1:8080$3; shift 3; curl -s -H "Authorization: Bearer $token" -X "$method" "$url" "$@"; }
field() { python3 -c "import json, sys; print(json.load(sys.stdin)$1)"; }
login() { curl -s 127.0.0.1:8080/login --json '{"name":"'$1'","password":"a long password"}' | field '["token"]'; }
enroll() { api $head POST /people --json '{"name":"'$1'","password":"a long password","role":"pupil"}' | field '["id"]'; }

head=$(login head)
language=$(api $head POST /languages --json @examples/swahili.json | field '["id"]')
game=$(api $head POST /games --json '{
  "name": "Room 4", "language": "'$language'", "verb": "I,now,none,see", "hand_size": 12,
  "teams": [{"name": "Red", "pupils": ["'$(enroll ann)'"]}, {"name": "Blue", "pupils": ["'$(enroll bo)'"]}]
}' | field '["id"]')

ann=$(login ann)
api $ann GET /games/$game | field '["word"]["spelling"]'
api $ann POST /games/$game/moves --json '{"part":"eat"}' | field '["status"]'
api $head GET /doubts | field '["items"][0]["form"]["spelling"]'
api $head PUT /languages/$language/exceptions/I,now,none,eat \
  --json '{"verdict":"spelled","spelling":"ninakula","note":"A one-syllable root keeps its ku."}' | field '["status"]'
api $ann GET /games/$game | field '["word"]["spelling"]'
```

It prints the first word, the game's status after Ann's move, the form that's in doubt, that form's
status once the teacher has decided it, and the new word:

    ninaona
    awaiting_teacher
    ninala
    exception
    ninakula

## The language
A grammar lists a verb's **slots** in order, each with its **parts**, as examples/swahili.json does.
A verb has one part from each slot, and is named by their ids, as in `we,past,her,see`. To let a slot
be empty, give it a part whose spelling is `""`.

Parts are joined from left to right. Where the word so far ends with a **rule**'s `left` and the next
part starts with its `right`, both are replaced by `becomes`. `left_part` and `right_part` limit a
rule to those parts. One rule applies at each joint: the one that names more parts, and then the one
that matches more letters. A rule passes over an empty part unless it names it, so the parts on either
side of that one meet. Once the word so far has letters, a rule that names no `left_part` can apply,
whichever part or rule they came from.

In every script, a **letter** is a character that isn't a mark, with all the **marks** (accents, tone
marks, vowel signs or viramas) that follow it, in Unicode's composed form. So "खर्च" is the three letters
"ख", "र्" and "च", and "စား" is one. Marks that begin a text are together one letter, or half of one
in a `left`. That holds both for matching a rule and for counting what it matches.

A rule matches whole letters, so one for "a" leaves "á" alone. But a `left` may begin with marks. It
then matches wherever the word so far ends with it, in Unicode's decomposed form, and the letter that
carried the marks stays. So "ा" + "आ" → "ाया" joins "खा" and "आ" as "खाया". Only a letter's last marks
can be matched this way, in Unicode's order, however they were typed: in "ą́" a rule can match the acute
accent, or both marks, but not the ogonek alone.

A form is **doubtful** if it uses a part or a rule marked `is_doubtful`, if two rules tie and
disagree, if two shapes do (see below), or if it has no letters. An **exception** gives one verb's
spelling or rejects that verb, and outranks all of the above. Recording one is also how a teacher
decides a doubtful form, for every game at once. To approve a form as it stands, record its spelling.

A **family** decides many verbs at once. It's named by 1 to 50 part ids, and holds each verb that has
one of them in every slot that they come from. So `me,you,eat` is "eat" with either object. A teacher
either rejects a family, or gives some of its parts a **shape**, as in `{"eat": "kula"}`.
1. A verb's own exception comes first, and its families are then ignored.
2. Otherwise, if any of its families is rejected, so is the verb.
3. Otherwise each part takes its shape from the family that names the most slots, of those that give
   it one. If those tie and disagree it takes none, and the form has the doubt `shapes_disagree`.

A shape stands in for the part's spelling, in `pieces` and under the joining rules, and clears that
part's own `is_doubtful`. A hand shows ordinary spellings. A form that a family rejects, or a piece
that one shapes, has that `family` and its `note`. Where several did, it's the one that names the most
slots, and then the first listed.

## The game
- Teams move in order, and have 24 hours each. A team that passes or runs out of time loses that turn.
- A move puts one part from the team's hand into the verb. A rejected form is refused, at no cost.
- A target is two meanings, such as "they" and "past". The team scores 2 points once the verb has
  both, whoever moved, and is dealt a new hand and target. The most points after the last round win.
- A played part is spent, unless the target needs it. A team can't play the same part two turns
  running, unless that scores, or it has since been dealt again or had a move sent back by a teacher.
- A move to a doubtful form waits for a teacher, and so does one sent with a `question`. The game and
  its clock stop meanwhile. A question that's empty or all white space is no question.
- After any change to the language, a waiting move is looked at again. If its form is rejected, the
  team has a whole day to move again. It's played if its form has a recorded spelling, or isn't
  doubtful and the team asked no question. Otherwise it goes on waiting.
- A board shows the waiting form as `awaiting`, and then as `sent_back` while it's rejected. Only
  teachers and the team that made the move get those. Rivals see the status `awaiting_teacher`, and
  whose turn it is. Exceptions and families are public, since they name no game or team, so a rival
  may guess the part from them.
- An unfinished game in which every change of one part is rejected waits for a teacher too, however it
  came to that. Its status is `awaiting_teacher`, with no `awaiting`. Its clock stops, it refuses
  whatever a game with a waiting move does, and nothing is dealt. Once a change to the language opens a
  move, the same turn has a whole day, and targets are kept, replaced or dealt as usual.
- A revision, a family or a withdrawal can make a game's word doubtful. That stops neither play nor the
  clock. Teachers find it in `/doubts` for as long as it's so, even if the game is paused or over.
- Teachers can change who is in a team while a game is playing or paused. It counts at once, even in
  the current turn, and changes no score or clock. A pupil who's taken out is a stranger to that game.
  These are refused, in this order: `game_over` or `awaiting_teacher`; `bad_teams`, for putting in an
  id that isn't a pupil's or naming no team exactly; `last_pupil`, for leaving a team with nobody; and
  `team_full`, for giving one over 100.
- A team that a pupil leaves, by being moved or taken out, is dealt afresh, as when a rejection cuts off
  its target. The new target is worth as much and is no further away. No other team's deal changes.

## Routes
Bodies are JSON, and every route but `/login` and `/healthz` takes a bearer token. An error has an
`error` code and a `message`. A list has `items`, and a `next` to pass as `?from=` if there are more.

A move or a pass may have an `idempotency-key` header. If it's accepted, then for **14 days** a repeat
under that key changes nothing, and is answered as a prompt repeat is. After that it's a new request.

| Route | Who | What |
|-|-|-|
| `POST /login`, `POST /logout` | anyone | Logging in takes `name` and `password`, and returns a `token` |
| `PUT /me/password` | anyone | `old_password`, `password` |
| `GET /people`, `POST /people` | teachers | `name`, `password`, and a `role` of `pupil`, or from the admin `teacher`. Replies show a role as 0, 1, or 2 for the admin |
| `PUT /people/:id/password`, `DELETE /people/:id` | teachers | Resets the `password` of someone in a lower role, or removes them |
| `GET /languages`, `GET /languages/:id` | anyone | The grammars |
| `POST /languages`, `PUT` or `DELETE /languages/:id` | teachers | A whole grammar. A `PUT` has the `revision` that was last read |
| `GET /languages/:id/forms/:verb` | anyone | A form, with its pieces, joins and doubts |
| `GET /languages/:id/exceptions` | anyone | The forms that teachers have recorded |
| `PUT` or `DELETE /languages/:id/exceptions/:verb` | teachers | A `verdict` of `spelled` with a `spelling`, or `rejected`, and an optional `note` |
| `GET /languages/:id/families` | anyone | The families that teachers have decided, in byte order of `family`, which is the ids in byte order |
| `PUT` or `DELETE /languages/:id/families/:parts` | teachers | A `verdict` of `shaped` with `shapes`, or `rejected`, and an optional `note` |
| `GET /doubts` | teachers | The moves awaiting a decision, oldest first, and then the games whose word is doubtful or has no move open. Each has its `game`, `language` and `form`. A move also has `team`, `since` and any `question`, and a game with no move open has `no_move_open` true |
| `POST /games`, `DELETE /games/:id` | teachers | As above. `rounds` is 10 and `hand_size` is 5 unless they're given |
| `POST /games/:id/pause`, `POST /games/:id/resume` | teachers | Stops the clock, as for a weekend |
| `PUT /games/:id/pupils/:pupil` | teachers | Puts the pupil at the end of the named `team`, and out of any other, and returns the board. One who's in it already stays where they are |
| `DELETE /games/:id/pupils/:pupil` | teachers | Takes the pupil out, even if their account has been removed. It's 404 if they aren't in the game |
| `GET /games`, `GET /games/:id`, `GET /games/:id/moves` | its pupils, teachers | The games, one's board, and its history |
| `POST /games/:id/moves`, `POST /games/:id/pass` | the team to move | A move has a `part`, and may have a `question` |

## Limits
- No admin can be removed, or have a password reset by anyone else. Starting the server with a new
  `ADMIN_NAME` adds a second admin, and the first keeps their access.
- A wrong date on the server can end games for good, even once it's put right.
- Turns run out while the disk is full, though nobody can move or pause a game then.
- A pause doesn't show while a game waits for a teacher, so the board doesn't say whether the clock will
  start after the decision.
- Some rules miss or match too much, and raise no doubt. One for the Korean final "ᆸ" misses "춥", and one
  for the Bengali "া" also takes half of the vowel "ো". Some odd forms raise no doubt either, such as one
  that's only a tone mark or a hyphen. An exception corrects any of these.
- Very many exceptions make a family slow to record, and other writes wait for it. With 200 large games,
  it took about 3 s with 5,000 exceptions, and 28 s with 50,000. After 60 s, nothing is saved.

## What's checked
`stet prove --thorough` checks the proofs, and `stet test --thorough --scripts` runs the tests. The
proofs cover calls that return, and trust the store. Most are about the functions that make forms and
play games, and it's only tested that the routes call those with the right caller and time. Those about
**saved games** hold whichever route makes a change, but assume that an older version's data kept the
rule too.

The numbers are those of the rules that must always hold, in NOTES.md.

1. **An exception outranks the generated form.**
   - It's proved that a verb with an exception has that spelling or is rejected, and is never doubtful.
   - Reading a verb from its ids, and the key under which its exception is kept, are only tested.
2. **A target is in reach.**
   - It's proved that a hand can meet a new target in the turns that are left, if nobody else changes
     the verb or the language. In saved games that aren't over or waiting, it can meet its target in two
     moves at most, though the bar on repeats may delay the first.
   - It's only tested that a target is two moves away when it can be.
3. **Waiting and changes of team cost nothing.**
   - It's proved of saved games that a wait uses no time, lowers no score of the team to move, and ends
     with a whole day. An accepted move scores as it would have at once. A change of team alters no score
     or clock. After a change to the language that plays no move, a team with a turn left keeps its target,
     or gets one that's worth as much and is no further away.
   - It's only tested that a target keeps its worth when a move cuts it off or leaves no move open, and
     that a team whose move is sent back can still win as much, as soon, if a move is open.
4. **A move changes one part, in turn, from the hand.**
   - That's proved, and so is that a legal move is played or waits, and that any other changes nothing.
   - It's only tested that a move spends its part and bars it as a repeat.
5. **No move makes a doubtful or rejected form.**
   - That's proved, and so is that no target is dealt that needs a rejected form. A verb with no
     exception is proved to be rejected exactly if it's in a rejected family.
   - Which forms are doubtful is only tested.
6. **A team's secrets stay its own.**
   - It's proved that a pupil gets the same board, history, entry in the list of games and refusals,
     whatever the other teams hold, want, are waiting on or had sent back. Once a pupil leaves a team, the
     game depends on the deal that they saw only through its target's worth and distance.
   - It's only tested that the routes reply with what was proved, that each deal gets fresh random
     numbers, and that a repeated request hides a former team's secrets while the game exists.
   - The proofs leave out what follows a move that's played, when a rival may score in public, and what
     a pupil can guess from timing or from the public exceptions and families.
7. **Nothing that's acknowledged is lost.** This is only tested, with crashes and disk faults.
8. **Teachers find every doubt in their list.**
   - It's proved that after a start, a move or a change to the language, an unfinished game with no
     waiting move waits exactly if no move is open.
   - What `/doubts` lists is only tested.
9. **No move waits without a reason.**
   - It's proved that a move which is looked at again goes on waiting only for a doubt or a question, and
     that no move in a saved game waits on a form that has an exception or is rejected.
   - That every change to a language ends its other needless waits is checked on each such change.
10. **A letter is the same in every script.** This is only tested, with every mark in Unicode.
11. **A form depends only on its own families.**
    - It's proved that the families found for a verb are exactly those that hold it, and that those which
      name the most slots decide a part's shape.
    - Reading a family from its ids, and that the order of recording doesn't matter, are only tested.
12. **A pupil is in one team at most, and a team has 1 to 100.**
    - It's proved that a change of team keeps this true.
    - For a new game it isn't proved, but the store checks it on every change.

It's also proved that a move gives each team exactly the points of a target that it meets, and that no
turn runs out before its deadline. The store checks on every change that only teachers change a language
or a team, that pupils play only in their own games, and that the numbers of languages, families and
games are within their limits.

Take the rest as only tested. That includes how parts are joined, pauses, winners, accounts, who may
call each route, and repeated or simultaneous requests. Random games and families are compared with
plain models. The scripts in test/ try the largest grammar, and those in slow/ take it to the most
rounds, games and pupils.

The access test notes that no request added an admin. None may, and src/accounts.tests tries that as
every kind of caller.
