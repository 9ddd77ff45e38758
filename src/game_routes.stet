// The routes by which teachers set up games, and pupils play them.
part secrecy

import error
import json { Json }
import random { Rng }
import unicode
import server/http { Created, Reply, Request, Response, SignedIn, Staff }
import server/members { Members }
import server/saved_state
import server/verbs { Verbs }
import ./board { Board, MoveView }
import ./dealing { HandSize }
import ./game { Game, Refusal, Rounds, Setup }
import ./grammar { Label, Note }
import ./language { Language }
import ./paging { Page, Wanted }
import ./roles { Viewer }
import ./state { State, database, fresh_rng }
import ./team { Team, max_pupils }
import ./verb { Verb }

pub fn add_routes(edit router: http.Router<Text>) {
  router.write("POST /games", create)
  router.read("GET /games", list)
  router.read("GET /games/:id", show)
  router.write("DELETE /games/:id", delete)
  router.read("GET /games/:id/moves", list_moves)
  router.write("POST /games/:id/moves", play)
  router.write("POST /games/:id/pass", pass)
  router.write("POST /games/:id/pause", pause)
  router.write("POST /games/:id/resume", resume)
  router.write("PUT /games/:id/pupils/:pupil", put_pupil)
  router.write("DELETE /games/:id/pupils/:pupil", take_out_pupil)
}

type Pupils = List<Text> where 1 <= it.size <= max_pupils
data NewTeam { name: Label, pupils: Pupils }
type NewTeams = List<NewTeam> where 2 <= it.size <= 12

data NewGame is Json {
  name: Label,
  language: Text,
  verb: Text,
  teams: NewTeams,
  rounds: Rounds = 10,
  hand_size: HandSize = 5,
}

fn create(teacher: Staff<Text>, request: Request, new: NewGame) -> Response {
  database.write(request, teacher, (state, tx) => {
    check_teams(new.teams, tx.members)
    language = state.language(new.language)
    setup = Setup {
      name: new.name,
      verb: Verb.parse(language.grammar, new.verb),
      teams: new.teams.map(team => Team(team.name, team.pupils)),
      rounds: new.rounds,
      hand_size: new.hand_size,
    }

    var rng = fresh_rng()
    game = Game.start(setup, language, tx.now, edit rng) catch refusal { fail error_for(refusal) }
    board = Board(tx.new_id(), game, language, Viewer(tx.user_id, tx.role))
    state.games.insert(board.id, game)
    Created(board).respond()
  })
}

// A pupil who was in two teams would see the secrets of both.
fn check_teams(teams: [NewTeam], people: Members) {
  names = Set.of(teams.map(team => unicode.name_key(team.name)))
  error.check(names.size == teams.size, "Two teams have the same name.", code: "bad_teams")

  pupils = teams.flat_map(team => team.pupils)
  error.check(Set.of(pupils).size == pupils.size, "A pupil is listed twice.", code: "bad_teams")
  are_pupils = pupils.all(id => is_pupil(id, people))
  error.check(are_pupils, "A team lists an id that isn't a pupil's.", code: "bad_teams")
}

fn is_pupil(id: Str, people: Members) -> Bool {
  people.get(id) is some(person) and not roles.is_teacher(person.role)
}

data Summary is Json { id: Text, name: Text, status: board.Status }

fn list(caller: SignedIn<Text>, request: Request, wanted: Wanted) -> Page<Summary> {
  (viewer, now) = (Viewer(caller.id, caller.role), Clock.now())
  database.read(
    request,
    state => Page(
      if viewer.is_teacher {
        state.games.all()
          .reversed()
          .page(wanted.from, wanted.limit, (id, game) => summary(id, game, now))
      } else {
        own = state.games.all_with_key(it => it.pupil, viewer.id)
        own.reversed().page(wanted.from, wanted.limit, (id, game) => summary(id, game, now))
      }
    ),
  )
}

fn summary(id: Str, take game: Game, now: Moment) -> Summary {
  game.catch_up(now)
  Summary { id, name: game.name, status: board.status_of(game) }
}

fn show(caller: SignedIn<Text>, request: Request, id: Str) -> Board {
  (viewer, now) = (Viewer(caller.id, caller.role), Clock.now())
  database.read(request, state => board_for(state, id, viewer, now))
}

fn board_for(state: State, id: Str, viewer: Viewer, now: Moment) -> Board {
  game = state.game(id, viewer, now).seen_by(viewer)
  Board(id, game, state.language(game.language_id), viewer)
}

fn delete(teacher: Staff<Text>, request: Request, id: Str) -> Response {
  database.write(request, teacher, (state, _) => {
    if not state.games.has(id) { fail error.not_found() }
    state.games.remove(id)
    http.empty(204)
  })
}

fn list_moves(caller: SignedIn<Text>, request: Request, id: Str, wanted: Wanted) -> Page<MoveView> {
  (viewer, now) = (Viewer(caller.id, caller.role), Clock.now())
  database.read(request, state => history_for(state, id, viewer, now, wanted))
}

fn history_for(
  state: State,
  id: Str,
  viewer: Viewer,
  now: Moment,
  wanted: Wanted,
) -> Page<MoveView> {
  game = state.game(id, viewer, now).seen_by(viewer)
  board.history(game, state.language(game.language_id), wanted.position(), wanted.limit)
}

data NewMove is Json { part: Text, question: Note? = none }

fn play(caller: SignedIn<Text>, request: Request, id: Str, move: NewMove) -> Response {
  reply = change_game(caller, request, id, :board, (game, language, _, rng) => {
    game.play(language, caller.id, move.part, move.question, edit rng)
  })

  screen_repeat(caller, request, id, reply)
}

fn pass(caller: SignedIn<Text>, request: Request, id: Str) -> Response {
  reply = change_game(caller, request, id, :board, (game, _, _, _) => game.pass(caller.id))
  screen_repeat(caller, request, id, reply)
}

// A repeat of an idempotency key gets its first reply, with the secrets of the team that the pupil
// was in then. One who has left that team gets what they may see now. Withholding their stored
// replies instead would also affect their other games.
fn screen_repeat(
  caller: SignedIn<Text>,
  request: Request,
  id: Str,
  take reply: Response,
) -> Response {
  if not reply.is_repeat { return reply }
  body = reply.bytes()?.utf8() else panic("a stored reply isn't text")
  first = json.try_decode<Board>(body)
  (viewer, now) = (Viewer(caller.id, caller.role), Clock.now())
  current = database.read(request, state => {
    if state.games.has(id) { board_for(state, id, viewer, now) } else { none }
  }) else return reply

  if first?.team_of(viewer.id) == current.team_of(viewer.id) {
    reply
  } else {
    http.json_of(200, current)
  }
}

fn pause(teacher: Staff<Text>, request: Request, id: Str) -> Response {
  change_game(teacher, request, id, :board, (game, _, _, _) => game.set_paused(true))
}

fn resume(teacher: Staff<Text>, request: Request, id: Str) -> Response {
  change_game(teacher, request, id, :board, (game, _, _, _) => game.set_paused(false))
}

data Placement is Json { team: Text }

fn put_pupil(
  teacher: Staff<Text>,
  request: Request,
  id: Str,
  pupil: Str,
  placement: Placement,
) -> Response {
  change_game(teacher, request, id, :board, (game, language, people, rng) => {
    game.put_pupil(language, pupil, is_pupil(pupil, people), placement.team, edit rng)
  })
}

fn take_out_pupil(teacher: Staff<Text>, request: Request, id: Str, pupil: Str) -> Response {
  change_game(teacher, request, id, :no_content, (game, language, _, rng) => {
    game.take_out_pupil(language, pupil, edit rng)
  })
}

// A board is as the caller may see it.
type Answer = board | no_content

// Saves what `act` does to the game, unless it's refused.
fn change_game(
  caller: any saved_state.Author,
  request: Request,
  id: Str,
  answer: Answer,
  act: pure fn(edit Game, Language, Members, edit Rng) fails Refusal,
) -> Response {
  database.write(request, caller, (state, tx) => {
    viewer = Viewer(tx.user_id, tx.role)
    var game = state.game(id, viewer, tx.now), rng = fresh_rng()
    language = state.language(game.language_id)
    act(edit game, language, tx.members, edit rng) catch refusal { fail error_for(refusal) }
    response = match answer {
      :board => http.json_of(200, Board(id, game.seen_by(viewer), language, viewer))
      :no_content => http.empty(204)
    }

    state.games.put(id, game)
    response
  })
}

fn error_for(refusal: Refusal) -> error.Error {
  match refusal {
    :game_over => error.conflict("The game is over.", code: "game_over")
    :paused => error.conflict("A teacher has paused the game.", code: "paused")
    :awaiting_teacher => error.conflict("A teacher is deciding a move.", code: "awaiting_teacher")
    :not_your_turn => error.conflict("It isn't your team's turn.", code: "not_your_turn")
    :not_in_hand => error.conflict("That part isn't in your hand.", code: "not_in_hand")
    :already_in_verb => error.conflict("The verb has that part already.", code: "already_in_verb")
    :repeated_part => error.conflict("You played that part last turn.", code: "repeated_part")
    :rejected_form => error.conflict("A teacher has rejected that form.", code: "rejected_form")
    :doubtful_form =>
      error.conflict("A teacher has to decide that form first.", code: "doubtful_form")
    :not_a_pupil => error.bad_request("That id isn't a pupil's.", code: "bad_teams")
    :no_such_team => error.bad_request("No team has that name.", code: "bad_teams")
    :not_in_game => error.not_found()
    :last_pupil => error.conflict("That would leave a team with no pupil.", code: "last_pupil")
    :team_full => error.conflict("That team is full.", code: "team_full")
  }
}
