// Helpers for the tests that run the real server on a simulated network, disk and clock.
import json
import server/scenarios { Reply, TestClient, anonymous, as_user }
import ./board { Board }
import ./grammar { Grammar }
import ./language { Explained, Form }
import ./main
import ./roles { Role }
import ./samples { swahili_json }

pub fn with_server(scene: fn()) {
  scenarios.run(main.main, settings: ["ADMIN_NAME=head", "ADMIN_PASSWORD=head password"], scene)
}

pub data Person { id: Text, client: TestClient }

pub fn log_in(name: Str) -> Person {
  reply = anonymous().post("/login", "name={name}&password={name}+password", :form)
  Person { id: reply.text_at("id"), client: as_user(name).with_login(reply) }
}

pub fn signed_in(name: Str) -> TestClient { log_in(name).client }

pub fn try_to_enroll(staff: TestClient, name: Str, role: Role) -> Reply {
  body = json.object().put("name", name).put("password", "{name} password").put("role", role.name)
  staff.post("/people", body.finish())
}

pub fn enroll(staff: TestClient, name: Str, role: Role) -> Person {
  id = try_to_enroll(staff, name, role).text_at("id")
  Person { id, client: signed_in(name) }
}

// Returns the new language's id.
pub fn add_swahili(teacher: TestClient) -> Text {
  teacher.post("/languages", swahili_json()).text_at("id")
}

// A game in which Ann, who is team 0, plays Bo. `language` and `game` are paths.
pub data Class { teacher: TestClient, pupils: List<Person>, language: Text, game: Text }

pub fn Class.new(teacher: TestClient, rounds: Int = 10) -> Class {
  Class.of(teacher, ["ann", "bo"].map(name => enroll(teacher, name, :pupil)), rounds)
}

// No form of this class's language is doubtful, so any move goes through.
pub fn Class.of(teacher: TestClient, pupils: [Person], rounds: Int = 10) -> Class {
  grammar = swahili_json().replace(`"is_doubtful": true`, `"is_doubtful": false`)
  language = teacher.post("/languages", grammar).text_at("id")
  game = teacher.post("/games", game_json(language, pupils, rounds)).text_at("id")
  Class { teacher, pupils, language: "/languages/{language}", game: "/games/{game}" }
}

// This class's game starts on "ninaona", and each hand has every other part. "eat" is doubtful.
pub fn Class.with_whole_hands(teacher: TestClient) -> Class {
  (language, pupils) =
    (add_swahili(teacher), ["ann", "bo"].map(name => enroll(teacher, name, :pupil)))
  game = start_with_whole_hands(teacher, language, pupils)
  Class { teacher, pupils, language: "/languages/{language}", game }
}

// Returns the new game's path.
pub fn start_with_whole_hands(teacher: TestClient, language: Str, pupils: [Person]) -> Text {
  setup = game_json(language, pupils, 10).replace(`you,see"`, `none,see","hand_size":12`)
  "/games/{teacher.post("/games", setup).text_at("id")}"
}

// The third pupil is Cy, who is in Red with Ann. Each hand has 5 parts.
pub fn Class.of_three(teacher: TestClient, verb: Str, rounds: Int = 10) -> Class {
  (language, pupils) =
    (add_swahili(teacher), ["ann", "bo", "cy"].map(name => enroll(teacher, name, :pupil)))
  teams = [
    TeamJson { name: "Red", pupils: [pupils[0].id, pupils[2].id] },
    TeamJson { name: "Blue", pupils: [pupils[1].id] },
  ]

  setup = json.object().put("name", "A game").put("language", language).put("verb", verb)
  game = teacher.post("/games", setup.put("teams", teams).put("rounds", rounds).finish())
  Class { teacher, pupils, language: "/languages/{language}", game: "/games/{game.text_at("id")}" }
}

// Starts a game that hasn't had a move yet over again, until Red's target needs these parts.
pub fn Class.restart_until_red_wants(edit self, parts: [Str]) {
  board = @board(0)
  setup = json.object()
    .put("name", board.name)
    .put("language", board.language)
    .put("verb", board.word.verb)
    .put("teams", board.teams.map(team => TeamJson { name: team.name, pupils: team.pupils }))
    .put("rounds", (board.turn?.of else panic("the game is over")) / board.teams.size)
    .finish()
  while not @wanted_parts(0).all(piece => parts.has(piece.part)) {
    _ = @teacher.delete(@game)
    @game = "/games/{@teacher.post("/games", setup).text_at("id")}"
  }
}

pub data TeamJson is json.Json { name: Text, pupils: List<Text> }

pub fn game_json(language: Str, pupils: [Person], rounds: Int) -> Text {
  teams = List.filled_by(2, i => TeamJson { name: ["Red", "Blue"][i], pupils: [pupils[i].id] })
  body = json.object().put("name", "{pupils[0].client.name}'s game").put("language", language)
  body.put("verb", "I,now,you,see").put("teams", teams).put("rounds", rounds).finish()
}

pub fn move_json(piece: Explained) -> Text { json.object().put("part", piece.part).finish() }

pub fn Class.board(self, team: Int) -> Board {
  json.try_decode<Board>(@pupils[team].client.get(@game).body) else panic("not a board")
}

pub fn Class.teachers_board(self) -> Board { json.decode<Board>(@teacher.get(@game).body) }

pub fn has_whole_day(board: Board, team: Str) -> Bool {
  board.status == :playing
    and board.turn is some(turn)
    and turn.team == team
    and turn.seconds_left >= (24h - 1s).seconds()
}

// The parts in a team's hand that its target still needs, found by their meanings as a pupil would.
pub fn Class.wanted_parts(self, team: Int) -> List<Explained> {
  board = @board(team)
  (some(hand), some(target)) =
    (board.teams[team].hand, board.teams[team].target) else panic("no deal")
  hand.filter(piece => {
    not board.word.pieces.has(piece)
      and target.meanings.any(
        wanted => wanted.slot == piece.slot and wanted.meaning == piece.meaning
      )
  })
}

pub fn Class.play(self, team: Int, part: Str, question: Text? = none) -> Reply {
  move = json.object().put("part", part).put("question", question)
  @pupils[team].client.post("{@game}/moves", move.finish())
}

pub fn Class.play_toward_target(self, team: Int) -> Reply {
  @pupils[team].client.post("{@game}/moves", move_json(@wanted_parts(team)[0]))
}

// The ids of the verb that these parts would make of the shared one.
pub fn Class.verb_with(self, parts: [Explained]) -> Text {
  pieces = @board(0).word.pieces
  pieces
    .map(piece => parts.first_where(new => new.slot == piece.slot)?.part else piece.part)
    .join(",")
}

pub fn Class.put_pupil(self, id: Str, team: Str) -> Reply {
  @teacher.put("{@game}/pupils/{id}", json.object().put("team", team).finish())
}

pub fn Class.take_out(self, id: Str) -> Reply { @teacher.delete("{@game}/pupils/{id}") }

pub fn Class.form(self, verb: Str) -> Form {
  json.decode<Form>(@teacher.get("{@language}/forms/{verb}").body)
}

pub fn Class.record(self, verb: Str, exception: Str) -> Reply {
  @teacher.put("{@language}/exceptions/{verb}", exception)
}

pub fn Class.withdraw(self, verb: Str) -> Reply { @teacher.delete("{@language}/exceptions/{verb}") }

pub fn Class.decide(self, family: Str, verdict: Str) -> Reply {
  @teacher.put("{@language}/families/{family}", verdict)
}

pub fn Class.withdraw_family(self, family: Str) -> Reply {
  @teacher.delete("{@language}/families/{family}")
}

pub fn Class.revise(self, change: fn(edit Grammar)) -> Reply {
  var grammar = json.decode<Grammar>(@teacher.get(@language).body)
  change(edit grammar)
  @teacher.put(@language, json.encode(grammar))
}

// Revises the grammar, so that this is its only doubtful part.
pub fn Class.doubt_only(self, id: Str) {
  reply = @revise(
    grammar => for edit slot in grammar.slots {
      for edit part in slot.parts { part.is_doubtful = part.id == id }
    }
  )

  expect reply.status() == 200
}

pub const rejection = `{"verdict":"rejected"}`

pub fn spelled_as(spelling: Str) -> Text {
  json.object().put("verdict", "spelled").put("spelling", spelling).finish()
}

pub fn shaped_as(part: Str, shape: Str) -> Text {
  json.object().put("verdict", "shaped").object("shapes", json.object().put(part, shape)).finish()
}
