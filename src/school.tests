// Helpers for the tests that run the real server on a simulated network, disk and clock.
import json
import server/scenarios { Reply, TestClient, anonymous, as_user }
import ./board { Board, TargetView }
import ./grammar { Grammar }
import ./language { Explained, Form }
import ./main
import ./roles { Role }
import ./samples { swahili_json }

pub fn with_server(scene: fn()) {
  scenarios.run(main.main, settings: ["ADMIN_NAME=head", "ADMIN_PASSWORD=head password"], scene)
}

pub data Person { id: Text, client: TestClient }

pub fn log_in(name: Str) -> Person {
  reply = anonymous().post("/login", "name={name}&password={name}+password", :form)
  Person { id: reply.text_at("id"), client: as_user(name).with_login(reply) }
}

pub fn signed_in(name: Str) -> TestClient { log_in(name).client }

pub fn try_to_enroll(staff: TestClient, name: Str, role: Role) -> Reply {
  body = json.object().put("name", name).put("password", "{name} password").put("role", role.name)
  staff.post("/people", body.finish())
}

pub fn enroll(staff: TestClient, name: Str, role: Role) -> Person {
  id = try_to_enroll(staff, name, role).text_at("id")
  Person { id, client: signed_in(name) }
}

pub fn enroll_pupils(staff: TestClient, names: [Str]) -> List<Person> {
  names.map(name => enroll(staff, name, :pupil))
}

// Returns the new language's id.
pub fn add_swahili(teacher: TestClient) -> Text {
  teacher.post("/languages", swahili_json()).text_at("id")
}

// Reads a list one item to a page, and returns this field of each.
pub fn read_one_by_one(client: TestClient, path: Str, field: Str) -> List<Text> {
  var values = List<Text>(), cursor = ""
  loop {
    page = client.get("{path}?limit=1&from={cursor}")
    expect page.int_at("items.size") == 1
    values.push(page.text_at("items.0.{field}"))
    if not page.contains(`"next"`) { return values }
    cursor = page.text_at("next")
  }
}

pub fn expect_refusal(reply: Reply, status: Int, code: Str) {
  expect reply.status() == status and reply.text_at("error") == code
}

pub data TeamJson { name: Text, pupils: List<Text> }

// What a teacher sends to start a game. Without a `hand_size`, the server deals hands of 5.
pub data GameJson is json.Json {
  name: Text = "A game",
  language: Text,
  verb: Text = "I,now,you,see",
  teams: List<TeamJson>,
  rounds: Int = 10,
  hand_size: Int? = none,
}

// Red has the first pupil and any third one, and moves first. Blue has the second.
pub fn GameJson.new(language: Str, pupils: [Person]) -> GameJson {
  ids = pupils.map(pupil => pupil.id)
  teams = [
    TeamJson { name: "Red", pupils: ids[..1] + ids[2..] },
    TeamJson { name: "Blue", pupils: [ids[1]] },
  ]

  GameJson { name: "{pupils[0].client.name}'s game", language, teams }
}

// The game starts on "ninaona", and each hand has every other part.
pub fn GameJson.with_whole_hands(self) -> GameJson {
  GameJson { ..self, verb: "I,now,none,see", hand_size: 12 }
}

pub fn try_to_start(teacher: TestClient, setup: GameJson) -> Reply {
  teacher.post("/games", json.encode(setup))
}

// A teacher, some pupils and their game. Red is team 0 and Blue is team 1, and a team's first pupil
// has the same position in `pupils`.
pub data Class {
  teacher: TestClient,
  pupils: List<Person>,
  setup: GameJson,
  language: Text,  // a path
  game: Text,      // a path
}

// Every class's game is started here, so its `language` is always that game's.
pub fn Class.start(teacher: TestClient, pupils: [Person], setup: GameJson) -> Class {
  game = try_to_start(teacher, setup).text_at("id")
  Class { teacher, pupils, setup, language: "/languages/{setup.language}", game: "/games/{game}" }
}

// Ann plays Bo.
pub fn Class.new(teacher: TestClient, rounds: Int = 10) -> Class {
  Class.of(teacher, enroll_pupils(teacher, ["ann", "bo"]), rounds)
}

// No form of this class's language is doubtful, so any move goes through.
pub fn Class.of(teacher: TestClient, pupils: [Person], rounds: Int = 10) -> Class {
  grammar = swahili_json().replace(`"is_doubtful": true`, `"is_doubtful": false`)
  language = teacher.post("/languages", grammar).text_at("id")
  Class.start(teacher, pupils, GameJson { ..GameJson(language, pupils), rounds })
}

// Ann plays Bo, and "eat" is doubtful.
pub fn Class.with_whole_hands(teacher: TestClient) -> Class {
  (language, pupils) = (add_swahili(teacher), enroll_pupils(teacher, ["ann", "bo"]))
  Class.start(teacher, pupils, GameJson(language, pupils).with_whole_hands())
}

// The third pupil is Cy, who is in Red with Ann. Each hand has 5 parts, unless a size is given.
pub fn Class.of_three(
  teacher: TestClient,
  verb: Str = "I,now,none,see",
  rounds: Int = 10,
  hand_size: Int? = none,
) -> Class {
  (language, pupils) = (add_swahili(teacher), enroll_pupils(teacher, ["ann", "bo", "cy"]))
  Class.start(teacher, pupils, GameJson { ..GameJson(language, pupils), verb, rounds, hand_size })
}

// Starts a game that's set up as this one was, in the same language.
pub fn Class.another_game(self) -> Class { Class.start(@teacher, @pupils, @setup) }

// Starts the game over again, until Red's target needs these parts.
pub fn Class.restart_until_red_wants(edit self, parts: [Str]) {
  while not @wanted_parts(0).all(piece => parts.has(piece.part)) {
    _ = @teacher.delete(@game)
    @game = @another_game().game
  }
}

// Returns the same person, on a device that sends this `idempotency-key` with each request.
pub fn Person.with_key(self, key: Str) -> Person {
  Person { ..self, client: @client.with_header("idempotency-key", key) }
}

pub fn Person.board(self, class: Class) -> Board {
  json.try_decode<Board>(@client.get(class.game).body) else panic("not a board")
}

pub fn Person.play(self, class: Class, part: Str, question: Text? = none) -> Reply {
  move = json.object().put("part", part).put("question", question)
  @client.post("{class.game}/moves", move.finish())
}

pub fn Person.pass(self, class: Class) -> Reply { @client.post("{class.game}/pass", "") }

// Passes if there's no part.
pub fn Person.play_or_pass(self, class: Class, part: Text?, question: Text? = none) -> Reply {
  if part is some(id) { @play(class, id, question) } else { @pass(class) }
}

// These three are short for having the team's first pupil do it.
pub fn Class.board(self, team: Int) -> Board { @pupils[team].board(self) }

pub fn Class.play(self, team: Int, part: Str, question: Text? = none) -> Reply {
  @pupils[team].play(self, part, question)
}

pub fn Class.pass(self, team: Int) -> Reply { @pupils[team].pass(self) }

pub fn Class.teachers_board(self) -> Board { json.decode<Board>(@teacher.get(@game).body) }

pub fn Class.deals(self) -> List<(List<Explained>?, TargetView?)> {
  @teachers_board().teams.map(team => (team.hand, team.target))
}

pub fn has_whole_day(board: Board, team: Str) -> Bool {
  board.status == :playing
    and board.turn is some(turn)
    and turn.team == team
    and turn.seconds_left >= (24h - 1s).seconds()
}

// The parts in a team's hand that its target still needs, found by their meanings as a pupil would.
pub fn Class.wanted_parts(self, team: Int) -> List<Explained> {
  board = @board(team)
  (some(hand), some(target)) =
    (board.teams[team].hand, board.teams[team].target) else panic("no deal")
  hand.filter(piece => {
    not board.word.pieces.has(piece)
      and target.meanings.any(
        wanted => wanted.slot == piece.slot and wanted.meaning == piece.meaning
      )
  })
}

pub fn Class.play_toward_target(self, team: Int, question: Text? = none) -> Reply {
  @play(team, @wanted_parts(team)[0].part, question)
}

// The ids of the verb that these parts would make of the shared one.
pub fn Class.verb_with(self, parts: [Explained]) -> Text {
  pieces = @board(0).word.pieces
  pieces
    .map(piece => parts.first_where(new => new.slot == piece.slot)?.part else piece.part)
    .join(",")
}

pub fn Class.put_pupil(self, id: Str, team: Str) -> Reply {
  @teacher.put("{@game}/pupils/{id}", json.object().put("team", team).finish())
}

pub fn Class.take_out(self, id: Str) -> Reply { @teacher.delete("{@game}/pupils/{id}") }

pub fn Class.form(self, verb: Str) -> Form {
  json.decode<Form>(@teacher.get("{@language}/forms/{verb}").body)
}

pub fn Class.record(self, verb: Str, exception: Str) -> Reply {
  @teacher.put("{@language}/exceptions/{verb}", exception)
}

pub fn Class.withdraw(self, verb: Str) -> Reply { @teacher.delete("{@language}/exceptions/{verb}") }

pub fn Class.decide(self, family: Str, verdict: Str) -> Reply {
  @teacher.put("{@language}/families/{family}", verdict)
}

pub fn Class.withdraw_family(self, family: Str) -> Reply {
  @teacher.delete("{@language}/families/{family}")
}

pub fn Class.revise(self, change: fn(edit Grammar)) -> Reply {
  var grammar = json.decode<Grammar>(@teacher.get(@language).body)
  change(edit grammar)
  @teacher.put(@language, json.encode(grammar))
}

// Revises the grammar, so that this is its only doubtful part.
pub fn Class.doubt_only(self, id: Str) {
  reply = @revise(
    grammar => for edit slot in grammar.slots {
      for edit part in slot.parts { part.is_doubtful = part.id == id }
    }
  )

  expect reply.status() == 200
}

pub const rejection = `{"verdict":"rejected"}`

pub fn spelled_as(spelling: Str) -> Text {
  json.object().put("verdict", "spelled").put("spelling", spelling).finish()
}

pub fn shaped_as(part: Str, shape: Str) -> Text {
  json.object().put("verdict", "shaped").object("shapes", json.object().put(part, shape)).finish()
}
