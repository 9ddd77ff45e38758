// These tests break each rule in `State.rules` on purpose. The routes never do, so nothing else
// would notice if a rule were weakened or removed.
import ./language { Exception, Rejected, Spelled }
import ./roles { Role }
import ./samples { rejected_family, spelled, swahili, swahili_verb }
import ./team { Team }
import ./game { Setup, as_earlier_version_left }

fn game_between(state: State, pupils: [Str]) -> Game {
  game_of(state, pupils.map(pupil => Team(pupil, [pupil])))
}

fn game_of(state: State, teams: [Team], language_id: Str = "sw") -> Game {
  setup = Setup { name: "", verb: swahili_verb("I,now,you,see"), teams, rounds: 5, hand_size: 12 }
  var rng = random.new(1)
  Game.start(setup, state.language(language_id), Moment.epoch(), edit rng)
}

fn held_game(state: State) -> Game {
  var game = game_between(state, ["bo", "cy"]), rng = random.new(1)
  game.play(state.language("sw"), "bo", "eat", none, edit rng)
  game
}

// Returns whether the rules let Ann, in that role, make this edit.
fn is_allowed(role: Role, make_edit: fn(edit State)) -> Bool {
  var before = State {}
  before.grammars.insert("sw", swahili())
  before.games.insert("hers", game_between(before, ["ann", "bo"]))
  before.games.insert("theirs", game_between(before, ["bo", "cy"]))
  before.games.insert("held", held_game(before))
  var after = copy before, tx = saved_state.fake_tx("ann", Moment.epoch() + 1h, role.rank)
  make_edit(edit after)
  saved_state.run_rules(before, after, edit tx)
  tx.broken_rule is none
}

test "only teachers change a grammar" {
  role = each(Role.all)
  expect is_allowed(role, state => state.grammars.remove("sw")) == (role != :pupil)
}

test "only teachers record an exception" {
  role = each(Role.all)
  allowed = is_allowed(role, state => state.exceptions.put(("sw", "a"), :rejected(Rejected {})))
  expect allowed == (role != :pupil)
}

test "only teachers decide a family" {
  (role, decision) = (each(Role.all), rejected_family(swahili(), "I,me,past,see"))
  expect is_allowed(role, state => state.families.put(("other", "a"), decision)) == (role != :pupil)
}

test "a language has at most 500 families" {
  (decision, total) = (rejected_family(swahili(), "me"), each(500, 501))
  allowed = is_allowed(:teacher, state => {
    state.families.put(("another", "me"), decision)
    for i in 0..total { state.families.put(("other", "{i}"), decision) }
  })

  expect allowed == (total == 500)
}

test "there are at most 200 languages" {
  (grammar, total) = (swahili(), each(200, 201))
  allowed =
    is_allowed(:teacher, state => for i in 1..total { state.grammars.insert("{i}", grammar) })
  expect allowed == (total == 200)
}

fn let_an_hour_pass(edit state: State, id: Str) {
  expect state.games.update(id, game => game.catch_up(Moment.epoch() + 1h))
}

fn add_games(edit state: State, count: Int) {
  game = state.games.get("hers") else panic("no game")
  for i in 0..count { state.games.insert("{i}", game) }
}

test "a pupil only plays in their own games" {
  expect is_allowed(:pupil, state => let_an_hour_pass(edit state, "hers"))
  expect not is_allowed(:pupil, state => let_an_hour_pass(edit state, "theirs"))
  expect not is_allowed(:pupil, state => state.games.remove("hers"))
  expect not is_allowed(:pupil, state => add_games(edit state, 1))
}

test "a pupil is in one team at most, and a team has 1 to 100" {
  hundred = List.filled_by(100, i => "{i}")
  (red, is_valid): (List<Text>, Bool) = each(
    (["ann"], true),
    (hundred, true),
    ([], false),
    (hundred + ["ann"], false),
    (["ann", "ann"], false),
    (["ann", "bo"], false),
  )

  allowed = is_allowed(:teacher, state => {
    state.games.insert("new", game_of(state, [Team("Red", red), Team("Blue", ["bo"])]))
  })

  expect allowed == is_valid
}

// Returns whether the rules let Ann put Cy in her own team, along with this other edit.
fn may_add_pupil(role: Role, make_edit: fn(edit Game)) -> Bool {
  is_allowed(role, state => {
    var game = state.games.get("hers") else panic("no game"), rng = random.new(1)
    game.catch_up(Moment.epoch() + 1h)
    game.put_pupil(state.language("sw"), "cy", true, "ann", edit rng)
    make_edit(edit game)
    state.games.put("hers", game)
  })
}

test "only teachers change a team, and that neither gives nor costs points or time" {
  expect may_add_pupil(:teacher, _ => {})
  expect not may_add_pupil(:pupil, _ => {})
  expect not may_add_pupil(:teacher, game => game.pass("cy"))
  expect not may_add_pupil(:teacher, game => game.catch_up(Moment.epoch() + 2h))

  // This game has the same clock, but Ann's team has scored.
  expect not is_allowed(:teacher, state => {
    game = state.games.get("hers") else panic("no game")
    var team = copy game.teams[0]
    expect team.collect(goal_in(game)) == 2
    team.add_pupil("cy")
    state.games.put("hers", game_of(state, [team, game.teams[1]]))
    let_an_hour_pass(edit state, "hers")
  })
}

test "a language has at most 200 games" {
  expect is_allowed(:teacher, state => add_games(edit state, 197))
  expect not is_allowed(:teacher, state => add_games(edit state, 198))
}

test "a decision can't be saved without excusing the wait" {
  is_caught_up = each(true, false)
  allowed = is_allowed(:teacher, state => {
    var game = state.games.get("held") else panic("no game"), rng = random.new(1)
    state.exceptions.put(("sw", swahili_verb("I,now,you,eat").key()), :rejected(Rejected {}))
    if is_caught_up { game.catch_up(Moment.epoch() + 1h) }
    game.follow_language(state.language("sw"), edit rng)
    state.games.put("held", game)
  })

  expect allowed == is_caught_up
}

test "a move can't be opened without ending the wait for one, and excusing it" {
  (is_followed, is_caught_up) = (each(true, false), each(true, false))
  var before = State {}, rng = random.new(1)
  before.grammars.insert("sw", swahili())
  before.families.put(("sw", "all"), rejected_family(swahili(), "now,past,future"))
  before.exceptions.put(("sw", swahili_verb("I,now,you,see").key()), :spelled(Spelled {
    spelling: spelled("sawa"),
  }))

  var game = game_between(before, ["ann", "bo"])
  before.games.insert("hers", game)
  var after = copy before, tx = saved_state.fake_tx("tess", Moment.epoch() + 1h, Role.teacher.rank)
  after.families.remove(("sw", "all"))
  if is_caught_up { game.catch_up(Moment.epoch() + 1h) }
  if is_followed { game.follow_language(after.language("sw"), edit rng) }
  after.games.put("hers", game)
  saved_state.run_rules(before, after, edit tx)
  expect (tx.broken_rule is none) == (is_followed and is_caught_up)
}

// The verb that would meet Ann's target.
fn goal_in(game: Game) -> Verb {
  target = game.teams[0].secrets_for(Viewer("ann", 0))?.target else panic("no target")
  game.verb.changed(target.pieces[0]).changed(target.pieces[1])
}

test "a rejection can't be saved without replacing the target that it cuts off" {
  updates_games = each(true, false)
  allowed = is_allowed(:teacher, state => {
    game = state.games.get("hers") else panic("no game")
    state.exceptions.put(("sw", goal_in(game).key()), :rejected(Rejected {}))
    if updates_games { state.update_games("sw", Moment.epoch() + 1h) }
  })

  expect allowed == updates_games
}

test "an exception can't be saved without settling the move that waits on it" {
  updates_games = each(true, false)
  decision: Exception =
    each(:rejected(Rejected {}), :spelled(Spelled { spelling: spelled("sawa") }))
  allowed = is_allowed(:teacher, state => {
    state.exceptions.put(("sw", swahili_verb("I,now,you,eat").key()), decision)
    if updates_games { state.update_games("sw", Moment.epoch() + 1h) }
  })

  expect allowed == updates_games
}

test "a family can't be rejected without replacing a target, or sending back a move, that needs it" {
  (is_held, updates_games) = (each(true, false), each(true, false))
  allowed = is_allowed(:teacher, state => {
    game = state.games.get("hers") else panic("no game")
    ids: Text = if is_held { "I,now,you,eat" } else { goal_in(game).key() }
    state.families.put(("sw", ids), rejected_family(swahili(), ids))
    if updates_games { state.update_games("sw", Moment.epoch() + 1h) }
  })

  expect allowed == updates_games
}

test "a revision can't be saved without playing the move whose doubt it clears" {
  updates_games = each(true, false)
  allowed = is_allowed(:teacher, state => {
    expect state.grammars.update("sw", grammar => grammar.slots[3].parts[3].is_doubtful = false)
    if updates_games { state.update_games("sw", Moment.epoch() + 1h) }
  })

  expect allowed == updates_games
}

test "a game can't be saved if it ignores an older exception of its own language" {
  var before = State {}
  before.grammars.insert("sw", swahili())
  (is_held, language) = (each(true, false), each("sw", "other"))
  game = if is_held { held_game(before) } else { game_between(before, ["ann", "bo"]) }
  verb = if is_held { swahili_verb("I,now,you,eat") } else { goal_in(game) }
  before.exceptions.put((language, verb.key()), :rejected(Rejected {}))

  var after = copy before, tx = saved_state.fake_tx("tess", Moment.epoch(), Role.teacher.rank)
  after.games.insert("hers", game)
  saved_state.run_rules(before, after, edit tx)
  expect (tx.broken_rule is none) == (language == "other")
}

// A school whose game "old" has no move open, and runs on with no targets as an earlier version
// left it. Its game "dealt" is an ordinary one, in another language.
fn older_school() -> State {
  var school = State {}
  for id in ["sw", "other"] { school.grammars.insert(id, swahili()) }
  teams = ["ann", "bo"].map(pupil => Team(pupil, [pupil]))
  school.games.insert("old", as_earlier_version_left(game_of(school, teams)))
  school.games.insert("dealt", game_of(school, teams, "other"))
  school.families.put(("sw", "all"), rejected_family(swahili(), "now,past,future"))
  school
}

fn is_allowed_for_nobody(before: State, after: State, now: Moment) -> Bool {
  var tx = saved_state.fake_tx("", now, 0)
  saved_state.run_rules(before, after, edit tx)
  tx.broken_rule is none
}

test "an earlier version's game with no move open waits on the turn that it has reached, if any" {
  (before, days) = (older_school(), each(0, 3, 10))  // The game has 10 turns.
  var after = copy before
  after.repair_game("old", Moment.epoch() + 24h * days)
  expect is_allowed_for_nobody(before, after, Moment.epoch() + 24h * days)
  game = after.games.get("old") else panic("no game")
  expect game.clock.turn == days and game.is_stuck == (days < 10)
}

test "no game is saved running with no target, and the server's start changes no other" {
  var after = older_school()
  expect after.games.update(each("old", "dealt"), game => game.set_paused(true))
  expect not is_allowed_for_nobody(older_school(), after, Moment.epoch())
}

test "a change for nobody can't add or remove a game, or change a language" {
  var after = older_school()
  after.repair_game("old", Moment.epoch())
  expect is_allowed_for_nobody(older_school(), after, Moment.epoch())
  match each("add", "remove", "change a language") {
    "add" => after.games.insert("new", after.games.get("dealt") else panic("no game"))
    "remove" => after.games.remove("old")
    else => after.grammars.insert("new", swahili())
  }

  expect not is_allowed_for_nobody(older_school(), after, Moment.epoch())
}

test "the permission to repair a game isn't given to a pupil who's a stranger to it" {
  var after = older_school(), tx = saved_state.fake_tx("cy", Moment.epoch(), Role.pupil.rank)
  after.repair_game("old", Moment.epoch())
  saved_state.run_rules(older_school(), after, edit tx)
  expect tx.broken_rule is not none
}
