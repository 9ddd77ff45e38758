// Plays random games beside a plain model of the rules in README.md. The model reads each deal from
// the real game, since those are random, and works out everything else itself.
import random
import ./board { Board }
import ./dealing { Deal }
import ./game { Game, Refusal, Setup }
import ./family { Decision, Family, Shaped }
import ./language { Exception, Language, Rejected, Spelled }
import ./roles { Viewer }
import ./samples { TestLanguage, rejected_family, spelled, swahili, swahili_verb }
import ./team { Team }
import ./verb { Piece, Verb }

const team_count = 3
const rounds = 8
const questions: List<Text> = ["?", " ? ", "\u{3000}\u{ff1f}"]
const blanks: List<Text> = ["", "  ", "\t\r\n", "\u{85}\u{a0}\u{2003}\u{2028}\u{3000}"]

data Seat { pupil: Text, team: Int }

type Model {
  pieces: List<Piece>,  // every part of the language
  word: List<Piece>,
  turn: Int = 0,
  hours_left: Int = 24,
  scores: List<Int> = [0, 0, 0],
  // oldest first
  seats: List<Seat> = List.filled_by(team_count, i => Seat { pupil: "{i}", team: i }),
  waiting: List<Piece>? = none,
  has_asked: Bool = false,
  is_paused: Bool = false,
  played: Map<Int, Piece> = Map(),          // by turn, until that team is dealt again or sent back
  is_word: Map<List<Piece>, Bool> = Map(),  // what teachers have recorded
  rejected_families: List<List<Piece>> = [],
  is_eat_doubtful: Bool = true,
  is_eat_shaped: Bool = false,  // after "I"
}

fn swapped(word: [Piece], piece: Piece) -> List<Piece> {
  var next = copy word
  for edit place in next {
    if place.slot == piece.slot { place.part = piece.part }
  }

  next
}

fn Model.is_rejected(self, word: [Piece]) -> Bool {
  if @is_word.get(word) is some(is_word) { return not is_word }
  @rejected_families.any(named => {
    word.all(piece => named.has(piece) or not named.any(other => other.slot == piece.slot))
  })
}

fn Model.must_wait(self, word: [Piece], asks: Bool) -> Bool {
  ids = word.map(piece => piece.part)
  is_doubtful = @is_eat_doubtful and ids.has("eat") and not (@is_eat_shaped and ids.has("I"))
  not @is_word.has(word) and (asks or is_doubtful)
}

fn Model.is_over(self) -> Bool { @turn == team_count * rounds }

fn Model.is_stuck(self) -> Bool {
  not @is_over() and @pieces.all(piece => @word.has(piece) or @is_rejected(swapped(@word, piece)))
}

fn Model.awaits_teacher(self) -> Bool { @waiting is not none or @is_stuck() }

fn Model.is_open(self) -> Bool { not (@is_over() or @is_paused or @awaits_teacher()) }

fn Model.has_turn_left(self, team: Int) -> Bool { @turn <= team_count * (rounds - 1) + team }

fn Model.may_act(self, team: Int) -> Bool { @is_open() and @turn % team_count == team }

fn Model.pupils_in(self, team: Int) -> List<Text> {
  @seats.filter(seat => seat.team == team).map(seat => seat.pupil)
}

fn Model.team_of(self, pupil: Str) -> Int? { @seats.first_where(seat => seat.pupil == pupil)?.team }

// Seats the pupil in that team, or in none. There are too few pupils here to fill a team.
fn Model.reseat(edit self, pupil: Str, is_pupil: Bool, team: Int?) -> Refusal? {
  if @is_over() { return :game_over }
  if @awaits_teacher() { return :awaiting_teacher }
  var seats = @seats.filter(seat => seat.pupil != pupil)
  if team is some(new) {
    if not is_pupil { return :not_a_pupil }
    if new >= team_count { return :no_such_team }
    if @pupils_in(new).has(pupil) { return none }
    seats.push(Seat { pupil, team: new })
  } else if seats == @seats {
    return :not_in_game
  }

  if Set.of(seats.map(seat => seat.team)).size < team_count { return :last_pupil }
  @seats = seats
  none
}

fn Model.end_turn(edit self) {
  @turn += 1
  @hours_left = 24
}

fn Model.wait_an_hour(edit self) {
  if not @is_open() { return }
  @hours_left -= 1
  if @hours_left == 0 { @end_turn() }
}

fn Model.move_to(edit self, word: [Piece], deals: [Deal]) {
  @played[@turn] = word.first_where(piece => not @word.has(piece)) else panic("nothing changed")
  @word = word
  for team, deal in deals {
    if deal.target is some(target) and target.pieces.all(piece => word.has(piece)) {
      @scores[team] += target.points
    }
  }

  @end_turn()
}

fn Model.play(edit self, team: Int, piece: Piece, asks: Bool, deals: [Deal]) {
  if not @may_act(team) or not deals[team].hand.has(piece) or @word.has(piece) { return }
  next = swapped(@word, piece)
  scores = deals[team].target is some(target) and target.pieces.all(wanted => next.has(wanted))
  if @played.get(@turn - team_count) == piece and not scores { return }
  if @is_rejected(next) { return }
  if not @must_wait(next, asks) { return @move_to(next, deals) }
  @waiting = next
  @has_asked = asks
}

fn Model.look_again(edit self, deals: [Deal]) {
  word = copy @waiting else return
  if not @is_rejected(word) and @must_wait(word, @has_asked) { return }
  @waiting = none
  if not @is_rejected(word) { return @move_to(word, deals) }
  @hours_left = 24
  _ = @played.swap_remove(@turn - team_count)
}

fn Model.reaches(self, word: [Piece], hand: [Piece], goal: [Piece], moves: Int) -> Bool {
  if goal.all(piece => word.has(piece)) { return true }
  moves > 0 and hand.any(piece => {
    next = swapped(word, piece)
    not @is_rejected(next) and @reaches(next, hand, goal, moves - 1)
  })
}

// A team is dealt again once its target is met, or that target's own parts can't reach it.
fn Model.note_new_deals(edit self, deals: [Deal]) {
  if @awaits_teacher() { return }
  for team, deal in deals {
    is_kept = deal.target is some(target)
      and @reaches(@word, target.pieces, target.pieces, 2)
      and not @reaches(@word, [], target.pieces, 0)
    if not is_kept { @played.retain((turn, _) => turn % team_count != team) }
  }
}

fn deals_in(game: Game) -> List<Deal> {
  game.teams.filter_map(team => team.secrets_for(Viewer { id: "", is_teacher: true }))
}

fn Model.expect_to_match(self, game: Game) {
  expect game.verb.pieces == @word and game.teams.map(team => team.score) == @scores
  expect game.clock.turn == @turn and (@is_over() or game.clock.time_left == 1h * @hours_left)
  for at, team in game.teams { expect team.pupils == @pupils_in(at) }
  expect game.held.map(held => swapped(@word, held.piece)) == @waiting
  expect (board.status_of(game) == :awaiting_teacher) == @awaits_teacher()
  if @awaits_teacher() { return }

  for team, deal in deals_in(game) {
    if deal.target is some(target) {
      expect @reaches(@word, deal.hand, target.pieces, 2)
      expect not @reaches(@word, deal.hand, target.pieces, 0)
    } else {
      expect not @has_turn_left(team)
    }
  }
}

// `deals` are those from before the latest step, which `has_moved` or not.
fn Model.expect_nothing_lost(self, game: Game, deals: [Deal], has_moved: Bool) {
  for team, deal in deals_in(game) {
    was = deals[team]
    if @is_stuck() and not has_moved { expect deal == was }
    target = was.target else continue
    if target.pieces.all(piece => @word.has(piece)) { continue }
    if @is_stuck() {
      expect deal.target == target and target.pieces.all(it => deal.hand.has(it))
    }

    if @has_turn_left(team) { expect deal.target?.points == target.points }
  }
}

// A revision may drop any part that isn't in use, and the board and history panic without theirs.
fn expect_shown_parts_in_use(game: Game, language: Language) {
  shown = Board("", game, language, Viewer { id: "", is_teacher: true })
  history = board.history(game, language, 0, 100).items.map(move => move.word)

  // A move that was sent back is shown again if its form is rejected again.
  sent_back = game.sent_back.map(move => language.form(game.verb.changed(move.piece)))
  forms = [language.form(game.first_verb), shown.word]
    + history
    + [shown.awaiting, shown.sent_back, sent_back].filter_map(form => form)
  pieces = forms.flat_map(form => form.pieces) + shown.teams.flat_map(team => team.hand else [])
  for part in language.grammar.slots.flat_map(slot => slot.parts) {
    expect game.uses_any(Set.of([Text(part.id)])) == pieces.any(piece => piece.part == part.id)
  }
}

// What one step may do. `weight` says how often it's drawn, relative to the others.
table Action                 | weight: Size | changes_language: Bool {
  play                       | 9            | false
  pass                       | 1            | false
  pause_or_resume            | 1            | false
  let_time_pass              | 3            | false
  withdraw_exception         | 1            | true
  reject_family              | 2            | true
  withdraw_rejected_families | 1            | true
  shape_or_unshape_eat       | 1            | true
  revise_doubt_of_eat        | 1            | true
  record_exception           | 5            | true
}

const weighted_actions = Action.all.flat_map(action => List.filled(action.weight, action))

// Who would move in a step and with what, and the form that a teacher would rule on.
data Choice { team: Int, pupil: Text, piece: Piece, form: List<Piece> }

// A real game and the model of it. Each action is done to both. A refusal shows as a game that
// hasn't changed, which is then compared with the model.
type Trial {
  game: Game,
  model: Model,
  source: TestLanguage,
  rng: random.Rng,
  now: Moment = Moment.epoch(),
}

fn Trial.new(seed: Int) -> Trial {
  (source, verb) = (TestLanguage {}, swahili_verb("I,now,you,see"))
  teams = List.filled_by(team_count, i => Team("{i}", ["{i}"]))
  setup = Setup { name: "", verb, teams, rounds, hand_size: 3 }
  var rng = random.new(seed)
  game = Game.start(setup, source.language(), Moment.epoch(), edit rng)
  pieces = source.grammar.slots.flat_map(slot => slot.parts.map(part => Piece {
    slot: slot.name,
    part: part.id,
  }))

  Trial { game, model: Model { pieces, word: verb.pieces }, source, rng }
}

test "a game agrees with the model" (seed: u32) {
  var trial = Trial(seed)
  for step in 0..150 {
    if trial.rng.chance(0.3) { trial.change_a_team() }
    trial.take_a_step()
    if step % 10 == 0 {
      expect_shown_parts_in_use(trial.game, trial.source.language())
    }
  }
}

fn Trial.take_a_step(edit self) {
  (deals, word, was_stuck) = (deals_in(@game), copy @model.word, @model.is_stuck())
  choice = @choose(deals)
  action = weighted_actions[@rng.below(weighted_actions.size)]
  match action {
    :play => @play(choice, deals)
    :pass => @pass(choice)
    :pause_or_resume => @pause_or_resume()
    :let_time_pass => @let_time_pass()
    :withdraw_exception => @withdraw_exception(choice.form)
    :reject_family => @reject_family(choice)
    :withdraw_rejected_families => @withdraw_rejected_families()
    :shape_or_unshape_eat => @shape_or_unshape_eat()
    :revise_doubt_of_eat => @revise_doubt_of_eat()
    :record_exception => @record_exception(choice.form)
  }

  if action.changes_language {
    if was_stuck and not @model.is_stuck() { @model.hours_left = 24 }
    @model.look_again(deals)
    @game.follow_language(@source.language(), edit @rng)
  }

  @model.note_new_deals(deals)
  @model.expect_to_match(@game)
  @model.expect_nothing_lost(@game, deals, has_moved: @model.word != word)
}

// It's mostly the team to move, with a piece from its own hand.
fn Trial.choose(edit self, deals: [Deal]) -> Choice {
  team = if @rng.chance(0.9) { @model.turn % team_count } else { @rng.below(team_count) }
  pupil = @rng.choice(@model.pupils_in(team)) else panic("a team has no pupil")
  owner = if @rng.chance(0.9) { team } else { @rng.below(team_count) }
  piece = @rng.choice(deals[owner].hand) else copy @model.word[0]

  // A teacher rules on the held form, or on one that the team might make.
  var form = swapped(@model.word, piece)
  if @rng.chance(0.5) and @rng.choice(deals[owner].hand) is some(other) {
    form = swapped(form, other)
  }

  if @rng.chance(0.7) and @model.waiting is some(waiting) { form = waiting }
  Choice { team, pupil, piece, form }
}

fn Trial.play(edit self, choice: Choice, deals: [Deal]) {
  asks = @rng.chance(0.2)
  question = if asks {
    @rng.choice(questions)
  } else if @rng.chance(0.5) {
    @rng.choice(blanks)
  } else {
    none
  }

  @model.play(choice.team, choice.piece, asks, deals)
  @game.play(@source.language(), choice.pupil, choice.piece.part, question, edit @rng) catch _ {}
}

fn Trial.pass(edit self, choice: Choice) {
  if @model.may_act(choice.team) { @model.end_turn() }
  @game.pass(choice.pupil) catch _ {}
}

fn Trial.pause_or_resume(edit self) {
  @model.is_paused = @rng.chance(0.3)
  @game.set_paused(@model.is_paused) catch _ {}
}

fn Trial.let_time_pass(edit self) {
  hours = @rng.below(30)
  for _ in 0..hours { @model.wait_an_hour() }
  @now += 1h * hours
  @game.catch_up(@now)
}

fn Trial.record_exception(edit self, form: [Piece]) {
  is_word = @rng.chance(0.5)
  @model.is_word[form] = is_word
  @source.record(Verb { pieces: form }, decision(is_word))
}

fn Trial.withdraw_exception(edit self, form: [Piece]) {
  _ = @model.is_word.swap_remove(form)
  @source.withdraw(Verb { pieces: form })
}

// This family is only ever shaped, and every other is only ever rejected.
const shaped_family = "I,eat"

fn Trial.reject_family(edit self, choice: Choice) {
  var named = choice.form.filter(_ => @rng.chance(0.6))
  named.push_unique(choice.piece)

  // A whole slot holds every verb, so only those with an exception are then open.
  if @rng.chance(0.15) {
    named = @model.pieces.filter(each => each.slot == choice.piece.slot)
  }

  rejection = rejected_family(@source.grammar, named.map(one => one.part).join(","))
  if rejection.family.name() == shaped_family { return }
  @model.rejected_families.push(named)
  @source.decide(rejection)
}

fn Trial.withdraw_rejected_families(edit self) {
  @model.rejected_families.clear()
  for (_, name) in @source.families.all().keys() {
    if name != shaped_family { @source.withdraw_family(name) }
  }
}

fn Trial.shape_or_unshape_eat(edit self) {
  @model.is_eat_shaped = not @model.is_eat_shaped
  if @model.is_eat_shaped {
    @source.decide(shaped_eat())
  } else {
    @source.withdraw_family(shaped_family)
  }
}

fn Trial.revise_doubt_of_eat(edit self) {
  @model.is_eat_doubtful = @rng.chance(0.6)
  @source.grammar.slots[3].parts[3].is_doubtful = @model.is_eat_doubtful
}

fn Trial.change_a_team(edit self) {
  (pupil, is_pupil, deals) = ("{@rng.below(6)}", @rng.chance(0.9), deals_in(@game))
  team = if @rng.chance(0.7) { some(@rng.below(team_count + 1)) } else { none }
  old_team = @model.team_of(pupil)
  expected = @model.reseat(pupil, is_pupil, team)
  var refusal: Refusal? = none
  {
    if team is some(new) {
      @game.put_pupil(@source.language(), pupil, is_pupil, "{new}", edit @rng)
    } else {
      @game.take_out_pupil(@source.language(), pupil, edit @rng)
    }
  } catch reason {
    refusal = reason
  }

  expect refusal == expected
  for at, deal in deals_in(@game) {
    if at != old_team or @model.team_of(pupil) == at {
      expect deal == deals[at]
      continue
    }

    // The team that the pupil has left is dealt again.
    @model.played.retain((turn, _) => turn % team_count != at)
    if not @model.has_turn_left(at) {
      expect deal == Deal {}
      continue
    }

    (some(lost), some(new)) = (deals[at].target, deal.target) else panic("a team has no target")
    distance = lost.pieces.count(piece => not @model.word.has(piece))
    expect new.points == lost.points
      and @model.reaches(@model.word, deal.hand, new.pieces, distance)
  }
}

fn decision(is_word: Bool) -> Exception {
  if is_word { :spelled(Spelled { spelling: spelled("sawa") }) } else { :rejected(Rejected {}) }
}

fn shaped_eat() -> Frozen<Decision> {
  shapes = Map.of_pairs([(Text("eat"), spelled("kula"))])
  Frozen.of(Decision(Family.parse(swahili(), shaped_family), :shaped(Shaped { shapes })))
}
