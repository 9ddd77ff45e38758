import ./dealing { Deal, Target }
import ./language { Exception, Rejected, Spelled }
import ./roles { Viewer }
import ./samples { TestLanguage, spelled, swahili_verb }

// A game between two teams of one pupil each, who are named "0" and "1" as their teams are.
type Lesson { source: TestLanguage, game: Game, rng: Rng }

fn Lesson.new(seed: Int, rounds: Rounds = 10) -> Lesson {
  var source = TestLanguage {}, rng = random.new(seed)
  source.grammar.slots[3].parts.truncate(3)  // This leaves out the doubtful root.
  teams = ["0", "1"].map(name => Team(name, [name]))
  setup = Setup { name: "", verb: swahili_verb("I,now,you,see"), teams, rounds, hand_size: 8 }
  game = Game.start(setup, source.language(), Moment.epoch(), edit rng)
  Lesson { source, game, rng }
}

fn Lesson.play(edit self, team: Int, piece: Piece, question: Text? = none) {
  @game.play(@source.language(), "{team}", piece.part, question, edit @rng)
}

fn Lesson.record(edit self, verb: Verb, exception: Exception) {
  @source.record(verb, exception)
  @game.follow_language(@source.language(), edit @rng)
}

fn Lesson.wait(edit self, time: Duration) { @game.catch_up(@game.clock.as_of + time) }

fn Lesson.deal(self, team: Int) -> Deal {
  @game.teams[team].secrets_for(Viewer { id: "{team}", is_teacher: false }) else panic("hidden")
}

fn Lesson.target(self, team: Int) -> Target { @deal(team).target else panic("no target") }

const rejection = Exception.rejected(Rejected {})
const acceptance = Exception.spelled(Spelled { spelling: spelled("sawa") })

test "playing a target's two parts scores two points, and deals another" (seed: u16) {
  var lesson = Lesson(seed)
  first = lesson.target(0)
  lesson.play(0, first.pieces[0])
  expect lesson.game.teams[0].score == 0
  lesson.game.pass("1")
  expect lesson.play(0, first.pieces[0]) fails Refusal.already_in_verb
  lesson.play(0, first.pieces[1])
  expect lesson.game.teams[0].score == 2
    and lesson.game.moves[1].awards.has(Award { team: "0", points: 2 })
  expect lesson.target(0).points == 2 and not lesson.target(0).is_met_by(lesson.game.verb)
}

test "a spare part is spent, and one that the target needs is kept" (seed: u16) {
  var lesson = Lesson(seed)
  (piece, target) = (lesson.deal(0).hand[0], lesson.target(0))
  lesson.play(0, piece)
  expect lesson.deal(0).hand.has(piece) == target.pieces.has(piece)
}

test "a team scores when a rival completes its target" {
  var gifts = 0
  for seed in 0..20 {
    var lesson = Lesson(seed)
    pieces = lesson.target(0).pieces
    if not lesson.deal(1).hand.has(pieces[1]) { continue }
    lesson.play(0, pieces[0])
    lesson.play(1, pieces[1])
    expect lesson.game.teams[0].score == 2
    gifts += 1
  }

  expect gifts > 0
}

test "a move is refused out of turn, out of hand, into a rejected form and after the end" {
  var lesson = Lesson(1, rounds: 2)
  piece = lesson.target(0).pieces[0]
  expect lesson.play(1, lesson.target(1).pieces[0]) fails Refusal.not_your_turn
  expect lesson.game.pass("1") fails Refusal.not_your_turn
  expect lesson.play(0, lesson.game.verb.pieces[0]) fails Refusal.not_in_hand
  lesson.record(lesson.game.verb.changed(piece), rejection)
  expect lesson.play(0, piece) fails Refusal.rejected_form
  lesson.wait(24h)
  expect lesson.play(0, piece) fails Refusal.not_your_turn
  lesson.wait(72h)
  expect lesson.play(0, piece) fails Refusal.game_over
  expect lesson.game.leaders() == ["0", "1"]
}

test "a team with one turn left is dealt a target one move away, and then no more" (seed: u16) {
  var lesson = Lesson(seed, rounds: 3)
  for piece in lesson.target(0).pieces {
    lesson.play(0, piece)
    lesson.game.pass("1")
  }

  last = lesson.target(0)
  expect last.pieces.size == 1
  lesson.play(0, last.pieces[0])
  expect lesson.game.teams[0].score == 3 and lesson.deal(0) == Deal {}
}

test "a target that a rejection cuts off is replaced by one as near, for the same points" (
  seed: u16,
) {
  var lesson = Lesson(seed)
  lost = lesson.target(0)
  lesson.play(0, lost.pieces[0])
  lesson.game.pass("1")
  lesson.record(lesson.game.verb.changed(lost.pieces[1]), rejection)
  lesson.play(0, lesson.target(0).pieces[0])
  expect lesson.game.teams[0].score == 2
}

test "an accepted move leaves the game as if it had never waited" (seed: u16, days: u16) {
  var prompt = Lesson(seed)
  pieces = prompt.target(0).pieces
  prompt.play(0, pieces[0])
  prompt.game.pass("1")

  var slow = copy prompt
  slow.play(0, pieces[1], "Is this right?")
  slow.wait(24h * days)
  expect slow.game.pass("0") fails Refusal.awaiting_teacher
  slow.record(slow.game.verb.changed(pieces[1]), acceptance)

  prompt.play(0, pieces[1])
  prompt.game.clock.as_of = slow.game.clock.as_of
  expect slow.game == prompt.game and slow.game.teams[0].score == 2
}

test "a held move keeps its worth when the rest of its target is rejected first" (seed: u16) {
  var lesson = Lesson(seed)
  pieces = lesson.target(0).pieces
  halfway = lesson.game.verb.changed(pieces[0])
  lesson.play(0, pieces[0], "Is this right?")
  lesson.record(halfway.changed(pieces[1]), rejection)
  lesson.record(halfway, acceptance)
  expect lesson.target(0) is Target { pieces: [_], points: 2 }
}

test "a move that's held in the game's last instant can still score, or be played again" {
  var lesson = Lesson(1, rounds: 1)
  lesson.wait(48h - 1ms)
  (piece, decision) = (lesson.target(1).pieces[0], each(acceptance, rejection))
  lesson.play(1, piece, "Is this right?")
  lesson.wait(1000h)
  lesson.record(lesson.game.verb.changed(piece), decision)
  lesson.wait(23h)
  if decision == rejection { lesson.play(1, lesson.target(1).pieces[0]) }
  expect lesson.game.is_over() and lesson.game.teams[1].score == 1
}

test "a question about a form that a teacher has recorded holds nothing up" {
  var lesson = Lesson(1)
  piece = lesson.target(0).pieces[0]
  lesson.record(lesson.game.verb.changed(piece), acceptance)
  lesson.play(0, piece, "Is this right?")
  expect lesson.game.held is none and lesson.game.verb.has(piece)
}

test "a decision during a pause plays the move, and leaves the clock stopped" {
  var lesson = Lesson(1)
  piece = lesson.target(0).pieces[0]
  lesson.play(0, piece, "Is this right?")
  lesson.game.set_paused(true)
  lesson.record(lesson.game.verb.changed(piece), acceptance)
  lesson.wait(100h)
  expect lesson.game.verb.has(piece)
    and lesson.game.clock is TurnClock { turn: 1, time_left: 24h, .. }
}

test "two teams can't tug one slot back and forth" {
  var tugs = 0
  for seed in 0..20 {
    var lesson = Lesson(seed)
    ours = lesson.target(0).pieces[0]
    theirs = lesson.target(1).pieces.first_where(piece => piece.slot == ours.slot and piece != ours)
      else continue
    lesson.play(0, ours)
    lesson.play(1, theirs)
    expect lesson.play(0, ours) fails Refusal.repeated_part
    lesson.game.pass("0")
    lesson.game.pass("1")
    lesson.play(0, ours)
    tugs += 1
  }

  expect tugs > 0
}

test "a team whose move is sent back can still score in the turns that it had" {
  var tugs = 0
  for seed in 0..20 {
    var lesson = Lesson(seed, rounds: 3)
    [first, second] = lesson.target(0).pieces else panic("the target isn't two moves away")
    theirs = lesson.deal(1).hand.first_where(piece => piece.slot == first.slot and piece != first)
      else continue
    lesson.play(0, first)
    lesson.play(1, theirs)

    // The team has two turns left, and means to play `second` and then `first`.
    lesson.play(0, second, "Is this right?")
    lesson.record(lesson.game.verb.changed(second), rejection)
    lesson.play(0, first)
    lesson.game.pass("1")
    lesson.play(0, second)
    expect lesson.game.teams[0].score == 2
    tugs += 1
  }

  expect tugs > 0
}

// The most that team 0 can win for one target in that many turns, starting with this piece, if its
// rival passes. It tries real moves, so every rule that could refuse one is counted.
fn Lesson.best_award(self, piece: Piece, turns: Int) -> Int {
  var next = copy self
  next.play(0, piece) catch _ { return 0 }
  award = next.game.teams[0].score - @game.teams[0].score
  if award > 0 or turns == 1 { return award }
  next.wait(turn_length)
  next.best_award_in_hand(turns - 1)
}

fn Lesson.best_award_in_hand(self, turns: Int) -> Int {
  @deal(0).hand.map(piece => @best_award(piece, turns)).max() else 0
}

// The team plays some part of its hand, or else lets its day go by.
fn Lesson.take_any_turn(edit self, team: Int) {
  piece = @rng.choice(@deal(team).hand) else return @wait(turn_length)
  @play(team, piece) catch _ { @wait(turn_length) }
}

test "whichever move is sent back, its team can still win as much, as soon" (seed: u32) {
  var lesson = Lesson(seed, rounds: 4), rng = random.new(seed)
  for _ in 0..rng.below(4) {
    for team in 0..2 { lesson.take_any_turn(team) }
    if rng.choice(lesson.deal(0).hand) is some(piece) {
      lesson.record(lesson.game.verb.changed(piece), rejection)
    }
  }

  for piece in lesson.deal(0).hand {
    var asked = copy lesson
    asked.play(0, piece, "Is this right?") catch _ { continue }
    asked.record(lesson.game.verb.changed(piece), rejection)
    for turns in 1..=2 {
      hoped_for = lesson.best_award(piece, turns)
      if hoped_for > 0 { expect asked.best_award_in_hand(turns) >= hoped_for }
    }
  }
}

// Returns the game as an earlier version left one with no move open, which is running with no
// targets. Only this module can build that, and state.tests needs it.
pub fn as_earlier_version_left(game: Game) -> Game {
  Game { ..game, teams: game.teams.map(team => Team(team.name, team.pupils)) }
}
