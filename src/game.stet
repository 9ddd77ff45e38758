// The rules of a game. Call `catch_up` first: the other methods act at the moment that it was
// given.
import json { Json }
import random { Rng }
import server/store
import ./dealing { HandSize, Steps, has_open_move }
import ./family { Families }
import ./language { Exceptions, Language, Rulings }
import ./team { Team, max_pupils }
import ./turn_clock { TurnClock, turn_length }
import ./verb { Piece, Verb }
import ./roles { Viewer }

pub type Rounds = Int where 1 <= it <= 100

pub data Setup { name: Text, verb: Verb, teams: List<Team>, rounds: Rounds, hand_size: HandSize }

pub data Award is Json { team: Text, points: Steps }
pub data Move { turn: Size, piece: Piece, awards: List<Award> }

// A move that's waiting for a teacher. Its `question` is as the team sent it, so read it by
// `asked`.
pub data HeldMove { piece: Piece, question: Text?, since: Moment }

// A question that's empty or all white space is no question.
pub fn asked(question: Text?) -> Text? {
  text = try question
  if text.is_blank() { none } else { text }
}

// What a rival has in place of a held move, since it may know only that there is one.
const hidden_move = HeldMove {
  piece: Piece { slot: "", part: "" },
  question: none,
  since: Moment.epoch(),
}

// A held move that a teacher rejected. Its `turn` says whose it was.
pub data SentBack { turn: Size, piece: Piece }

pub type Refusal =
  | game_over
  | paused
  | awaiting_teacher
  | not_your_turn
  | not_in_hand
  | already_in_verb
  | repeated_part
  | rejected_form
  | doubtful_form
  | not_a_pupil
  | no_such_team
  | not_in_game
  | last_pupil
  | team_full

pub type Game {
  pub readonly name: Text,
  pub readonly language_id: Text,
  pub readonly first_verb: Verb,
  pub readonly verb: Verb,
  pub readonly teams: List<Team>,
  pub readonly clock: TurnClock,
  pub readonly moves: List<Move> = [],
  pub readonly is_paused: Bool = false,
  pub readonly held: HeldMove? = none,
  pub readonly sent_back: SentBack? = none,  // the latest, until the verb next changes
  pub readonly is_stuck: Bool = false,       // waiting for a teacher to open a move
  hand_size: HandSize,
} where teams.size >= 2
  // Every team has the same number of turns.
  claim @clock.total % @teams.size == 0

  // A game can't end while a move is waiting.
  claim @held is none or @clock.turn < @clock.total

  // Nor while it's stuck, and it waits for one thing at a time.
  claim not @is_stuck or (@held is none and @clock.turn < @clock.total)

// What was saved as "sent_back" named no team, so nobody could be shown it.
pub Game is store.Row {
  sent_back as "sent_back_move"
  removed = ["sent_back"]
}

// How many of the turns from this one on are that team's.
spec fn Game.turns_left_for(self, team: Int) -> Int {
  range_list(@clock.turn, @clock.total).count(turn => turn % @teams.size == team)
}

// An unfinished game is stuck exactly if no move is open. Otherwise each team has what it's owed.
spec fn Game.is_fairly_dealt(self, before: [Team], language: Language) -> Bool {
  @is_stuck == not (@is_over() or has_open_move(language, @verb))
    and @teams.size == before.size
    and (@is_stuck or every at, team in @teams {
      team.is_fairly_dealt(before[at], language, @verb, @turns_left_for(at))
    })
}

// No team's time is used up while there's no move that it could make.
spec fn Game.runs_only_with_a_move(self, language: Language) -> Bool {
  @is_over() or not @is_clock_running() or has_open_move(language, @verb)
}

pub fn Game.start(take setup: Setup, language: Language, now: Moment, edit rng: Rng) -> Game {
  require setup.teams.size >= 2
  claim succeeds == (language.form(setup.verb).status is :generated | :exception)
  claim if succeeds { result.verb == setup.verb }
  claim if succeeds { result.is_fairly_dealt(setup.teams, language) }
  claim if succeeds { result.runs_only_with_a_move(language) }
  claim if succeeds { result.follows(language.exceptions, language.families) }

  Setup { name, verb, teams, rounds, hand_size } = take setup
  match language.form(verb).status {
    :rejected => fail Refusal.rejected_form
    :doubtful => fail Refusal.doubtful_form
    :generated | :exception => {}
  }

  clock = TurnClock { total: rounds * teams.size, as_of: now }
  var game = Game {
    name,
    language_id: language.id,
    first_verb: verb,
    verb,
    teams,
    clock,
    hand_size,
  }

  game.refresh_deals(language, edit rng)
  game
}

pub fn Game.is_over(self) -> Bool { @clock.is_over() }

pub fn Game.awaits_teacher(self) -> Bool { @held is not none or @is_stuck }

pub fn Game.team_at(self, turn: Size) -> read Team { @teams[turn % @teams.size] }

pub fn Game.team_to_move(self) -> read Team { @team_at(@clock.turn) }

fn Game.round(self) -> Int { @clock.turn / @teams.size }

pub fn Game.has_pupil(self, id: Str) -> Bool { @teams.any(team => team.pupils.has(id)) }

pub fn Game.has_valid_teams(self) -> Bool {
  pupils = @teams.flat_map(team => team.pupils)
  Set.of(pupils).size == pupils.size and @teams.all(team => 1 <= team.pupils.size <= max_pupils)
}

pub fn Game.has_same_pupils(self, other: Game) -> Bool {
  @teams.map(team => team.pupils[..]) == other.teams.map(team => team.pupils[..])
}

// Returns whether showing the game, or its history, needs one of these parts.
pub fn Game.uses_any(self, parts: Set<Text>) -> Bool {
  @first_verb.pieces.any(piece => parts.has(piece.part))
    or @moves.any(move => parts.has(move.piece.part))
    or @teams.any(team => team.holds_any(parts))
    or (@sent_back is some(move) and parts.has(move.piece.part))
}

// Nothing is dealt while a teacher is awaited, or after the end, so a target may be cut off then.
pub fn Game.has_targets_in_reach(self, exceptions: Exceptions, families: Families) -> Bool {
  rulings = Rulings { language_id: @language_id, exceptions, families }
  @is_over() or @awaits_teacher() or not @teams.any(team => team.is_cut_off(rulings, @verb))
}

// Only an earlier version saved such a game, which is what it made of one with no move open.
pub fn Game.runs_with_no_target(self) -> Bool {
  not (@is_over() or @awaits_teacher() or @teams.any(team => team.has_target()))
}

pub fn Game.awaits_decided_form(self, exceptions: Exceptions, families: Families) -> Bool {
  rulings = Rulings { language_id: @language_id, exceptions, families }
  next = @verb.changed(@held?.piece else return false)
  rulings.on(next) is not none or not rulings.allows(next)
}

// What those two test, as a proof about every stored game needs it.
pub spec fn Game.follows(self, exceptions: Exceptions, families: Families) -> Bool {
  rulings = Rulings { language_id: @language_id, exceptions, families }
  match @held {
    some(held) => rulings.is_undecided(@verb.changed(held.piece))
    none => @is_over() or @is_stuck or every team in @teams { team.has_fair_deal(rulings, @verb) }
  }
}

// Only a doubt, a question or having no move open is a reason to wait.
pub fn Game.waits_needlessly(self, language: Language) -> Bool {
  held = @held else return @is_stuck and @can_move(language)
  asked(held.question) is none and language.form(@verb.changed(held.piece)).status is not :doubtful
}

// A target in reach nearly always shows an open move, and saves a search of every part.
fn Game.can_move(self, language: Language) -> Bool {
  claim result == has_open_move(language, @verb)

  @teams.any(team => team.wants_open_move(language, @verb)) or dealing.can_move(language, @verb)
}

// Returns the held move to its own team's pupils, and to teachers.
pub fn Game.held_for(self, viewer: Viewer) -> HeldMove? {
  if @team_to_move().shares_secrets_with(viewer) { @held } else { none }
}

// The same for the move that was sent back, whoever's turn it is now.
pub fn Game.sent_back_for(self, viewer: Viewer) -> SentBack? {
  move = try @sent_back
  if @team_at(move.turn).shares_secrets_with(viewer) { move } else { none }
}

// Returns the game without the secrets that the viewer may not see. Make every reply from this.
pub fn Game.seen_by(take self, viewer: Viewer) -> Game {
  // Nobody loses sight of their own move, or of the fact that one is waiting.
  claim result.held_for(viewer) == (old self).held_for(viewer)
  claim result.sent_back_for(viewer) == (old self).sent_back_for(viewer)
  claim (result.held is none) == (old @held is none)

  if @held is not none { @held = @held_for(viewer) else hidden_move }
  @sent_back = @sent_back_for(viewer)
  @teams = @teams.map(team => team.seen_by(viewer))
  self
}

// Whether that turn belongs to a team that this pupil is in.
pub spec fn Game.is_own_turn(self, turn: Int, pupil: Str) -> Bool {
  @teams[turn % @teams.size].pupils.has(pupil)
}

spec fn Game.has_own_sent_back(self, pupil: Str) -> Bool {
  @sent_back is some(move) and @is_own_turn(move.turn, pupil)
}

// Whether the two differ at most in the secrets of teams that this pupil isn't in. Those are their
// hands, their targets, which move is waiting, and which was sent back, if any.
pub spec fn Game.looks_like(self, other: Game, pupil: Str) -> Bool {
  @teams.size == other.teams.size
    and (@held is none) == (other.held is none)
    and identical(self, Game { ..other, teams: @teams, held: @held, sent_back: @sent_back })
    and (@held == other.held or not @is_own_turn(@clock.turn, pupil))
    and (@sent_back == other.sent_back
      or not (@has_own_sent_back(pupil) or other.has_own_sent_back(pupil)))
    and every at, team in @teams { team.looks_like(other.teams[at], pupil) }
}

// Returns the position of the team that lists this pupil.
pub fn Game.team_of(self, id: Str) -> Size? { @teams.find_where(team => team.pupils.has(id)) }

// Whether the two differ at most in that team's hand, and in which meanings its target has.
pub spec fn Game.differs_only_in_deal_of(self, other: Game, dealt: Int) -> Bool {
  identical(self, Game { ..other, teams: @teams })
    and @teams.size == other.teams.size
    and every at, team in @teams {
      if at == dealt {
        team.differs_only_in_deal(other.teams[at], @verb)
      } else {
        identical(team, other.teams[at])
      }
    }
}

// The teams with the highest score.
pub fn Game.leaders(self) -> List<Text> {
  @teams.filter(team => @teams.all(rival => rival.score <= team.score)).map(team => team.name)
}

pub fn Game.is_clock_running(self) -> Bool { not (@awaits_teacher() or @is_paused) }

pub fn Game.catch_up(edit self, now: Moment) {
  // However long a teacher takes, nothing changes but the date.
  claim if old @held is not none or old @is_stuck {
    identical(self, Game { ..old self, clock: TurnClock { ..old @clock, as_of: now } })
  }

  if @is_clock_running() { @clock.run_until(now) } else { @clock.rest_until(now) }
}

spec fn Game.is_turn_of(self, pupil: Str) -> Bool {
  @clock.turn < @clock.total
    and @held is none
    and not (@is_stuck or @is_paused)
    and @teams[@clock.turn % @teams.size].pupils.has(pupil)
}

// The piece that the pupil is asking to play, if the rules allow it.
spec fn Game.legal_piece(self, language: Language, pupil: Str, part: Str) -> Piece? {
  team = @teams[@clock.turn % @teams.size]
  piece = try team.piece_in_hand(part)
  is_legal = @is_turn_of(pupil)
    and not @verb.has(piece)
    and not team.is_barred_repeat(piece, @clock.turn / @teams.size, @verb)
    and language.rulings().is_open(@verb.changed(piece))
  if is_legal { piece } else { none }
}

spec fn needs_teacher(language: Language, verb: Verb, question: Text?) -> Bool {
  status = language.form(verb).status
  status is :doubtful or (status is :generated and question is some(text) and not text.is_blank())
}

type Fate = played | held | rejected

// What becomes of a move that would make this verb. Only an exception answers a question.
fn fate_of(language: Language, verb: Verb, question: Text?) -> Fate {
  match language.form(verb).status {
    :rejected => :rejected
    :doubtful => :held
    :generated => if asked(question) is none { :played } else { :held }
    :exception => :played
  }
}

// What a move does, whether it's played at once or after a teacher has accepted it.
spec fn Game.is_after_move(self, before: Game, piece: Piece, language: Language) -> Bool {
  @held is none
    and @verb == before.verb.changed(piece)
    and @clock.turn == before.clock.turn + 1
    and @clock.time_left == turn_length
    and @moves.size == before.moves.size + 1
    and @moves.last()?.piece == piece
    and @is_fairly_dealt(before.teams, language)
    and every at, was in before.teams { @teams[at].score == was.score + was.points_for(@verb) }
}

// Puts a part from the pupil's team's hand into the verb. If the new form is doubtful, or the team
// has a question about one that no teacher has recorded, the move is held for a teacher.
pub fn Game.play(
  edit self,
  language: Language,
  pupil: Str,
  part: Str,
  question: Text?,
  edit rng: Rng,
) {
  claim if fails { identical(self, old self) }
  claim match (old self).legal_piece(language, pupil, part) {
    none => fails
    // Holding a move takes no points, no time and no part from the hand.
    some(piece) if needs_teacher(language, (old @verb).changed(piece), question) => succeeds
      and identical(self, Game {
        ..old self,
        held: HeldMove { piece, question, since: old @clock.as_of },
      })
    some(piece) => succeeds and @is_after_move(old self, piece, language)
  }

  claim if succeeds and @language_id == language.id {
    @follows(language.exceptions, language.families)
  }

  claim if succeeds { @runs_only_with_a_move(language) }
  claim if succeeds { (old self).team_to_move().pupils.has(pupil) }
  claim if @verb != old @verb {
    language.form(@verb).status is :generated | :exception
      and (old self).team_to_move().piece_in_hand(part) is some(piece)
      and (old self).team_to_move().holds(piece)
      and @verb == (old @verb).changed(piece)
  }

  @check_turn(pupil)
  piece = @team_to_move().piece_in_hand(part) else fail Refusal.not_in_hand
  if @verb.has(piece) { fail Refusal.already_in_verb }
  if @team_to_move().is_barred_repeat(piece, @round(), @verb) { fail Refusal.repeated_part }

  match fate_of(language, @verb.changed(piece), question) {
    :rejected => fail Refusal.rejected_form
    :held => @held = HeldMove { piece, question, since: @clock.as_of }
    :played => @make_move(language, piece, edit rng)
  }
}

pub fn Game.pass(edit self, pupil: Str) {
  claim succeeds == (old self).is_turn_of(pupil)
  claim if fails { identical(self, old self) }
  claim if succeeds {
    identical(self, Game { ..old self, clock: @clock })
      and @clock.turn == old @clock.turn + 1
      and @clock.time_left == turn_length
  }

  @check_turn(pupil)
  @clock.next_turn()
}

// Teachers pause a game so that a weekend or a holiday doesn't use up turns.
pub fn Game.set_paused(edit self, is_paused: Bool) {
  if @is_over() { fail Refusal.game_over }
  @is_paused = is_paused
}

// Changing a pupil's team leaves the word, scores, history, turn and clock alone. The team that
// they've left is dealt again, and every other keeps its hand and target.
spec fn Game.is_after_reseating(self, before: Game, language: Language, id: Str) -> Bool {
  identical(self, Game { ..before, teams: @teams })
    and @teams.size == before.teams.size
    and every at, team in @teams {
      if before.team_of(id) == at and not team.pupils.has(id) {
        team.is_dealt_again(before.teams[at], language, @verb, @turns_left_for(at))
      } else {
        team.differs_only_in_pupils(before.teams[at])
      }
    }
}

// Returns the team as those random numbers would deal to it. Only proofs use this.
pub fn Game.dealt_again(self, at: Int, language: Language, given: Rng) -> Team {
  require 0 <= at < @teams.size

  var team = copy @teams[at], rng = copy given
  team.deal_again(language, @verb, @hand_size, turns_left(@clock, @teams.size, at), edit rng)
  team
}

// A pupil is in one team at most, and every team has 1 to 100.
spec fn Game.seats_each_pupil_once(self) -> Bool {
  every at, team in @teams {
    1 <= team.pupils.size <= 100 and team.lists_each_pupil_once() and every other, rival in @teams {
      at == other or every id in team.pupils { not rival.pupils.has(id) }
    }
  }
}

spec fn Game.may_change_teams(self) -> Bool {
  @clock.turn < @clock.total and @held is none and not @is_stuck
}

spec fn Game.can_spare(self, id: Str) -> Bool {
  every team in @teams { team.pupils.size != 1 or team.pupils[0] != id }
}

// Puts a pupil at the end of the named team, and takes them out of any other. `is_pupil` is whether
// the id is that of a pupil's account.
pub fn Game.put_pupil(
  edit self,
  language: Language,
  id: Str,
  is_pupil: Bool,
  team_name: Str,
  edit rng: Rng,
) {
  claim @is_after_reseating(old self, language, id)
  claim if (old self).seats_each_pupil_once() { @seats_each_pupil_once() }
  claim if fails { identical(self, old self) }
  claim if (old self).team_of(id) is some(at) and not @teams[at].pupils.has(id) {
    @teams[at].has_same_deal((old self).dealt_again(at, language, old rng))
  }

  claim match (old @teams).find_where(team => team.name == team_name) {
    some(to) if is_pupil and (old self).may_change_teams() => if (old @teams)[to].pupils.has(id) {
      succeeds and identical(self, old self)
    } else if (old self).can_spare(id) and (old @teams)[to].pupils.size < 100 {
      succeeds and every at, was in old @teams {
        if at == to {
          @teams[at].pupils == was.pupils + [Text(id)]
        } else {
          @teams[at].pupils == was.pupils.filter(pupil => pupil != id)
        }
      }
    } else {
      fails
    }
    else => fails
  }

  @check_not_over_or_waiting()
  if not is_pupil { fail Refusal.not_a_pupil }
  to = @teams.find_where(team => team.name == team_name) else fail Refusal.no_such_team
  if @teams[to].pupils.has(id) { return }
  if @is_last_pupil(id) { fail Refusal.last_pupil }
  if @teams[to].pupils.size >= max_pupils { fail Refusal.team_full }

  @remove_from_teams(language, id, edit rng)
  @teams[to].add_pupil(id)
}

pub fn Game.take_out_pupil(edit self, language: Language, id: Str, edit rng: Rng) {
  claim @is_after_reseating(old self, language, id)
  claim if (old self).seats_each_pupil_once() { @seats_each_pupil_once() }
  claim succeeds
    == ((old self).may_change_teams() and (old self).has_pupil(id) and (old self).can_spare(id))
  claim if fails { identical(self, old self) }
  claim if succeeds and (old self).team_of(id) is some(at) {
    @teams[at].has_same_deal((old self).dealt_again(at, language, old rng))
  }

  claim if succeeds {
    every at, was in old @teams { @teams[at].pupils == was.pupils.filter(pupil => pupil != id) }
  }

  @check_not_over_or_waiting()
  if not @has_pupil(id) { fail Refusal.not_in_game }
  if @is_last_pupil(id) { fail Refusal.last_pupil }

  @remove_from_teams(language, id, edit rng)
}

// The pupil knows their team's hand and target, so it gets new ones.
fn Game.remove_from_teams(edit self, language: Language, id: Str, edit rng: Rng) {
  claim @is_after_reseating(old self, language, id)
  claim if (old self).team_of(id) is some(at) {
    @teams[at].has_same_deal((old self).dealt_again(at, language, old rng))
  }

  claim every at, was in old @teams { @teams[at].pupils == was.pupils.filter(pupil => pupil != id) }
  claim if (old self).seats_each_pupil_once() and (old self).can_spare(id) {
    @seats_each_pupil_once()
  }

  at = @team_of(id) else return
  turns = turns_left(@clock, @teams.size, at)
  @teams[at].deal_again(language, @verb, @hand_size, turns, edit rng)
  spec dealt = @teams
  for edit team in @teams { team.remove_pupil(id) }
  prove every i, was in dealt {
    @teams[i].differs_only_in_pupils(was)
      and @teams[i].pupils == was.pupils.filter(pupil => pupil != id)
  }
}

fn Game.is_last_pupil(self, id: Str) -> Bool {
  @teams.any(team => team.pupils.size == 1 and team.pupils.has(id))
}

fn Game.check_not_over_or_waiting(self) {
  if @is_over() { fail Refusal.game_over }
  if @awaits_teacher() { fail Refusal.awaiting_teacher }
}

fn Game.check_turn(self, pupil: Str) {
  @check_not_over_or_waiting()
  if @is_paused { fail Refusal.paused }
  if not @team_to_move().pupils.has(pupil) { fail Refusal.not_your_turn }
}

// Every team whose target the new verb meets scores, whoever made the move.
fn Game.make_move(edit self, language: Language, piece: Piece, edit rng: Rng) {
  require not @is_over(), not @awaits_teacher()
  claim @is_after_move(old self, piece, language)

  turn = @clock.turn
  @verb = @verb.changed(piece)
  @teams[turn % @teams.size].spend(piece, @round())
  @sent_back = none

  var awards = List<Award>()
  for edit team in @teams {
    invariant every at, each in @teams {
      each.target() is none or each.target() == (old @teams)[at].target()
    }

    if team.collect(@verb) is some(points) { awards.push(Award { team: team.name, points }) }
  }

  @moves.push(Move { turn, piece, awards })
  @clock.next_turn()
  @refresh_deals(language, edit rng)
}

// Call this after any change to the language. It looks again at the held move, which is sent back,
// is played or goes on waiting, and at whether any move is open.
pub fn Game.follow_language(edit self, language: Language, edit rng: Rng) {
  claim if @language_id == language.id { @follows(language.exceptions, language.families) }
  claim @held is not none or @is_fairly_dealt(old @teams, language)
  claim @runs_only_with_a_move(language)
  claim if @clock.turn == old @clock.turn {
    every at, team in @teams {
      team.has_kept_progress((old @teams)[at], language, @verb, @turns_left_for(at))
    }
  }

  claim if old @held is some(held) {
    next = (old @verb).changed(held.piece)
    if not language.rulings().is_open(next) {
      @held is none
        and @verb == old @verb
        and @sent_back == SentBack { turn: old @clock.turn, piece: held.piece }
        and @clock == TurnClock { ..old @clock, time_left: turn_length }
        and every at, team in @teams { team.score == (old @teams)[at].score }
        and every piece: Piece { not @team_to_move().is_barred_repeat(piece, @round(), @verb) }
    } else if needs_teacher(language, next, held.question) {
      identical(self, old self)
    } else {
      @is_after_move(old self, held.piece, language)
    }
  }

  // While no move is open, nothing is dealt. Once one is, the same turn has a whole day.
  claim if old @held is none {
    time_left = if old @is_stuck and not @is_stuck { turn_length } else { old @clock.time_left }
    @clock == TurnClock { ..old @clock, time_left }
      and @is_paused == old @is_paused
      and (not @is_stuck or identical(@teams, old @teams))
  }

  // Nobody is left waiting for nothing, and ending a wait never makes a word that's unfit to show.
  claim not @waits_needlessly(language)
  claim if @verb != old @verb { language.form(@verb).status is :generated | :exception }

  // No decision takes points from anyone.
  claim @teams.size == (old @teams).size
    and every at, team in @teams { team.score >= (old @teams)[at].score }

  held = copy @held else {
    was_stuck = @is_stuck
    @refresh_deals(language, edit rng)
    if was_stuck and not @is_stuck { @clock.restart_turn() }
    return
  }

  match fate_of(language, @verb.changed(held.piece), held.question) {
    // Until it's decided, nothing is dealt, since the move was chosen for the target that its team
    // has.
    :held => {}
    :played => {
      @held = none
      @make_move(language, held.piece, edit rng)
    }
    :rejected => {
      @held = none

      // With only the minutes that it had left, a team would lose its turn to a decision at night.
      @clock.restart_turn()

      // The only way left to the team's target may start with the part that it played last turn.
      @teams[@clock.turn % @teams.size].allow_repeat()
      @sent_back = SentBack { turn: @clock.turn, piece: held.piece }
      @refresh_deals(language, edit rng)
    }
  }
}

// Asking a teacher costs no points: once the form is accepted, however much later, every team has
// the score that it would have had if the move had been played at once. This is only here to be
// proved.
pub fn asking_costs_no_points(
  game: Game,
  language: Language,
  pupil: Str,
  part: Str,
  question: Text,
  later: Moment,
  later_language: Language,
  edit rng: Rng,
) -> Bool {
  claim succeeds and result

  var prompt = copy game, slow = copy game
  prompt.play(language, pupil, part, none, edit rng) catch _ { return true }
  if prompt.held is not none { return true }
  if later_language.exception(prompt.verb) is not some(:spelled(_)) { return true }

  slow.play(language, pupil, part, question, edit rng)
  if slow.held is not none {
    slow.catch_up(later)
    slow.follow_language(later_language, edit rng)
  }

  slow.teams.map(team => team.score) == prompt.teams.map(team => team.score)
}

// Deals to each team that needs it, unless no move is open. The game is then stuck.
fn Game.refresh_deals(edit self, language: Language, edit rng: Rng) {
  require @held is none
  claim @is_fairly_dealt(old @teams, language)
  claim every at, was in old @teams { not was.may_repeat() or @teams[at].may_repeat() }

  @is_stuck = not @is_over() and not @can_move(language)
  if @is_stuck { return }

  team_count = @teams.size
  for at, edit team in @teams {
    team.refresh(language, @verb, @hand_size, turns_left(@clock, team_count, at), edit rng)
  }
}

// The last team has the game's last turn, so the later teams get those that don't divide evenly.
fn turns_left(clock: TurnClock, team_count: Int, team: Int) -> Int {
  proved require 0 <= team < team_count, clock.total % team_count == 0
  claim result == range_list(clock.turn, clock.total).count(turn => turn % team_count == team)

  proof share_of_turns(clock.turn, clock.total, team_count, team)
  (clock.total - clock.turn + team) / team_count
}

// The division in `turns_left` counts a team's turns exactly.
proof fn share_of_turns(first: Int, total: Int, team_count: Int, team: Int) {
  require 0 <= first <= total, 0 <= team < team_count, total % team_count == 0
  claim range_list(first, total).count(turn => turn % team_count == team)
    == (total - first + team) / team_count
  decreases total - first

  if first == total { return }
  share_of_turns(first + 1, total, team_count, team)
  spec rounds = total / team_count - first / team_count
  spec place = first % team_count
  prove total - first + team == rounds * team_count + team - place
  prove (total - first + team) / team_count == if team >= place { rounds } else { rounds - 1 }
}
