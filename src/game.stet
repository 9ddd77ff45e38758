// A game, how it starts and how its time passes. The rest of its rules are in the parts below. Call
// `catch_up` first: the other methods act at the moment that it was given.
part game/moves, game/deals, game/pupils, game/views, game/checks, game/proofs

import json { Json }
import random { Rng }
import server/store
import ./dealing { HandSize, Steps, has_open_move }
import ./family { Families }
import ./language { Exceptions, Language, Rulings }
import ./team { Team, max_pupils }
import ./turn_clock { TurnClock, turn_length }
import ./verb { Piece, Verb }
import ./roles { Viewer }

pub type Rounds = Int where 1 <= it <= 100

pub data Setup { name: Text, verb: Verb, teams: List<Team>, rounds: Rounds, hand_size: HandSize }

pub data Award is Json { team: Text, points: Steps }
pub data Move { turn: Size, piece: Piece, awards: List<Award> }

// A move that's waiting for a teacher. Its `question` is as the team sent it, so read it by
// `asked`.
pub data HeldMove { piece: Piece, question: Text?, since: Moment }

// A question that's empty or all white space is no question.
pub fn asked(question: Text?) -> Text? {
  text = try question
  if text.is_blank() { none } else { text }
}

// A held move that a teacher rejected. Its `turn` says whose it was.
pub data SentBack { turn: Size, piece: Piece }

pub type Refusal =
  | game_over
  | paused
  | awaiting_teacher
  | not_your_turn
  | not_in_hand
  | already_in_verb
  | repeated_part
  | rejected_form
  | doubtful_form
  | not_a_pupil
  | no_such_team
  | not_in_game
  | last_pupil
  | team_full

pub type Game {
  pub readonly name: Text,
  pub readonly language_id: Text,
  pub readonly first_verb: Verb,
  pub readonly verb: Verb,
  pub readonly teams: List<Team>,
  pub readonly clock: TurnClock,
  pub readonly moves: List<Move> = [],
  pub readonly is_paused: Bool = false,
  pub readonly held: HeldMove? = none,
  pub readonly sent_back: SentBack? = none,  // the latest, until the verb next changes
  pub readonly is_stuck: Bool = false,       // waiting for a teacher to open a move
  hand_size: HandSize,
} where teams.size >= 2
  // Every team has the same number of turns.
  claim @clock.total % @teams.size == 0

  // A game can't end while a move is waiting.
  claim @held is none or @clock.turn < @clock.total

  // Nor while it's stuck, and it waits for one thing at a time.
  claim not @is_stuck or (@held is none and @clock.turn < @clock.total)

// What was saved as "sent_back" named no team, so nobody could be shown it.
pub Game is store.Row {
  sent_back as "sent_back_move"
  removed = ["sent_back"]
}

pub fn Game.start(take setup: Setup, language: Language, now: Moment, edit rng: Rng) -> Game {
  require setup.teams.size >= 2
  claim succeeds == (language.form(setup.verb).status is :generated | :exception)
  claim if succeeds { result.verb == setup.verb }
  claim if succeeds { result.is_stuck_or_fairly_dealt(setup.teams, language) }
  claim if succeeds { result.runs_only_with_a_move(language) }
  claim if succeeds {
    result.respects_rulings(language.exceptions, language.families)
  }

  Setup { name, verb, teams, rounds, hand_size } = take setup
  match language.form(verb).status {
    :rejected => fail Refusal.rejected_form
    :doubtful => fail Refusal.doubtful_form
    :generated | :exception => {}
  }

  clock = TurnClock { total: rounds * teams.size, as_of: now }
  var game = Game {
    name,
    language_id: language.id,
    first_verb: verb,
    verb,
    teams,
    clock,
    hand_size,
  }

  game.refresh_deals(language, edit rng)
  game
}

pub fn Game.is_over(self) -> Bool { @clock.is_over() }

pub fn Game.awaits_teacher(self) -> Bool { @held is not none or @is_stuck }

pub fn Game.team_at(self, turn: Size) -> read Team { @teams[turn % @teams.size] }

pub fn Game.team_to_move(self) -> read Team { @team_at(@clock.turn) }

fn Game.round(self) -> Int { @clock.turn / @teams.size }

pub fn Game.has_pupil(self, id: Str) -> Bool { @teams.any(team => team.pupils.has(id)) }

// Returns the position of the team that lists this pupil.
pub fn Game.team_of(self, id: Str) -> Size? { @teams.find_where(team => team.pupils.has(id)) }

// Returns whether showing the game, or its history, needs one of these parts.
pub fn Game.uses_any(self, parts: Set<Text>) -> Bool {
  @first_verb.pieces.any(piece => parts.has(piece.part))
    or @moves.any(move => parts.has(move.piece.part))
    or @teams.any(team => team.holds_any(parts))
    or (@sent_back is some(move) and parts.has(move.piece.part))
}

// The teams with the highest score.
pub fn Game.leaders(self) -> List<Text> {
  @teams.filter(team => @teams.all(rival => rival.score <= team.score)).map(team => team.name)
}

pub fn Game.is_clock_running(self) -> Bool { not (@awaits_teacher() or @is_paused) }

pub fn Game.catch_up(edit self, now: Moment) {
  // However long a teacher takes, nothing changes but the date.
  claim if old @held is not none or old @is_stuck {
    identical(self, Game { ..old self, clock: TurnClock { ..old @clock, as_of: now } })
  }

  if @is_clock_running() { @clock.run_until(now) } else { @clock.rest_until(now) }
}

// Teachers pause a game so that a weekend or a holiday doesn't use up turns.
pub fn Game.set_paused(edit self, is_paused: Bool) {
  if @is_over() { fail Refusal.game_over }
  @is_paused = is_paused
}

fn Game.check_not_over_or_waiting(self) {
  if @is_over() { fail Refusal.game_over }
  if @awaits_teacher() { fail Refusal.awaiting_teacher }
}
