// Code that only proofs use. The server calls none of it.
part of game

// Asking a teacher costs no points: once the form is accepted, however much later, every team has
// the score that it would have had if the move had been played at once.
pub fn asking_costs_no_points(
  game: Game,
  language: Language,
  pupil: Str,
  part: Str,
  question: Text,
  later: Moment,
  later_language: Language,
  edit rng: Rng,
) -> Bool {
  claim succeeds and result

  var prompt = copy game, slow = copy game
  prompt.play(language, pupil, part, none, edit rng) catch _ { return true }
  if prompt.held is not none { return true }
  if later_language.exception(prompt.verb) is not some(:spelled(_)) { return true }

  slow.play(language, pupil, part, question, edit rng)
  if slow.held is not none {
    slow.catch_up(later)
    slow.follow_language(later_language, edit rng)
  }

  slow.teams.map(team => team.score) == prompt.teams.map(team => team.score)
}

// Returns the team as `Team.deal_again` would leave it, given those random numbers.
pub fn Game.predict_deal(self, at: Int, language: Language, given: Rng) -> Team {
  require 0 <= at < @teams.size

  var team = copy @teams[at], rng = copy given
  team.deal_again(language, @verb, @hand_size, turns_left(@clock, @teams.size, at), edit rng)
  team
}

// Whether the two differ at most in the secrets of teams that this pupil isn't in. Those are their
// hands, their targets, which move is waiting, and which was sent back, if any.
pub spec fn Game.looks_like(self, other: Game, pupil: Str) -> Bool {
  @teams.size == other.teams.size
    and (@held is none) == (other.held is none)
    and identical(self, Game { ..other, teams: @teams, held: @held, sent_back: @sent_back })
    and (@held == other.held or not @is_own_turn(@clock.turn, pupil))
    and (@sent_back == other.sent_back
      or not (@has_own_sent_back(pupil) or other.has_own_sent_back(pupil)))
    and every at, team in @teams { team.looks_like(other.teams[at], pupil) }
}

spec fn Game.has_own_sent_back(self, pupil: Str) -> Bool {
  @sent_back is some(move) and @is_own_turn(move.turn, pupil)
}

// Whether the two differ at most in that team's hand, and in which meanings its target has.
pub spec fn Game.differs_only_in_deal_of(self, other: Game, dealt: Int) -> Bool {
  identical(self, Game { ..other, teams: @teams })
    and @teams.size == other.teams.size
    and every at, team in @teams {
      if at == dealt {
        team.differs_only_in_deal(other.teams[at], @verb)
      } else {
        identical(team, other.teams[at])
      }
    }
}
