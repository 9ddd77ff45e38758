// Proves that what a pupil is told about a game doesn't depend on another team's secrets, which
// `Game.looks_like` lists. Nothing calls this code. Each function makes one request of two games
// that differ only in those.
part of game_routes

type Outcome<T, E> = replied(T) | refused(E)

fn outcome<T, E>(request: fn() -> T fails E) -> Outcome<T, E> {
  :replied(request() catch failure { return :refused(failure) })
}

fn caught_up(take game: Game, now: Moment) -> Game {
  game.catch_up(now)
  game
}

fn as_pupil(id: Str) -> Viewer { Viewer { id, is_teacher: false } }

pub fn board_keeps_secrets(
  edit state: State,
  pupil: Str,
  id: Str,
  now: Moment,
  other: Game,
) -> ProofOnly<Bool> fails nothing {
  proved require state.games.row(id) is some(game) and game.looks_like(other, pupil)
  claim result

  // A board is made from `seen_by`, once the clock has caught up.
  spec game = state.games.row(id) else other
  proof both_are_seen_alike(caught_up(game, now), caught_up(other, now), pupil)
  before = outcome(() => board_for(state, id, as_pupil(pupil), now))
  state.games.put(id, other)
  after = outcome(() => board_for(state, id, as_pupil(pupil), now))
  proof_only(identical(before, after))
}

pub fn history_keeps_secrets(
  edit state: State,
  pupil: Str,
  id: Str,
  now: Moment,
  wanted: Wanted,
  other: Game,
) -> ProofOnly<Bool> fails nothing {
  proved require state.games.row(id) is some(game) and game.looks_like(other, pupil)
  claim result

  before = outcome(() => history_for(state, id, as_pupil(pupil), now, wanted))
  state.games.put(id, other)
  after = outcome(() => history_for(state, id, as_pupil(pupil), now, wanted))
  proof_only(identical(before, after))
}

pub proof fn summary_keeps_secrets(game: Game, other: Game, pupil: Str, id: Str, now: Moment) {
  require game.looks_like(other, pupil)
  claim summary(id, game, now) == summary(id, other, now)
}

// The reply to a move or a pass is a board that's made from `seen_by`.
pub proof fn both_are_seen_alike(game: Game, other: Game, pupil: Str) {
  require game.looks_like(other, pupil)
  claim identical(game.seen_by(as_pupil(pupil)), other.seen_by(as_pupil(pupil)))
}

// A move is refused for the same reason in both, or held in both, or makes the same verb. Only then
// can the two differ, since a rival whose target it meets scores in public.
pub fn move_keeps_secrets(
  edit game: Game,
  edit other: Game,
  language: Language,
  pupil: Str,
  part: Str,
  question: Text?,
  edit rng: Rng,
) -> ProofOnly<Bool> fails nothing {
  proved require game.looks_like(other, pupil)
  claim result

  here = outcome(() => game.play(language, pupil, part, question, edit rng))
  there = outcome(() => other.play(language, pupil, part, question, edit rng))
  is_played = here is :replied(_) and game.held is none
  proof_only(
    identical(here, there)
      and game.verb == other.verb
      and (game.held is none) == (other.held is none)
      and (is_played or game.looks_like(other, pupil))
  )
}

pub fn pass_keeps_secrets(edit game: Game, edit other: Game, pupil: Str) -> ProofOnly<Bool>
    fails nothing {
  proved require game.looks_like(other, pupil)
  claim result

  here = outcome(() => game.pass(pupil))
  there = outcome(() => other.pass(pupil))
  proof_only(identical(here, there) and game.looks_like(other, pupil))
}

// What a pupil remembers of a team is no use once they've left it, by either way of leaving.
// Whichever hand and target they saw, the same random numbers leave the same game.
pub fn leaving_keeps_secrets(
  edit game: Game,
  edit other: Game,
  language: Language,
  pupil: Str,
  new_team: Text?,
  rng: Rng,
) -> ProofOnly<Bool> fails nothing {
  proved require game.team_of(pupil) is some(at) and game.differs_only_in_deal_of(other, at)
  claim result

  left = game.team_of(pupil) else panic("the pupil is in a team")
  prove other.team_of(pupil) == left
  (one, two) = (game.predict_deal(left, language, rng), other.predict_deal(left, language, rng))
  prove one.has_same_deal(two)
  reseat(edit game, language, pupil, new_team, rng)
  reseat(edit other, language, pupil, new_team, rng)
  if game.teams[left].pupils.has(pupil) { return proof_only(true) }
  prove not other.teams[left].pupils.has(pupil)
  prove every at, team in game.teams { team.pupils == other.teams[at].pupils }
  prove every at, team in game.teams { at == left or identical(team, other.teams[at]) }
  prove game.teams[left].has_same_deal(one)
  prove other.teams[left].has_same_deal(two)
  proof_only(identical(game, other))
}

fn reseat(edit game: Game, language: Language, pupil: Str, new_team: Text?, given: Rng) {
  var rng = copy given
  match new_team {
    some(name) => game.put_pupil(language, pupil, true, name, edit rng) catch _ {}
    none => game.take_out_pupil(language, pupil, edit rng) catch _ {}
  }
}
