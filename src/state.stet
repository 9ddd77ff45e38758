// The stored data, and the rules that every change to it has to pass.
import error
import random
import server/rules
import server/saved_state { Tx }
import server/store
import ./family { Families }
import ./game { Game }
import ./grammar { Grammar }
import ./language { Exceptions, Language, Rulings }
import ./roles { Viewer }
import ./turn_clock { turn_length }
import ./verb { Verb }

// `unfinished` is by language too. It has a game that ran out of time until that's next saved.
pub data GameIndexes {
  language: store.Index<Text>,
  unfinished: store.Index<Text>,
  pupil: store.Index<Text>,
  held_since: store.Index<Moment>,
}

pub GameIndexes is store.Indexes<Text, Game> {
  fn add_keys(edit self, _id: Text, game: Game) {
    claim every key: Text {
      is_added = key == game.language_id and not game.is_over()
      @unfinished.has(key) == (is_added or (old @unfinished).has(key))
    }

    claim every key: Text {
      @language.has(key) == (key == game.language_id or (old @language).has(key))
    }

    @language.add(game.language_id)
    if not game.is_over() { @unfinished.add(game.language_id) }
    if game.held is some(held) { @held_since.add(held.since) }
    for team in game.teams {
      for pupil in team.pupils { @pupil.add(pupil) }
    }
  }
}

pub type State {
  pub grammars: store.Table<Text, Grammar> = store.Table(),  // by the language's id
  pub exceptions: Exceptions = store.Table(),
  pub families: Families = store.Table(),
  pub games: store.Table<Text, Game, store.InMemory, GameIndexes> = store.Table(),
}

pub State is store.Tables

pub const database = saved_state.Database<State>.new()

// No game has a target that's cut off, or a move that waits for a decision which has been made.
spec fn State.is_valid(self) -> Bool {
  every id: Text {
    if @games.row(id) is some(game) { game.respects_rulings(@exceptions, @families) }
  }
}

pub proof fn new_state_is_valid() { claim State {}.is_valid() }

// Fails with 404 if there's no such language.
pub fn State.language(self, id: Str) -> Language {
  Language {
    id,
    grammar: error.found(@grammars.get(id)),
    exceptions: @exceptions,
    families: @families,
  }
}

// Returns the game as it stands at `now`. A pupil who isn't in it gets 404, as if it didn't exist.
pub fn State.game(self, id: Str, viewer: Viewer, now: Moment) -> Game {
  claim if succeeds { viewer.is_teacher or result.has_pupil(viewer.id) }

  var game = error.found(@games.get(id))
  if not (viewer.is_teacher or game.has_pupil(viewer.id)) { fail error.not_found() }
  game.catch_up(now)
  game
}

// Returns whether one of the language's exceptions or games needs one of these parts.
pub fn State.uses_any(self, language_id: Str, parts: Set<Text>) -> Bool {
  for row in @exceptions.all().under(language_id) {
    if row.key().1.split(',').any(part => parts.has(part)) { return true }
  }

  for row in @games.all_with_key(it => it.language, language_id) {
    if row.value().uses_any(parts) { return true }
  }

  false
}

// Returns whether one of the language's families names one of these parts.
pub fn State.names_any(self, language_id: Str, parts: Set<Text>) -> Bool {
  decisions = @families.all().under(language_id).values()
  decisions.any(decision => decision.family.groups.any(group => parts.has_any(group)))
}

// The time that a route which calls `update_games` is given. One family may have every team of 200
// games dealt again.
pub const update_time = 60s

// Brings a language's games into line with it. Call this in each change that edits the language.
pub fn State.update_games(edit self, language_id: Str, now: Moment) {
  claim if succeeds {
    every id: Text {
      is_updated((old @games).row(id), @games.row(id), language_id, @exceptions, @families, now)
    }
  }

  grammar = error.found(@grammars.get(language_id))
  language = Language { id: language_id, grammar, exceptions: @exceptions, families: @families }
  ids = @games.all_with_key(it => it.unfinished, language_id).keys()
  prove every id in ids { @games.row(id)?.language_id == language_id }
  var rng = fresh_rng()
  for done, id in ids {
    invariant every other: Text {
      if ids[..done].has(other) {
        is_updated(
          (old @games).row(other),
          @games.row(other),
          language_id,
          @exceptions,
          @families,
          now,
        )
      } else {
        @games.row(other) == (old @games).row(other)
      }
    }

    game = @games.get(id) else panic("an indexed game is missing")
    if updated(game, language, now, edit rng) is some(changed) { @games.put(id, changed) }
  }
}

// What `update_games` does to one row.
spec fn is_updated(
  was: Game?,
  row: Game?,
  language_id: Str,
  exceptions: Exceptions,
  families: Families,
  now: Moment,
) -> Bool {
  earlier = was else return row is none
  later = row else return false
  if earlier.language_id != language_id { return later == earlier }
  later.respects_rulings(exceptions, families)
    and (not earlier.awaits_teacher() or later == earlier or has_lost_nothing(earlier, later, now))
}

// Returns none if the game needn't be saved again.
fn updated(take game: Game, language: Language, now: Moment, edit rng: random.Rng) -> Game? {
  claim if game.language_id == language.id {
    is_updated(game, result else game, language.id, language.exceptions, language.families, now)
  }

  game.catch_up(now)
  if game.is_over() { return game }
  before = copy game
  game.follow_language(language, edit rng)
  if game != before { game } else { none }
}

// Has each game that an earlier version left running with no move open wait for a teacher, from now
// on. Call this before serving.
pub fn stop_stuck_games() {
  games = database.state().games
  ids = games.all_by(it => it.unfinished).keys()
  for id in ids.filter(id => games.read(id, game => game.runs_with_no_target()) == true) {
    database.change(rules.no_caller(), (state, tx) => state.update_game(id, tx.now))
  }
}

pub fn State.update_game(edit self, id: Str, now: Moment) {
  game = error.found(@games.get(id))
  var rng = fresh_rng()
  changed = updated(game, @language(game.language_id), now, edit rng) else return
  @games.put(id, changed)
}

pub fn fresh_rng() -> random.Rng { random.new(Random.below(Int.max_value())) }

pub State is saved_state.Stored {
  keeps_members = true

  fn rules(before: State, after: State, edit tx: Tx) {
    // A new table won't compile until it's listed here.
    State { grammars, exceptions, families, games } = after

    by_teacher = roles.is_teacher(tx.role)
    only_teachers = grammars.all_changes(before.grammars, (_, _, _) => by_teacher)
      and exceptions.all_changes(before.exceptions, (_, _, _) => by_teacher)
      and families.all_changes(before.families, (_, _, _) => by_teacher)
    tx.guard_rule("only teachers change a language", only_teachers)

    only_players = games.all_changes(before.games, (_, was, now) => {
      if by_teacher { return true }
      (some(game), some(_)) = (was, now) else return false

      // `stop_stuck_games` acts for nobody.
      game.has_pupil(tx.user_id) or (tx.user_id == "" and game.runs_with_no_target())
    })

    tx.guard_rule("a pupil only plays in their own games", only_players)

    are_teams_valid =
      games.all_changes(before.games, (_, _, saved) => saved?.has_valid_teams() != false)
    tx.guard_rule("a pupil is in one team at most, and a team has 1 to 100", are_teams_valid)

    are_team_changes_fair = games.all_changes(before.games, (_, was, now) => match (was, now) {
      (some(earlier), some(later)) if not later.has_same_pupils(earlier) =>
        by_teacher and has_same_points_and_time(earlier, later, tx.now)
      else => true
    })

    tx.guard_rule("only teachers change a team, and at no gain or cost", are_team_changes_fair)

    is_free = games.all_changes(before.games, (_, was, now) => match (was, now) {
      (some(earlier), some(later)) if earlier.awaits_teacher() =>
        has_lost_nothing(earlier, later, tx.now)
      else => true
    })

    kept_is_free = tx.keeps_rule("waiting for a teacher costs neither points nor time", is_free)
    proved require kept_is_free

    are_in_reach =
      after.all_affected_games(before, game => game.has_targets_in_reach(exceptions, families))
    tx.guard_rule("every target is in reach", are_in_reach)

    have_targets =
      games.all_changes(before.games, (_, _, saved) => saved?.runs_with_no_target() != true)
    tx.guard_rule("a game with no target to play for is over or waiting", have_targets)

    are_undecided =
      after.all_affected_games(before, game => not game.awaits_decided_form(exceptions, families))
    tx.guard_rule("no move waits on a form that has an exception or is rejected", are_undecided)

    // Only a change to the language is tested, since older data may have such a move.
    are_waits_needed = after.all_changed_languages(before, id => not after.has_needless_wait(id))
    tx.guard_rule("a change to a language ends each needless wait", are_waits_needed)

    has_room = games.all_new_values(
      before.games,
      game => game.language_id,
      id => games.count_by(it => it.language, id) <= 200,
    )
    tx.guard_rule(
      "a language has at most 200 games",
      has_room,
      message: "The language has too many games. Delete an old one.",
    )

    tx.guard_rule(
      "a language has at most 500 families",
      families.all_changes(before.families, (key, _, _) => families.count_under(key.0) <= 500),
      message: "The language has too many families. Withdraw one.",
    )

    tx.guard_rule(
      "there are at most 200 languages",
      grammars.size() <= 200,
      message: "The school has too many languages.",
    )

    // Every route has to prove these, so one that forgets to update the games can't be released.
    if not tx.skips_proof {
      proof games_ignore_other_families(before, after)
      proved require if before.is_valid() { after.is_valid() }
      proved require if before.is_valid() { are_in_reach and are_undecided }
    }
  }
}

// A change to one language's families does nothing to the games of another.
proof fn games_ignore_other_families(before: State, after: State) {
  claim every id: Text {
    if before.games.row(id) is some(game)
        and have_same_families(before.families, after.families, game.language_id) {
      game.respects_rulings(after.exceptions, after.families)
        == game.respects_rulings(after.exceptions, before.families)
    }
  } by {
    if before.games.row(id) is some(game) {
      game_ignores_other_families(game, after.exceptions, before.families, after.families)
    }
  }
}

spec fn have_same_families(one: Families, other: Families, language_id: Str) -> Bool {
  every key: (Text, Text) {
    if key.0 == language_id { identical(one.row(key), other.row(key)) }
  }
}

proof fn game_ignores_other_families(
  game: Game,
  exceptions: Exceptions,
  one: Families,
  other: Families,
) {
  claim if have_same_families(one, other, game.language_id) {
    game.respects_rulings(exceptions, one) == game.respects_rulings(exceptions, other)
  }

  if not have_same_families(one, other, game.language_id) { return }
  spec first = Rulings { language_id: game.language_id, exceptions, families: one }
  spec second = Rulings { language_id: game.language_id, exceptions, families: other }
  prove every verb: Verb {
    first.has_rejected_family(verb) == second.has_rejected_family(verb)
  }
}

// Tests each game that was saved since `before`, and each unfinished one whose language changed.
fn State.all_affected_games(self, before: State, passes: fn(Game) -> Bool) -> Bool {
  @games.all_changes(before.games, (_, _, saved) => if saved is some(game) {
    passes(game)
  } else {
    true
  }) and @all_changed_languages(before, id => @all_unfinished_games(id, passes))
}

fn State.all_unfinished_games(self, language_id: Str, passes: fn(Game) -> Bool) -> Bool {
  ids = @games.all_with_key(it => it.unfinished, language_id).keys()
  ids.all(id => @games.read(id, passes) != false)
}

fn State.all_changed_languages(self, before: State, passes: fn(Str) -> Bool) -> Bool {
  @grammars.all_changes(before.grammars, (id, _, _) => passes(id))
    and @exceptions.all_changes(before.exceptions, (key, _, _) => passes(key.0))
    and @families.all_changes(before.families, (key, _, _) => passes(key.0))
}

fn State.has_needless_wait(self, language_id: Str) -> Bool {
  language = @language(language_id) catch _ { return false }  // It has just been deleted.
  not @all_unfinished_games(language_id, game => not game.waits_needlessly(language))
}

// No time has been used, and a decision starts a whole day from now. A route that forgot to catch
// the clock up would charge for the wait.
fn has_lost_nothing(waiting: Game, later: Game, now: Moment) -> Bool {
  moves_made = later.moves.size - waiting.moves.size
  is_same_wait = later.held is not none or (waiting.is_stuck and later.is_stuck)
  time_owed = if is_same_wait { waiting.clock.time_left } else { turn_length }
  later.clock.as_of == now
    and later.clock.time_left == time_owed
    and later.clock.turn == waiting.clock.turn + moves_made
    and later.team_at(waiting.clock.turn).score >= waiting.team_to_move().score
}

// The scores and the clock are what they'd be by now if the game had been left alone.
fn has_same_points_and_time(take earlier: Game, later: Game, now: Moment) -> Bool {
  earlier.catch_up(now)
  later.clock == earlier.clock
    and later.teams.map(team => team.score) == earlier.teams.map(team => team.score)
}
