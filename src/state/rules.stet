// The rules that every change to the store has to pass. state.tests breaks each on purpose.
part of state

pub State is saved_state.Stored {
  keeps_members = true

  fn rules(before: State, after: State, edit tx: Tx) {
    // A new table won't compile until it's listed here.
    State { grammars: _, exceptions: _, families: _, games: _ } = after

    guard_permissions(before, after, edit tx)
    guard_teams(before, after, edit tx)

    // These three are proved of every route too, which can't be asked for from inside a helper.
    is_free = after.are_waits_free(before, tx.now)
    kept_is_free = tx.keeps_rule("waiting for a teacher costs neither points nor time", is_free)
    proved require kept_is_free

    are_in_reach = after.are_targets_in_reach(before)
    tx.guard_rule("every target is in reach", are_in_reach)

    are_undecided = after.are_held_forms_undecided(before)
    tx.guard_rule("no move waits on a form that has an exception or is rejected", are_undecided)

    guard_against_idle_games(before, after, edit tx)
    guard_limits(before, after, edit tx)

    // Every route has to prove these, so one that forgets to update the games can't be released.
    if not tx.skips_proof {
      proof games_ignore_other_families(before, after)
      proved require if before.is_valid() { after.is_valid() }
      proved require if before.is_valid() { are_in_reach and are_undecided }
    }
  }
}

fn guard_permissions(before: State, after: State, edit tx: Tx) {
  if roles.is_teacher(tx.role) { return }

  are_languages_alone = after.all_changed_languages(before, _ => false)
  tx.guard_rule("only teachers change a language", are_languages_alone)

  if tx.user_id == "" {
    guard_repair(before, after, edit tx)
  } else {
    are_own_games = after.only_edits_games(before, game => game.has_pupil(tx.user_id))
    tx.guard_rule("a pupil only plays in their own games", are_own_games)
  }
}

fn guard_teams(before: State, after: State, edit tx: Tx) {
  are_valid = after.all_saved_games(before, game => game.has_valid_teams())
  tx.guard_rule("a pupil is in one team at most, and a team has 1 to 100", are_valid)

  are_changes_fair = after.games.all_changes(before.games, (_, was, saved) => match (was, saved) {
    (some(earlier), some(later)) if not later.has_same_pupils(earlier) =>
      roles.is_teacher(tx.role) and has_same_points_and_time(earlier, later, tx.now)
    else => true
  })

  tx.guard_rule("only teachers change a team, and at no gain or cost", are_changes_fair)
}

fn guard_against_idle_games(before: State, after: State, edit tx: Tx) {
  have_targets = after.all_saved_games(before, game => not game.runs_with_no_target())
  tx.guard_rule("a game with no target to play for is over or waiting", have_targets)

  // Only a change to the language is tested, since older data may have such a move.
  are_needed = after.all_changed_languages(before, id => not after.has_needless_wait(id))
  tx.guard_rule("a change to a language ends each needless wait", are_needed)
}

fn guard_limits(before: State, after: State, edit tx: Tx) {
  State { grammars, families, games, .. } = after

  has_room = games.all_new_values(
    before.games,
    game => game.language_id,
    id => games.count_by(it => it.language, id) <= 200,
  )
  tx.guard_rule(
    "a language has at most 200 games",
    has_room,
    message: "The language has too many games. Delete an old one.",
  )

  tx.guard_rule(
    "a language has at most 500 families",
    families.all_changes(before.families, (key, _, _) => families.count_under(key.0) <= 500),
    message: "The language has too many families. Withdraw one.",
  )

  tx.guard_rule(
    "there are at most 200 languages",
    grammars.size() <= 200,
    message: "The school has too many languages.",
  )
}

fn State.are_targets_in_reach(self, before: State) -> Bool {
  @all_affected_games(before, game => game.has_targets_in_reach(@exceptions, @families))
}

fn State.are_held_forms_undecided(self, before: State) -> Bool {
  @all_affected_games(before, game => not game.awaits_decided_form(@exceptions, @families))
}

fn State.are_waits_free(self, before: State, now: Moment) -> Bool {
  @games.all_changes(before.games, (_, was, saved) => match (was, saved) {
    (some(earlier), some(later)) if earlier.awaits_teacher() =>
      has_lost_nothing(earlier, later, now)
    else => true
  })
}

fn State.has_needless_wait(self, language_id: Str) -> Bool {
  language = @language(language_id) catch _ { return false }  // It has just been deleted.
  not @all_unfinished_games(language_id, game => not game.waits_needlessly(language))
}

// No time has been used, and a decision starts a whole day from now. A route that forgot to catch
// the clock up would charge for the wait.
fn has_lost_nothing(waiting: Game, later: Game, now: Moment) -> Bool {
  moves_made = later.moves.size - waiting.moves.size
  is_same_wait = later.held is not none or (waiting.is_stuck and later.is_stuck)
  time_owed = if is_same_wait { waiting.clock.time_left } else { turn_length }
  later.clock.as_of == now
    and later.clock.time_left == time_owed
    and later.clock.turn == waiting.clock.turn + moves_made
    and later.team_at(waiting.clock.turn).score >= waiting.team_to_move().score
}

// The scores and the clock are what they'd be by now if the game had been left alone.
fn has_same_points_and_time(take earlier: Game, later: Game, now: Moment) -> Bool {
  earlier.catch_up(now)
  later.clock == earlier.clock
    and later.teams.map(team => team.score) == earlier.teams.map(team => team.score)
}

// Returns whether no game was added or removed since `before`, and each that was edited had passed.
fn State.only_edits_games(self, before: State, passes: fn(Game) -> Bool) -> Bool {
  @games.all_changes(before.games, (_, was, saved) => {
    was is some(game) and saved is not none and passes(game)
  })
}

fn State.all_saved_games(self, before: State, passes: fn(Game) -> Bool) -> Bool {
  @games.all_changes(before.games, (_, _, saved) => if saved is some(game) {
    passes(game)
  } else {
    true
  })
}

// Tests each game that was saved since `before`, and each unfinished one whose language changed.
fn State.all_affected_games(self, before: State, passes: fn(Game) -> Bool) -> Bool {
  @all_saved_games(before, passes)
    and @all_changed_languages(before, id => @all_unfinished_games(id, passes))
}

fn State.all_unfinished_games(self, language_id: Str, passes: fn(Game) -> Bool) -> Bool {
  ids = @games.all_with_key(it => it.unfinished, language_id).keys()
  ids.all(id => @games.read(id, passes) != false)
}

fn State.all_changed_languages(self, before: State, passes: fn(Str) -> Bool) -> Bool {
  @grammars.all_changes(before.grammars, (id, _, _) => passes(id))
    and @exceptions.all_changes(before.exceptions, (key, _, _) => passes(key.0))
    and @families.all_changes(before.families, (key, _, _) => passes(key.0))
}
