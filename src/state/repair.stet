// Repairs the games that an earlier version left with no move open. It took away their targets and
// let their clocks run, where this version has such a game wait for a teacher.
part of state

// Has each of those games wait, from the turn that it has reached. Call this before serving.
pub fn repair_older_games() {
  games = database.state().games
  ids = games.all_by(it => it.unfinished).keys()
  for id in ids.filter(id => games.read(id, game => game.runs_with_no_target()) == true) {
    database.change(rules.no_caller(), (state, tx) => state.repair_game(id, tx.now))
  }
}

// Bringing the game into line with its language finds that no move is open.
fn State.repair_game(edit self, id: Str, now: Moment) {
  game = error.found(@games.get(id))
  var rng = fresh_rng()
  changed = updated(game, @language(game.language_id), now, edit rng) else return
  @games.put(id, changed)
}

// The repair acts for nobody, and this is all that such a change may do to games. Another rule
// refuses to save a game that runs with no target, so only an earlier version's can pass.
fn guard_repair(before: State, after: State, edit tx: Tx) {
  is_repair = after.only_edits_games(before, game => game.runs_with_no_target())
  tx.guard_rule("a change for nobody only repairs an earlier version's games", is_repair)
}
