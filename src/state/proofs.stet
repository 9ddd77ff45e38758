// What's proved of every stored game, and the steps that the proof needs.
part of state

// No game has a target that's cut off, or a move that waits for a decision which has been made.
spec fn State.is_valid(self) -> Bool {
  every id: Text {
    if @games.row(id) is some(game) { game.respects_rulings(@exceptions, @families) }
  }
}

pub proof fn new_state_is_valid() { claim State {}.is_valid() }

// A change to one language's families does nothing to the games of another.
proof fn games_ignore_other_families(before: State, after: State) {
  claim every id: Text {
    if before.games.row(id) is some(game)
        and have_same_families(before.families, after.families, game.language_id) {
      game.respects_rulings(after.exceptions, after.families)
        == game.respects_rulings(after.exceptions, before.families)
    }
  } by {
    if before.games.row(id) is some(game) {
      game_ignores_other_families(game, after.exceptions, before.families, after.families)
    }
  }
}

spec fn have_same_families(one: Families, other: Families, language_id: Str) -> Bool {
  every key: (Text, Text) {
    if key.0 == language_id { identical(one.row(key), other.row(key)) }
  }
}

proof fn game_ignores_other_families(
  game: Game,
  exceptions: Exceptions,
  one: Families,
  other: Families,
) {
  claim if have_same_families(one, other, game.language_id) {
    game.respects_rulings(exceptions, one) == game.respects_rulings(exceptions, other)
  }

  if not have_same_families(one, other, game.language_id) { return }
  spec first = Rulings { language_id: game.language_id, exceptions, families: one }
  spec second = Rulings { language_id: game.language_id, exceptions, families: other }
  prove every verb: Verb {
    first.has_rejected_family(verb) == second.has_rejected_family(verb)
  }
}
