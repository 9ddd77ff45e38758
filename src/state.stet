// The stored data, and the rules that every change to it has to pass.
import error
import server/saved_state { Tx }
import server/store
import ./grammar { Grammar }
import ./language { Exceptions, Language }
import ./roles

pub type State {
  pub grammars: store.Table<Text, Grammar> = store.Table(),  // by the language's id
  pub exceptions: Exceptions = store.Table(),
}

pub State is store.Tables

pub const database = saved_state.Database<State>.new()

// Fails with 404 if there's no such language.
pub fn State.language(self, id: Str) -> Language {
  Language { id, grammar: error.found(@grammars.get(id)), exceptions: @exceptions }
}

pub State is saved_state.Stored {
  keeps_members = true

  fn rules(before: State, after: State, edit tx: Tx) {
    State { grammars, exceptions } = after  // A new table won't compile until it's listed here.

    by_teacher = roles.is_teacher(tx.role)
    only_teachers = grammars.all_changes(before.grammars, (_, _, _) => by_teacher)
      and exceptions.all_changes(before.exceptions, (_, _, _) => by_teacher)
    tx.guard_rule("only teachers change a language", only_teachers)

    tx.guard_rule(
      "there are at most 200 languages",
      grammars.size() <= 200,
      message: "The school has too many languages.",
    )
  }
}
