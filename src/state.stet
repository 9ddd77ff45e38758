// The stored data, and how a language's games are kept in line with it.
part state/rules, state/repair, state/proofs

import error
import random
import server/rules
import server/saved_state { Tx }
import server/store
import ./family { Families }
import ./game { Game }
import ./grammar { Grammar }
import ./language { Exceptions, Language, Rulings }
import ./roles { Viewer }
import ./turn_clock { turn_length }
import ./verb { Verb }

// `unfinished` is by language too. It has a game that ran out of time until that's next saved.
pub data GameIndexes {
  language: store.Index<Text>,
  unfinished: store.Index<Text>,
  pupil: store.Index<Text>,
  held_since: store.Index<Moment>,
}

pub GameIndexes is store.Indexes<Text, Game> {
  fn add_keys(edit self, _id: Text, game: Game) {
    claim every key: Text {
      is_added = key == game.language_id and not game.is_over()
      @unfinished.has(key) == (is_added or (old @unfinished).has(key))
    }

    claim every key: Text {
      @language.has(key) == (key == game.language_id or (old @language).has(key))
    }

    @language.add(game.language_id)
    if not game.is_over() { @unfinished.add(game.language_id) }
    if game.held is some(held) { @held_since.add(held.since) }
    for team in game.teams {
      for pupil in team.pupils { @pupil.add(pupil) }
    }
  }
}

pub type State {
  pub grammars: store.Table<Text, Grammar> = store.Table(),  // by the language's id
  pub exceptions: Exceptions = store.Table(),
  pub families: Families = store.Table(),
  pub games: store.Table<Text, Game, store.InMemory, GameIndexes> = store.Table(),
}

pub State is store.Tables

pub const database = saved_state.Database<State>.new()

// Fails with 404 if there's no such language.
pub fn State.language(self, id: Str) -> Language {
  Language {
    id,
    grammar: error.found(@grammars.get(id)),
    exceptions: @exceptions,
    families: @families,
  }
}

// Returns the game as it stands at `now`. A pupil who isn't in it gets 404, as if it didn't exist.
pub fn State.game(self, id: Str, viewer: Viewer, now: Moment) -> Game {
  claim if succeeds { viewer.is_teacher or result.has_pupil(viewer.id) }

  var game = error.found(@games.get(id))
  if not (viewer.is_teacher or game.has_pupil(viewer.id)) { fail error.not_found() }
  game.catch_up(now)
  game
}

// Returns whether one of the language's exceptions or games needs one of these parts.
pub fn State.uses_any(self, language_id: Str, parts: Set<Text>) -> Bool {
  for row in @exceptions.all().under(language_id) {
    if row.key().1.split(',').any(part => parts.has(part)) { return true }
  }

  for row in @games.all_with_key(it => it.language, language_id) {
    if row.value().uses_any(parts) { return true }
  }

  false
}

// Returns whether one of the language's families names one of these parts.
pub fn State.names_any(self, language_id: Str, parts: Set<Text>) -> Bool {
  decisions = @families.all().under(language_id).values()
  decisions.any(decision => decision.family.groups.any(group => parts.has_any(group)))
}

// The time that a route which calls `update_games` is given. One family may have every team of 200
// games dealt again.
pub const update_time = 60s

// Brings a language's games into line with it. Call this in each change that edits the language.
pub fn State.update_games(edit self, language_id: Str, now: Moment) {
  claim if succeeds {
    every id: Text {
      is_updated((old @games).row(id), @games.row(id), language_id, @exceptions, @families, now)
    }
  }

  // `@language` would borrow all of the state, and so keep the loop from saving a game. Calling it
  // for each game instead would copy the grammar each time.
  grammar = error.found(@grammars.get(language_id))
  language = Language { id: language_id, grammar, exceptions: @exceptions, families: @families }
  ids = @games.all_with_key(it => it.unfinished, language_id).keys()
  prove every id in ids { @games.row(id)?.language_id == language_id }
  var rng = fresh_rng()
  for done, id in ids {
    invariant every other: Text {
      if ids[..done].has(other) {
        is_updated(
          (old @games).row(other),
          @games.row(other),
          language_id,
          @exceptions,
          @families,
          now,
        )
      } else {
        @games.row(other) == (old @games).row(other)
      }
    }

    game = @games.get(id) else panic("an indexed game is missing")
    if updated(game, language, now, edit rng) is some(changed) { @games.put(id, changed) }
  }
}

// What `update_games` does to one row.
spec fn is_updated(
  was: Game?,
  row: Game?,
  language_id: Str,
  exceptions: Exceptions,
  families: Families,
  now: Moment,
) -> Bool {
  earlier = was else return row is none
  later = row else return false
  if earlier.language_id != language_id { return later == earlier }
  later.respects_rulings(exceptions, families)
    and (not earlier.awaits_teacher() or later == earlier or has_lost_nothing(earlier, later, now))
}

// Returns none if the game needn't be saved again.
fn updated(take game: Game, language: Language, now: Moment, edit rng: random.Rng) -> Game? {
  claim if game.language_id == language.id {
    is_updated(game, result else game, language.id, language.exceptions, language.families, now)
  }

  game.catch_up(now)
  if game.is_over() { return game }
  before = copy game
  game.follow_language(language, edit rng)
  if game != before { game } else { none }
}

pub fn fresh_rng() -> random.Rng { random.new(Random.below(Int.max_value())) }
