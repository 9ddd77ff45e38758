// The route that lists what teachers have to decide: waiting moves, doubtful words, and games with
// no move open.
import json { Json }
import server/http { Request, Staff }
import server/verbs { Verbs }
import ./game { asked }
import ./language { Form, Language }
import ./paging { Page, PageSize, Wanted }
import ./state { State, database }

pub fn add_routes(edit router: http.Router<Text>) {
  // This may spell every game's word, which takes minutes if each of 200 grammars is the largest.
  router.with(http.Options { time_limit: 10m }, group => group.read("GET /doubts", list_doubts))
}

// A waiting move, or else a word that's doubtful or has no move open. A word has no `team`, `since`
// or `question`.
data Undecided is Json {
  game: Text,
  language: Text,
  team: Text? = none,
  since: Moment? = none,
  question: Text? = none,
  form: Form,
  no_move_open: Bool? = none,
}

// A cursor starts with this once the waiting moves are behind it.
const among_words = "words."

// The moves that are waiting for a teacher, and then the words that are doubtful or stuck.
fn list_doubts(_: Staff<Text>, request: Request, wanted: Wanted) -> Page<Undecided> {
  database.read(request, state => {
    if wanted.from.strip_prefix(among_words) is some(cursor) {
      return doubtful_or_stuck_words(state, cursor, wanted.limit)
    }

    moves = waiting_moves(state, wanted)
    if moves.next is not none { return moves }
    room = PageSize.of(wanted.limit - moves.items.size) else {
      has_words = not doubtful_or_stuck_words(state, "", 1).items.is_empty()
      return Page { items: moves.items, next: if has_words { among_words } else { none } }
    }

    words = doubtful_or_stuck_words(state, "", room)
    Page { items: moves.items + words.items, next: words.next }
  })
}

// Oldest first.
fn waiting_moves(state: State, wanted: Wanted) -> Page<Undecided> {
  Page(state.games.all_by(it => it.held_since).page(wanted.from, wanted.limit, (id, game) => {
    held = game.held else panic("a game with no held move is indexed as having one")
    Undecided {
      game: id,
      language: game.language_id,
      team: game.team_to_move().name,
      since: held.since,
      question: asked(held.question),
      form: state.language(game.language_id).form(game.verb.changed(held.piece)),
    }
  }))
}

// Nothing saved says that a word is doubtful, so this spells every game's. It goes a language at a
// time, so that each grammar is copied once.
fn doubtful_or_stuck_words(state: State, cursor: Str, limit: PageSize) -> Page<Undecided> {
  var latest: Language? = none
  page = state.games.all_by(it => it.language).page<Undecided>(cursor, limit, (id, game) => {
    if latest?.id != game.language_id { latest = state.language(game.language_id) }
    form = (latest else panic("it was just read")).form(game.verb)
    if form.status is not :doubtful and not game.is_stuck { return none }
    no_move_open = if game.is_stuck { some(true) } else { none }
    Undecided { game: id, language: game.language_id, form, no_move_open }
  })

  Page { items: page.items, next: page.next.map(next => "{among_words}{next}") }
}
