// The routes by which teachers record exceptions, which is also how they decide a held move.
import error
import json { Json }
import server/http { Request, Response, SignedIn, Staff }
import server/verbs { Verbs }
import ./language { Exception, Form }
import ./paging { Page, Wanted }
import ./state { database }
import ./verb { Verb }

pub fn add_routes(edit router: http.Router<Text>) {
  router.read("GET /doubts", list_doubts)
  router.read("GET /languages/:id/exceptions", list)

  // allow(mass-assignment): every field of an Exception is the teacher's to set.
  router.write("PUT /languages/:id/exceptions/:parts", record)
  router.write("DELETE /languages/:id/exceptions/:parts", withdraw)
}

data Awaiting is Json {
  game: Text,
  language: Text,
  team: Text,
  since: Moment,
  question: Text?,
  form: Form,
}

// The moves that are waiting for a teacher, oldest first.
fn list_doubts(_: Staff<Text>, request: Request, wanted: Wanted) -> Page<Awaiting> {
  database.read(request, state => {
    Page(state.games.all_by(it => it.held_since).page(wanted.from, wanted.limit, (id, game) => {
      held = game.held else panic("a game with no held move is indexed as having one")
      Awaiting {
        game: id,
        language: game.language_id,
        team: game.team_to_move().name,
        since: held.since,
        question: held.question,
        form: state.language(game.language_id).form(game.verb.changed(held.piece)),
      }
    }))
  })
}

fn list(_: SignedIn<Text>, request: Request, id: Str, wanted: Wanted) -> Page<Form> {
  database.read(request, state => {
    language = state.language(id)
    rows = state.exceptions.all().under(id)
    Page(rows.page(wanted.from, wanted.limit, ((_, key), _) => {
      language.form(Verb.parse(language.grammar, key))
    }))
  })
}

fn record(
  teacher: Staff<Text>,
  request: Request,
  id: Str,
  parts: Str,
  exception: Exception,
) -> Response {
  database.write(request, teacher, (state, tx) => {
    verb = Verb.parse(state.language(id).grammar, parts)
    state.exceptions.put((id, verb.key()), exception)
    state.update_games(id, tx.now)
    http.json_of(200, state.language(id).form(verb))
  })
}

fn withdraw(teacher: Staff<Text>, request: Request, id: Str, parts: Str) -> Response {
  database.write(request, teacher, (state, tx) => {
    verb = Verb.parse(state.language(id).grammar, parts)
    if not state.exceptions.has((id, verb.key())) { fail error.not_found() }
    state.exceptions.remove((id, verb.key()))
    state.update_games(id, tx.now)
    http.empty(204)
  })
}
