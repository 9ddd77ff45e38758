// The routes by which teachers record exceptions, which is also how they decide a held move.
import error
import server/http { Request, Response, SignedIn, Staff }
import server/verbs { Verbs }
import ./language { Exception, Form }
import ./paging { Page, Wanted }
import ./state { database, update_time }
import ./verb { Verb }

pub fn add_routes(edit router: http.Router<Text>) {
  router.read("GET /languages/:id/exceptions", list)

  router.with(http.Options { cpu: update_time, time_limit: update_time }, group => {
    // allow(mass-assignment): every field of an Exception is the teacher's to set.
    group.write("PUT /languages/:id/exceptions/:parts", record)
    group.write("DELETE /languages/:id/exceptions/:parts", withdraw)
  })
}

fn list(_: SignedIn<Text>, request: Request, id: Str, wanted: Wanted) -> Page<Form> {
  database.read(request, state => {
    language = state.language(id)
    rows = state.exceptions.all().under(id)
    Page(rows.page(wanted.from, wanted.limit, ((_, key), _) => {
      language.form(Verb.parse(language.grammar, key))
    }))
  })
}

fn record(
  teacher: Staff<Text>,
  request: Request,
  id: Str,
  parts: Str,
  exception: Exception,
) -> Response {
  database.write(request, teacher, (state, tx) => {
    verb = Verb.parse(state.language(id).grammar, parts)
    state.exceptions.put((id, verb.key()), exception)
    state.update_games(id, tx.now)
    http.json_of(200, state.language(id).form(verb))
  })
}

fn withdraw(teacher: Staff<Text>, request: Request, id: Str, parts: Str) -> Response {
  database.write(request, teacher, (state, tx) => {
    verb = Verb.parse(state.language(id).grammar, parts)
    if not state.exceptions.has((id, verb.key())) { fail error.not_found() }
    state.exceptions.remove((id, verb.key()))
    state.update_games(id, tx.now)
    http.empty(204)
  })
}
