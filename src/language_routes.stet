// The routes by which curriculum writers enter a language's grammar, and anyone looks up its forms.
import error
import json { Json }
import server/http { Created, Reply, Request, Response, SignedIn, Staff }
import server/verbs { Verbs }
import ./grammar { Grammar }
import ./language { Form }
import ./paging { Page, Wanted }
import ./state { database, update_time }
import ./verb { Verb }

pub fn add_routes(edit router: http.Router<Text>) {
  router.read("GET /languages", list)
  router.read("GET /languages/:id", show)
  router.read("GET /languages/:id/forms/:parts", show_form)
  router.write("DELETE /languages/:id", delete)

  // This has room for the largest valid grammar, unless much of its text is escaped.
  router.with(http.Options { max_body: 16_000_000, cpu: 5s }, group => {
    // allow(mass-assignment): the writer sets every field but `revision`, which is replaced.
    group.write("POST /languages", create)

    group.with(http.Options { cpu: update_time, time_limit: update_time }, slow => {
      // allow(mass-assignment): as above.
      slow.write("PUT /languages/:id", revise)
    })
  })
}

data Summary is Json { id: Text, name: Text }

fn list(_: SignedIn<Text>, request: Request, wanted: Wanted) -> Page<Summary> {
  database.read(request, state => {
    Page(state.grammars.all()
      .page(wanted.from, wanted.limit, (id, grammar) => Summary { id, name: grammar.name }))
  })
}

fn show(_: SignedIn<Text>, request: Request, id: Str) -> Grammar {
  database.read(request, state => error.found(state.grammars.get(id)))
}

fn show_form(_: SignedIn<Text>, request: Request, id: Str, parts: Str) -> Form {
  database.read(request, state => {
    language = state.language(id)
    language.form(Verb.parse(language.grammar, parts))
  })
}

fn create(teacher: Staff<Text>, request: Request, grammar: Grammar) -> Response {
  grammar.validate()
  database.write(request, teacher, (state, tx) => {
    id = tx.new_id()
    state.grammars.insert(id, Grammar { ..grammar, revision: 1 })
    Created(Summary { id, name: grammar.name }).respond()
  })
}

// `revised` has the revision that its writer began from, so that it can't undo a colleague's work.
fn revise(teacher: Staff<Text>, request: Request, id: Str, revised: Grammar) -> Response {
  revised.validate()
  database.write(request, teacher, (state, tx) => {
    current = error.found(state.grammars.get(id))
    if revised.revision != current.revision {
      fail error.conflict("This isn't an edit of the latest revision.", code: "stale_revision")
    }

    if state.uses_any(id, current.parts_dropped_by(revised)) {
      fail error.conflict("A game or an exception needs the old parts and slots.", code: "in_use")
    }

    if state.names_any(id, current.parts_moved_by(revised)) {
      fail error.conflict("A family names a part that's removed or moved.", code: "in_use")
    }

    saved = Grammar { ..revised, revision: current.revision + 1 }
    state.grammars.put(id, saved)
    state.update_games(id, tx.now)
    http.json_of(200, saved)
  })
}

fn delete(teacher: Staff<Text>, request: Request, id: Str) -> Response {
  database.write(request, teacher, (state, _) => {
    if not state.grammars.has(id) { fail error.not_found() }
    if state.games.count_by(it => it.language, id) > 0 {
      fail error.conflict("The language still has games.", code: "in_use")
    }

    state.grammars.remove(id)
    _ = state.exceptions.remove_range(:under(id))
    _ = state.families.remove_range(:under(id))
    http.empty(204)
  })
}
