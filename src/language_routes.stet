// The routes by which curriculum writers enter a language's grammar, and anyone looks up its forms.
import error
import json { Json }
import server/http { Created, Reply, Request, Response, SignedIn, Staff }
import server/verbs { Verbs }
import ./grammar { Grammar }
import ./language { Form }
import ./paging { Page, Wanted }
import ./state { database }
import ./verb { Verb }

pub fn add_routes(edit router: http.Router<Text>) {
  router.read("GET /languages", list)
  router.read("GET /languages/:id", show)
  router.read("GET /languages/:id/forms/:parts", show_form)
  router.with(http.Options { max_body: 2_000_000 }, group => {
    // allow(mass-assignment): every field of a Grammar is the writer's to set.
    group.write("POST /languages", create)
  })
}

data Summary is Json { id: Text, name: Text }

fn list(_: SignedIn<Text>, request: Request, wanted: Wanted) -> Page<Summary> {
  database.read(request, state => {
    Page(state.grammars.all()
      .page(wanted.from, wanted.limit, (id, grammar) => Summary { id, name: grammar.name }))
  })
}

fn show(_: SignedIn<Text>, request: Request, id: Str) -> Grammar {
  database.read(request, state => error.found(state.grammars.get(id)))
}

fn show_form(_: SignedIn<Text>, request: Request, id: Str, parts: Str) -> Form {
  database.read(request, state => {
    language = state.language(id)
    language.form(Verb.parse(language.grammar, parts))
  })
}

fn create(teacher: Staff<Text>, request: Request, grammar: Grammar) -> Response {
  grammar.validate()
  database.write(request, teacher, (state, tx) => {
    id = tx.new_id()
    state.grammars.insert(id, grammar)
    Created(Summary { id, name: grammar.name }).respond()
  })
}
