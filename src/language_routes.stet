// The routes by which curriculum writers enter a language's grammar.
import json { Json }
import server/http { Created, Reply, Request, Response, Staff }
import server/verbs { Verbs }
import ./grammar { Grammar }
import ./state { database }

pub fn add_routes(edit router: http.Router<Text>) {
  router.with(http.Options { max_body: 2_000_000 }, group => {
    // allow(mass-assignment): every field of a Grammar is the writer's to set.
    group.write("POST /languages", create)
  })
}

data Summary is Json { id: Text, name: Text }

fn create(teacher: Staff<Text>, request: Request, grammar: Grammar) -> Response {
  grammar.validate()
  database.write(request, teacher, (state, tx) => {
    id = tx.new_id()
    state.grammars.insert(id, grammar)
    Created(Summary { id, name: grammar.name }).respond()
  })
}
