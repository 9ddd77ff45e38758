// The routes by which teachers decide a whole family of verbs.
import error
import format { Flat }
import json { Json }
import server/http { Request, Response, SignedIn, Staff }
import server/verbs { Verbs }
import ./family { Decision, Family, Verdict }
import ./paging { Page, Wanted }
import ./state { database, update_time }

pub fn add_routes(edit router: http.Router<Text>) {
  router.read("GET /languages/:id/families", list)

  // This has room for 50 of the longest shapes, even if they're decomposed and escaped.
  options = http.Options { max_body: 500_000, cpu: update_time, time_limit: update_time }
  router.with(options, group => {
    // allow(mass-assignment): every field of a Verdict is the teacher's to set.
    group.write("PUT /languages/:id/families/:parts", record)
    group.write("DELETE /languages/:id/families/:parts", withdraw)
  })
}

data FamilyView is Json { family: Text, verdict: Flat<Verdict> }

fn list(_: SignedIn<Text>, request: Request, id: Str, wanted: Wanted) -> Page<FamilyView> {
  database.read(request, state => {
    if not state.grammars.has(id) { fail error.not_found() }
    rows = state.families.all().under(id)
    Page(rows.page(wanted.from, wanted.limit, ((_, name), decision) => {
      FamilyView { family: name, verdict: Flat(decision.verdict) }
    }))
  })
}

fn record(
  teacher: Staff<Text>,
  request: Request,
  id: Str,
  parts: Str,
  verdict: Verdict,
) -> Response {
  database.write(request, teacher, (state, tx) => {
    decision = Decision(Family.parse(state.language(id).grammar, parts), verdict)
    name = decision.family.name()
    state.families.put((id, name), Frozen.of(decision))
    state.update_games(id, tx.now)
    http.json_of(200, FamilyView { family: name, verdict: Flat(verdict) })
  })
}

fn withdraw(teacher: Staff<Text>, request: Request, id: Str, parts: Str) -> Response {
  database.write(request, teacher, (state, tx) => {
    name = Family.parse(state.language(id).grammar, parts).name()
    if not state.families.has((id, name)) { fail error.not_found() }
    state.families.remove((id, name))
    state.update_games(id, tx.now)
    http.empty(204)
  })
}
