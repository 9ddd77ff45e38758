// The routes for accounts. Nobody signs themselves up: the admin adds teachers, and teachers add
// pupils.
import error
import json { Json }
import server/account { Password }
import server/http { Anyone, Created, NoLimit, Reply, Request, Response, SignedIn, Staff }
import server/members { Member }
import server/verbs { Verbs }
import ./paging { Page, Wanted }
import ./roles { Role }
import ./state { database }

pub fn add_routes(edit router: http.Router<Text>) {
  router.write("POST /logout", log_out)
  router.read("GET /people", list)
  router.write("DELETE /people/:id", remove)

  // These hash a password, so they get a longer time limit.
  router.with(members.slow, group => {
    group.write("POST /login", log_in)
    group.write("POST /people", add)
    group.write("PUT /people/:id/password", reset_password)
    group.write("PUT /me/password", change_password)
  })
}

// server/members limits guesses itself.
fn log_in(_: Anyone<NoLimit>, request: Request) -> Response {
  members.log_in_by_name(request, database)
}

fn log_out(caller: SignedIn<Text>, request: Request) -> Response {
  members.log_out(request, caller, database)
}

fn list(_: Staff<Text>, wanted: Wanted) -> Page<Member> {
  Page(database.members().list(wanted.from, wanted.limit))
}

data NewPerson is Json { name: Text, password: Text, role: Role }

fn add(staff: Staff<Text>, request: Request, new: NewPerson) -> Response {
  if new.role.rank >= staff.role { fail error.forbidden(code: "outranked") }
  hash = members.hash_password(new.password, database)
  database.write(request, staff, (_, tx) => {
    added = members.add_account(edit tx, new.name, hash, database)
    members.set_role(edit tx, added.id, new.role.rank, members.as_staff(staff), database)
    Created(Member { ..added.to_member(), role: new.role.rank }).respond()
  })
}

// `as_staff` only covers people of a lower role, here and in `reset_password`.
fn remove(staff: Staff<Text>, request: Request, id: Str) -> Response {
  database.write(request, staff, (_, tx) => {
    members.remove_account(edit tx, id, members.as_staff(staff), database)
    http.empty(204)
  })
}

data Reset is Json { password: Text }

fn reset_password(staff: Staff<Text>, request: Request, id: Str, reset: Reset) -> Response {
  hash = members.hash_password(reset.password, database)
  database.write(request, staff, (_, tx) => {
    members.set_password(edit tx, id, hash, members.as_staff(staff), database)
    http.empty(204)
  })
}

data PasswordChange is Json { old_password: Password, password: Password }

fn change_password(caller: SignedIn<Text>, request: Request, change: PasswordChange) -> Response {
  members.new_password(
    request,
    caller,
    change.old_password,
    change.password,
    database,
    (_, member) => { http.json_of(200, member) },
  )
}
