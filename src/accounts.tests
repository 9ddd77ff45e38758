import server/scenarios { anonymous }
import ./roles { Role }
import ./school { Class, enroll, signed_in, try_to_enroll, with_server }

with scenarios

test "people add only those of a lower role" {
  with_server(() => {
    head = signed_in("head")
    teacher = enroll(head, "tess", :teacher).client
    pupil = enroll(teacher, "ann", :pupil).client
    expect try_to_enroll(head, "new", :admin).status() == 403
    expect try_to_enroll(teacher, "new", :teacher).status() == 403
    expect try_to_enroll(pupil, "new", :pupil).status() == 403
    expect try_to_enroll(teacher, "ann", :pupil).status() == 409
    expect teacher.get("/people").int_at("items.size") == 3
    expect pupil.get("/people").status() == 403
  })
}

// The access test can't try a new admin, since it only copies requests that work.
test "an account exists afterward only if it was added by someone who outranks it" {
  with_server(() => {
    head = signed_in("head")
    callers = [enroll(head, "ann", :pupil).client, enroll(head, "tess", :teacher).client, head]
    allowed = ["tess-pupil", "head-pupil", "head-teacher"]
    for role in Role.all {
      expect try_to_enroll(anonymous(), "stranger-{role.name}", role).status() == 401
      for caller in callers {
        name = "{caller.name}-{role.name}"
        expect try_to_enroll(caller, name, role).status()
          == if allowed.has(name) { 201 } else { 403 }
        expect head.get("/people").contains(name) == allowed.has(name)
      }
    }

    expect head.get("/people").int_at("items.size") == callers.size + allowed.size
  })
}

test "a teacher resets or removes a pupil's account, but not a colleague's" {
  with_server(() => {
    head = signed_in("head")
    (teacher, colleague) = (enroll(head, "tess", :teacher).client, enroll(head, "tom", :teacher))
    ann = enroll(teacher, "ann", :pupil)
    reset = `{"password":"a fresh secret"}`
    expect teacher.put("/people/{colleague.id}/password", reset).status() == 403
    expect teacher.delete("/people/{colleague.id}").status() == 403

    login = `{"name":"ann","password":"a fresh secret"}`
    expect teacher.put("/people/{ann.id}/password", reset).status() == 204
    expect ann.client.post("/logout", "").status() == 401
    expect anonymous().post("/login", login).status() == 200
    expect teacher.delete("/people/{ann.id}").status() == 204
    expect anonymous().post("/login", login).status() == 401
  })
}

test "changing your own password takes the old one" {
  with_server(() => {
    head = signed_in("head")
    change = `{"old_password":"head password","password":"a fresh secret"}`
    expect head.put("/me/password", change.replace("head", "wrong")).status() == 403
    expect head.put("/me/password", change).status() == 200
    expect anonymous().post("/login", `{"name":"head","password":"a fresh secret"}`).status() == 200
  })
}

test "logging out ends that session and no other" {
  with_server(() => {
    class = Class.of_three(signed_in("head"), hand_size: 12)
    (first, second) = (signed_in("ann"), signed_in("ann"))
    expect first.post("/logout", "").status() == 204
    expect first.get(class.game).status() == 401 and second.get(class.game).status() == 200
  })
}
