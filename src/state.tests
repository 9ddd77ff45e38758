// These tests break each rule in `State.rules` on purpose. The routes never do, so nothing else
// would notice if a rule were weakened or removed.
import ./language { Rejected }
import ./roles { Role }
import ./samples { swahili }

// Returns whether the rules let someone in that role make this edit.
fn is_allowed(role: Role, make_edit: fn(edit State)) -> Bool {
  var before = State {}
  before.grammars.insert("sw", swahili())
  var after = copy before, tx = saved_state.fake_tx("ann", Moment.epoch(), role.rank)
  make_edit(edit after)
  saved_state.run_rules(before, after, edit tx)
  tx.broken_rule is none
}

test "only teachers change a grammar" {
  role = each(Role.all)
  expect is_allowed(role, state => state.grammars.remove("sw")) == (role != :pupil)
}

test "only teachers record an exception" {
  role = each(Role.all)
  allowed = is_allowed(role, state => state.exceptions.put(("sw", "a"), :rejected(Rejected {})))
  expect allowed == (role != :pupil)
}

test "there are at most 200 languages" {
  (grammar, total) = (swahili(), each(200, 201))
  allowed =
    is_allowed(:teacher, state => for i in 1..total { state.grammars.insert("{i}", grammar) })
  expect allowed == (total == 200)
}
