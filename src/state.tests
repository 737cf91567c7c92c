// These tests break each rule on purpose. The mutations never do, so nothing else would notice if
// a rule were weakened or removed.

fn mill_creek() -> Bridge {
  Bridge { name: "Mill Creek", number: "B-1", route: "", county: "" }
}

fn sample_state() -> State {
  var sample = State {}
  sample.bridges.insert("mill", mill_creek())
  sample
}

// Bea is the biologist and Ada is an admin. Anyone else is field staff.
table role_of(user_id: Str) -> Role {
  "bea" => :biologist
  "ada" => :admin
  else  => :field_staff
}

fn is_allowed(user_id: Str, make_edit: fn(edit State)) -> Bool {
  before = sample_state()
  var after = copy before
  var tx = saved_state.fake_tx(user_id, Moment.epoch(), role_of(user_id).rank())
  make_edit(edit after)
  saved_state.run_rules(before, after, edit tx)
  tx.broken_rule is none
}

test "only the office can set someone else's name" {
  expect is_allowed(each("ann", "bea", "ada"), current => current.names.put("ann", "Ann"))
  expect not is_allowed("bo", current => current.names.put("ann", "Ann"))
}

test "only the office can change a bridge" {
  renamed = Bridge { ..mill_creek(), name: "Mill Race" }
  expect is_allowed(each("bea", "ada"), current => current.bridges.put("mill", renamed))
  expect not is_allowed("ann", current => current.bridges.put("mill", renamed))
}
