// These tests break each rule on purpose. The mutations never do, so nothing else would notice if
// a rule were weakened or removed.
import ../share/calendar { Findings }
import ../share/weeks { date }

fn mill_creek() -> Bridge {
  Bridge { name: "Mill Creek", number: "B-1", route: "", county: "" }
}

// It's January 1, 1970, in these tests.
fn look_by(reporter_id: Str, day: Str = "1969-06-01") -> Look {
  found = Findings { birds: :occupied, bats: :empty }
  Look { day: date(day), found, note: "", reporter_id, reported_at: Moment.epoch() }
}

// Ann has seen birds under Mill Creek, and no bats.
fn sample_state() -> State {
  var sample = State {}
  sample.bridges.insert("mill", mill_creek())
  sample.looks.insert(("mill", "1"), look_by("ann"))
  sample
}

// Bea is the biologist and Ada is an admin. Anyone else is field staff.
table role_of(user_id: Str) -> Role {
  "bea" => :biologist
  "ada" => :admin
  else  => :field_staff
}

fn is_allowed(user_id: Str, make_edit: fn(edit State)) -> Bool {
  before = sample_state()
  var after = copy before
  var tx = saved_state.fake_tx(user_id, Moment.epoch(), role_of(user_id).rank())
  make_edit(edit after)
  saved_state.run_rules(before, after, edit tx)
  tx.broken_rule is none
}

test "only the office can set someone else's name" {
  expect is_allowed(each("ann", "bea", "ada"), current => current.names.put("ann", "Ann"))
  expect not is_allowed("bo", current => current.names.put("ann", "Ann"))
}

test "only the office can change a bridge" {
  renamed = Bridge { ..mill_creek(), name: "Mill Race" }
  expect is_allowed(each("bea", "ada"), current => current.bridges.put("mill", renamed))
  expect not is_allowed("ann", current => current.bridges.put("mill", renamed))
}

test "nobody reports in someone else's name" {
  expect is_allowed("ann", current => current.add_look("mill", "2", look_by("ann")))
  expect not is_allowed(each("bo", "bea"), current => current.add_look("mill", "2", look_by("ann")))
}

test "nobody reports a day that hasn't come" {
  expect not is_allowed(
    "ann",
    current => current.add_look("mill", "2", look_by("ann", "1970-01-03")),
  )
}

test "a report is never edited or deleted" {
  anyone = each("ann", "bea", "ada")
  expect not is_allowed(anyone, current => current.looks.remove(("mill", "1")))
  for edited in [look_by("ann", "1969-12-01"), Look { ..look_by("ann"), found: Findings {} }] {
    expect not is_allowed(anyone, current => current.looks.put(("mill", "1"), edited))
  }
}

test "a report is about a bridge on the list" {
  expect not is_allowed("ann", current => current.add_look("otter", "2", look_by("ann")))
}
