// These tests break each rule on purpose. The mutations never do, so nothing else would notice if
// a rule were weakened or removed.
import ../share/calendar { Findings, Status }
import ../share/weeks { DatedWeek, Length, date }
import ./records { BridgeNumber, Correction, Review }

fn mill_creek() -> Bridge {
  Bridge { name: "Mill Creek", number: "B-1", route: "", county: "" }
}

// It's January 1, 1970, in these tests.
fn look_by(reporter_id: Str, day: Str = "1969-06-01") -> Look {
  found = Findings { birds: :occupied, bats: :empty }
  Look { day: date(day), found, counted: found, note: "", reporter_id, reported_at: Moment.epoch() }
}

// Ann has seen birds under Mill Creek, and no bats.
fn sample_state() -> State {
  var sample = State {}
  sample.bridges.insert("mill", mill_creek())
  sample.looks.insert(("mill", "1"), look_by("ann"))
  sample
}

// Bea is the biologist and Ada is an admin. Anyone else is field staff.
table role_of(user_id: Str) -> Role {
  "bea" => :biologist
  "ada" => :admin
  else  => :field_staff
}

fn is_allowed(user_id: Str, make_edit: fn(edit State)) -> Bool {
  is_allowed_from(sample_state(), user_id, make_edit)
}

fn is_allowed_from(before: State, user_id: Str, make_edit: fn(edit State)) -> Bool {
  var after = copy before
  var tx = saved_state.fake_tx(user_id, Moment.epoch(), role_of(user_id).rank())
  make_edit(edit after)
  saved_state.run_rules(before, after, edit tx)
  tx.broken_rule is none
}

test "only the office can set someone else's name" {
  expect is_allowed(each("ann", "bea", "ada"), current => current.names.put("ann", "Ann"))
  expect not is_allowed("bo", current => current.names.put("ann", "Ann"))
}

// Changes a bridge, and records that as the rules ask.
fn State.edit_bridge(edit self, user_id: Str, id: Str, now: Bridge) {
  if @bridges.get(id) is some(was) { @history.put((id, "new"), event(user_id, :edited(was, now))) }
  @bridges.put(id, now)
}

fn event(author_id: Str, deed: Deed) -> Event { Event { deed, author_id, at: Moment.epoch() } }

test "only the office can change a bridge" {
  var before = State {}
  before.bridges.insert("mill", mill_creek())
  (user_id, renamed) = (each("ann", "bea", "ada"), Bridge { ..mill_creek(), name: "Mill Race" })
  expect is_allowed_from(before, user_id, current => current.edit_bridge(user_id, "mill", renamed))
    == (user_id != "ann")
}

test "only the biologist can change a reported bridge" {
  user_id = each("ann", "bea", "ada")
  edited = each(
    Bridge { ..mill_creek(), name: "Mill Race" },
    Bridge { ..mill_creek(), number: "X-9" },
    Bridge { ..mill_creek(), route: "US 9" },
    Bridge { ..mill_creek(), county: "Clay" },
  )

  expect is_allowed(user_id, current => current.edit_bridge(user_id, "mill", edited))
    == (user_id == "bea")
}

fn numbered(number: BridgeNumber) -> Bridge { Bridge { ..mill_creek(), number } }

test "every edit of a bridge is recorded, in its author's name and at the time" {
  right = event("bea", :edited(mill_creek(), numbered("X-9")))
  (bridge_id, recorded) = each(
    ("mill", right),
    ("otter", right),
    ("mill", event("bea", :edited(numbered("B-2"), numbered("X-9")))),
    ("mill", event("bea", :edited(mill_creek(), numbered("X-8")))),
    ("mill", Event { ..right, author_id: "ada" }),
    ("mill", Event { ..right, at: Moment.epoch() - 1h }),
  )

  expect (bridge_id == "mill" and recorded == right) == is_allowed("bea", current => {
    current.bridges.put("mill", numbered("X-9"))
    current.history.put((bridge_id, "1"), recorded)
  })
}

test "an earlier event is never changed or dropped, and doesn't cover a new edit" {
  var before = sample_state()
  before.history.put(("mill", "1"), event("bea", :edited(mill_creek(), numbered("X-9"))))
  other = event("bea", :edited(mill_creek(), numbered("X-8")))
  expect not is_allowed_from(before, "bea", current => current.history.put(("mill", "1"), other))
  expect not is_allowed_from(before, "bea", current => current.history.remove(("mill", "1")))
  expect not is_allowed_from(before, "bea", current => current.bridges.put("mill", numbered("X-9")))
}

test "no bridge is given another's number" {
  var before = sample_state()
  before.bridges.insert("otter", numbered("B-2"))
  id = each("otter", "new")
  expect is_allowed_from(before, "bea", current => current.edit_bridge("bea", id, numbered("B-3")))
  twin = numbered(each("B-1", "b - 1"))
  expect not is_allowed_from(before, "bea", current => current.edit_bridge("bea", id, twin))
}

test "twins that an earlier release let in can still be reported on, and renumbered" {
  var before = sample_state()
  before.bridges.insert("twin", numbered("B - 1"))
  expect is_allowed_from(before, "ann", current => current.add_look("twin", "2", look_by("ann")))
  expect is_allowed_from(
    before,
    "bea",
    current => current.edit_bridge("bea", "twin", numbered("B-2")),
  )
}

test "nobody reports in someone else's name" {
  expect is_allowed("ann", current => current.add_look("mill", "2", look_by("ann")))
  expect not is_allowed(each("bo", "bea"), current => current.add_look("mill", "2", look_by("ann")))
}

test "nobody reports a day that hasn't come" {
  expect not is_allowed(
    "ann",
    current => current.add_look("mill", "2", look_by("ann", "1970-01-03")),
  )
}

// Returns a look with one more review, which leaves this much counted.
fn reviewed(
  look: Look,
  reviewer_id: Str,
  counted: (Status, Status),
  birds: Verdict? = none,
  bats: Verdict? = none,
) -> Look {
  review = Review { birds, bats, reason: "Why not", reviewer_id, at: Moment.epoch() }
  Look {
    ..look,
    counted: Findings { birds: counted.0, bats: counted.1 },
    reviews: look.reviews + [review],
  }
}

// Ann's look, with its birds dismissed or its "no bats" withdrawn.
fn dismissed_by(user_id: Str) -> Look {
  reviewed(look_by("ann"), user_id, (:unchecked, :empty), birds: :dismiss)
}

fn withdrawn_by(user_id: Str) -> Look {
  reviewed(look_by("ann"), user_id, (:occupied, :unchecked), bats: :withdraw)
}

fn may_save(user_id: Str, look: Look, id: Str = "1") -> Bool {
  is_allowed(user_id, current => current.put_look("mill", id, look))
}

fn may_replace(user_id: Str, earlier: Look, look: Look) -> Bool {
  var before = sample_state()
  before.put_look("mill", "1", earlier)
  is_allowed_from(before, user_id, current => current.put_look("mill", "1", look))
}

test "a report only changes by a signed review" {
  dismissed = dismissed_by("bea")
  expect may_save("bea", dismissed)
  expect not is_allowed(each("ann", "bea", "ada"), current => current.looks.remove(("mill", "1")))
  expect not may_save("bea", dismissed_by("ann"))
  expect not may_save("bea", Look { ..dismissed, reviews: [] })
  expect not may_save("bea", Look { ..dismissed, day: date("1969-12-01") })
  expect not may_save("bea", Look { ..dismissed, note: "Edited" })
  expect not may_save("bea", Look { ..dismissed, found: Findings { birds: :empty, bats: :empty } })
  expect not may_save("bea", Look { ..dismissed, reporter_id: "bea" })
  expect not may_save("bea", Look { ..dismissed, reported_at: Moment.epoch() - 1h })
  expect not may_save("bea", Look { ..dismissed, import_id: "october" })
  expect not may_save("ann", dismissed_by("ann"), id: "new")

  backdated = Review { ..dismissed.reviews[0], at: Moment.epoch() - 1h }
  expect not may_save("bea", Look { ..dismissed, reviews: [backdated] })
}

test "an earlier review is never edited or dropped" {
  dismissed = dismissed_by("bea")
  restored = reviewed(dismissed, "bea", (:occupied, :empty), birds: :restore)
  expect may_replace("bea", dismissed, restored)
  expect not may_replace("bea", dismissed, Look { ..restored, reviews: restored.reviews[1..] })

  var reworded = copy restored
  reworded.reviews[0].reason = "Because"
  expect not may_replace("bea", dismissed, reworded)
}

const verdicts: List<Verdict?> = [none, some(:dismiss), some(:withdraw), some(:restore)]

// Returns every pair of verdicts, on birds and on bats, that may leave this much counted.
fn verdicts_allowed(earlier: Look, counted: (Status, Status)) -> List<(Verdict?, Verdict?)> {
  pairs = verdicts.flat_map(birds => verdicts.map(bats => (birds, bats)))
  pairs.filter(((birds, bats)) => {
    may_replace("bea", earlier, reviewed(earlier, "bea", counted, birds: birds, bats: bats))
  })
}

test "a review's verdicts are just what it changed" {
  (look, dismissed, withdrawn) = (look_by("ann"), dismissed_by("bea"), withdrawn_by("bea"))
  expect verdicts_allowed(look, (:occupied, :empty)).is_empty()
  expect verdicts_allowed(look, (:unchecked, :empty)) == [(some(:dismiss), none)]
  expect verdicts_allowed(look, (:occupied, :unchecked)) == [(none, some(:withdraw))]
  expect verdicts_allowed(look, (:unchecked, :unchecked)) == [(some(:dismiss), some(:withdraw))]
  expect verdicts_allowed(dismissed, (:unchecked, :empty)).is_empty()
  expect verdicts_allowed(dismissed, (:occupied, :empty)) == [(some(:restore), none)]
  expect verdicts_allowed(withdrawn, (:unchecked, :empty)) == [(some(:dismiss), some(:restore))]

  only_bats = Findings { bats: :occupied }
  roost = Look { ..look, found: only_bats, counted: only_bats }
  expect verdicts_allowed(roost, (:unchecked, :unchecked)) == [(none, some(:dismiss))]
}

test "only the biologist can dismiss a sighting" {
  user_id = each("ann", "bo", "ada")
  expect not may_save(user_id, dismissed_by(user_id))
}

test "anyone else can only withdraw their own finding" {
  user_id = each("ann", "bo", "ada", "bea")
  expect may_save(user_id, withdrawn_by(user_id)) == (user_id is "ann" | "bea")

  withdrawn = withdrawn_by("ann")
  restored = reviewed(withdrawn, user_id, (:occupied, :empty), bats: :restore)
  expect may_replace(user_id, withdrawn, restored) == (user_id == "bea")
}

// Returns a look with one more correction, to that day.
fn corrected(look: Look, corrector_id: Str, day: Str) -> Look {
  correction = Correction {
    from: look.day,
    to: date(day),
    reason: "Why not",
    corrector_id,
    at: Moment.epoch(),
  }

  Look { ..look, day: date(day), corrections: look.corrections + [correction] }
}

test "a correction is signed, has both days, and changes nothing but the day" {
  look = corrected(look_by("ann"), "bea", "1969-12-01")
  right = look.corrections[0]
  expect may_save("bea", look)
  expect not may_save(
    "bea",
    each(
      Look { ..look, corrections: [] },
      Look { ..look, corrections: [Correction { ..right, corrector_id: "ann" }] },
      Look { ..look, corrections: [Correction { ..right, at: Moment.epoch() - 1h }] },
      Look { ..look, corrections: [Correction { ..right, from: date("1969-06-02") }] },
      Look { ..look, corrections: [Correction { ..right, to: date("1969-12-02") }] },
      Look { ..look, note: "Edited" },
      Look { ..look, reporter_id: "bea" },
      Look { ..look, counted: Findings { bats: :empty } },
      corrected(dismissed_by("bea"), "bea", "1969-12-01"),
      corrected(look_by("ann"), "bea", "1969-06-01"),
      corrected(look_by("ann"), "bea", "1970-01-03"),
    ),
  )

  expect not may_save("ann", corrected(look_by("ann"), "ann", "1969-06-02"), id: "new")
}

test "an earlier correction is never edited or dropped, by another or by a review" {
  once = corrected(look_by("ann"), "ann", "1969-06-02")
  look = each(
    corrected(once, "bea", "1969-06-01"),
    reviewed(once, "bea", (:unchecked, :empty), birds: :dismiss),
  )
  expect may_replace("bea", once, look)
  expect not may_replace("bea", once, Look { ..look, corrections: look.corrections[1..] })

  var reworded = copy look
  reworded.corrections[0].reason = "Because"
  expect not may_replace("bea", once, reworded)
}

test "only its sender or the biologist corrects a look, and never an import's" {
  user_id = each("ann", "bo", "ada", "bea")
  expect may_save(user_id, corrected(look_by("ann"), user_id, "1969-06-02"))
    == (user_id is "ann" | "bea")

  imported = Look { ..look_by(user_id), import_id: "october" }
  expect not may_replace(user_id, imported, corrected(imported, user_id, "1969-06-02"))
}

test "only the biologist moves a sighting to another week" {
  user_id = each("ann", "ada", "bea")
  found = each(Findings { birds: :occupied }, Findings { bats: :occupied })
  sighting = Look { ..look_by(user_id), found, counted: found }
  dismissed = Look { ..sighting, counted: Findings {} }
  expect may_replace(user_id, sighting, corrected(sighting, user_id, "1969-06-04"))
    == (user_id == "bea")
  expect may_replace(user_id, sighting, corrected(sighting, user_id, "1968-06-03"))
  expect may_replace(user_id, dismissed, corrected(dismissed, user_id, "1969-06-04"))
}

test "a report is about a bridge on the list" {
  expect not is_allowed("ann", current => current.add_look("otter", "2", look_by("ann")))
}

test "a bridge that has reports isn't simply removed" {
  expect not is_allowed(each("bea", "ada"), current => current.bridges.remove("mill"))
}

test "only the biologist plans visits" {
  user_id = each("ann", "ada", "bea")
  request = VisitRequest { asked_by: user_id, asked_at: Moment.epoch() }
  expect is_allowed(user_id, current => current.visit_requests.put(("mill", 3), request))
    == (user_id == "bea")
}

test "a visit is wanted at a bridge on the list" {
  request = VisitRequest { asked_by: "bea", asked_at: Moment.epoch() }
  expect not is_allowed("bea", current => current.visit_requests.put(("otter", 3), request))

  var before = sample_state()
  before.bridges.insert("otter", numbered("B-2"))
  expect is_allowed_from(before, "bea", current => current.bridges.remove("otter"))
  before.visit_requests.put(("otter", 3), request)
  expect not is_allowed_from(before, "bea", current => current.bridges.remove("otter"))
}

test "only the biologist schedules a job, and only in empty weeks" {
  var before = sample_state()
  nothing = Findings { birds: :empty, bats: :empty }
  for day in ["1969-05-27", "1969-05-28", "1969-06-04"] {
    before.add_look("mill", day, Look { ..look_by("ann", day), found: nothing, counted: nothing })
  }

  // Week 20 is empty, 21 has Ann's sighting, 22 is empty, and 23 is unchecked.
  expect may_schedule(before, "bea", each(20, 22), 1)
  expect not may_schedule(before, "bea", each(20, 22), 2)
  expect not may_schedule(before, each("ann", "ada"), 20, 1)

  // Nor may a job be stretched afterward, or be canceled by anyone else.
  start = DatedWeek { year: 1970, week: 20 }
  job = Job { bridge_id: "mill", title: "Paint", start, length: 1, scheduled_by: "bea" }
  before.jobs.put("1", job)
  expect not may_schedule(before, "bea", 20, 2)
  user_id = each("ann", "ada", "bea")
  expect is_allowed_from(before, user_id, current => current.jobs.remove("1")) == (user_id == "bea")
}

fn may_schedule(before: State, user_id: Str, week: Week, length: Length) -> Bool {
  start = DatedWeek { year: 1970, week }
  job = Job { bridge_id: "mill", title: "Paint", start, length, scheduled_by: user_id }
  is_allowed_from(before, user_id, current => current.jobs.put("1", job))
}

fn plan_at(bridge_id: Str) -> Plan {
  start = DatedWeek { year: 1971, week: 30 }
  Plan { bridge_id, title: "Paint", start, length: 2, planned_by: "bea" }
}

test "only the biologist saves or removes a plan, and nobody edits one" {
  var before = sample_state()
  before.plans.put("1", plan_at("mill"))
  user_id = each("ann", "ada", "bea")
  expect is_allowed(user_id, current => current.plans.put("1", plan_at("mill")))
    == (user_id == "bea")
  expect is_allowed_from(before, user_id, current => current.plans.remove("1"))
    == (user_id == "bea")
  stretched = Plan { ..plan_at("mill"), length: 3 }
  expect not is_allowed_from(before, user_id, current => current.plans.put("1", stretched))
}

test "a plan is at a bridge on the list" {
  expect not is_allowed("bea", current => current.plans.put("1", plan_at("otter")))

  var before = sample_state()
  before.bridges.insert("otter", numbered("B-2"))
  before.merged_into.insert("twin", "otter")
  expect is_allowed_from(before, "bea", current => current.bridges.remove("otter"))
  before.plans.put("1", plan_at(each("otter", "twin")))
  expect not is_allowed_from(before, "bea", current => current.bridges.remove("otter"))
}

// ## Merged bridges

// Mill Creek was listed twice, and Ann's sighting is under the entry that was merged into "kept".
fn merged_state() -> State {
  var sample = sample_state()
  sample.bridges.remove("mill")
  sample.bridges.insert("kept", numbered("B-01"))
  sample.merged_into.insert("mill", "kept")
  sample
}

test "a merged entry's reports count at the bridge that was kept, and at no other" {
  var merged = merged_state()
  merged.bridges.insert("otter", numbered("B-2"))
  id = each("mill", "kept", "otter")
  expect merged.has_looks(id) == (id != "otter")
  expect merged.fold_looks(id).status(21) == if id == "otter" { :unchecked } else { :occupied }
}

test "a merged entry's reports keep an admin from editing or removing the bridge that was kept" {
  user_id = each("bea", "ada")
  expect (user_id == "bea") == is_allowed_from(merged_state(), user_id, current => {
    current.edit_bridge(user_id, "kept", numbered("X-9"))
  })

  expect not is_allowed_from(merged_state(), user_id, current => current.bridges.remove("kept"))
}

// Merges one bridge into another, and records that as the rules ask.
fn State.merge_as(edit self, user_id: Str, id: Str, kept_id: Str) {
  (some(duplicate), some(kept)) = (@bridges.get(id), @bridges.get(kept_id)) else panic("not listed")
  @history.put((id, "new"), event(user_id, :merged(duplicate, kept, "Listed twice")))
  @merge_bridge(id, kept_id)
}

test "only the biologist merges bridges, even those with no reports" {
  var before = State {}
  before.bridges.insert("mill", mill_creek())
  before.bridges.insert("otter", numbered("B-2"))
  user_id = each("ann", "bea", "ada")
  expect (user_id == "bea")
    == is_allowed_from(before, user_id, current => current.merge_as(user_id, "mill", "otter"))
}

type Slip = no_slip | unrecorded | still_listed | left_behind | sent_elsewhere | undone

test "a merge is recorded, takes the earlier duplicates along, and is never undone" {
  var before = merged_state()
  before.bridges.insert("otter", numbered("B-2"))
  before.bridges.insert("alder", numbered("B-3"))
  slip = each(Slip.no_slip, :unrecorded, :still_listed, :left_behind, :sent_elsewhere, :undone)
  expect (slip == :no_slip) == is_allowed_from(before, "bea", current => {
    current.merge_as("bea", "kept", "otter")
    match slip {
      :no_slip => {}
      :unrecorded => current.history.remove(("kept", "new"))
      :still_listed => current.bridges.put("kept", numbered("B-01"))
      :left_behind => current.merged_into.put("mill", "kept")
      :sent_elsewhere => current.merged_into.put("mill", "alder")
      :undone => current.merged_into.remove("mill")
    }
  })
}
