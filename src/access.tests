import calls { Edit, Seen }
import test_tabs
import server/access_test { Customer }
import server/scenarios { anonymous, wait }
import server/two_worlds
import ./bridges { Details, ListedBridge }
import ./helpers/accounts { invited, signed_in }
import ./helpers/office { Office, open_office }
import ./helpers/requests { add_bridge, best_option, correcting, reporting, reviewing, scheduling }
import ./looks
import ./main { play }
import ./merges { Preview }
import ./people
import ./plans
import ./visits

// This fails if a user can see or change what's another's, or use what's only for staff. It finds
// each export by itself. The whole office works on the same bridges, so those routes are shared.
test "each route keeps users apart" with scenarios {
  set_time_limit(5m)
  access_test.run(play, set_up_users, [
    :shared("/_calls/account/join"),
    :shared("/_calls/account/my_duties"),
    :shared("/_calls/reset/*"),
    :shared("/_calls/bridges/*"),
    :shared("/_calls/corrections/*"),
    :shared("/_calls/history/*"),
    :shared("/_calls/imports/*"),
    :shared("/_calls/jobs/*"),
    :shared("/_calls/looks/*"),
    :shared("/_calls/merges/*"),
    :shared("/_calls/plans/*"),
    :shared("/_calls/reviews/*"),
    :shared("/_calls/visits/*"),
  ])
}

// The test above lets a `:shared` route send anything. This one plays a scene twice, changing only
// a secret, and fails if any route then sends an outsider something different.
test "only the office can tell what a member's email address is" with scenarios {
  set_time_limit(5m)
  two_worlds.run(play, worlds => {
    (admin, (bo, _)) = (signed_in("admin"), invited("bo"))
    _ = worlds.secretly_either(
      owner: admin,
      outsiders: [bo, anonymous()],
      () => admin.post_call(Server.people.invite("Ann", "ann@example.com", :field_staff)),
      () => admin.post_call(Server.people.invite("Ann", "amy@example.com", :field_staff)),
    )
  })
}

test "neither a visitor nor someone who has left can tell where bats roost" with scenarios {
  set_time_limit(5m)
  two_worlds.run(play, worlds => {
    (admin, (leaver, leaver_id)) = (signed_in("admin"), invited("bo"))
    bridge_id = add_bridge(admin, "Mill Creek")
    admin.send(Server.people.set_disabled(leaver_id, true))
    _ = worlds.secretly(
      owner: admin,
      outsiders: [leaver, anonymous()],
      () => admin.post_call(reporting(bridge_id, "2026-06-01", :empty, :occupied)),
    )
  })
}

test "a screen that's left open gets no new reports once its owner has left"
    with scenarios, test_tabs {
  play(() => {
    (office, (leaver, leaver_id)) = (open_office(), invited("bo"))
    (stays, leaves) = (office.open_bridge(office.ann), office.open_bridge(leaver))
    office.bea.send(Server.people.set_disabled(leaver_id, true))
    office.report("2026-06-01", :empty, :occupied)
    wait(2m)
    expect stays.received_text().contains("2026-06-01")
    expect not leaves.received_text().contains("2026-06-01")
  })
}

type Secret = bridge | renaming | visit | job | plan

// These are in tables that any export can read, so only this test keeps them from a visitor.
test "neither a visitor nor someone who has left can tell of a bridge, a visit, a job or a plan"
    with scenarios {
  set_time_limit(5m)
  secret = each(Secret.bridge, :renaming, :visit, :job, :plan)
  two_worlds.run(play, worlds => {
    (Office { bea, bridge_id, .. }, (leaver, leaver_id)) = (open_office(), invited("bo"))
    bea.send(Server.people.set_disabled(leaver_id, true))
    bea.send(reporting(bridge_id, "2026-06-04", :empty, :empty))
    planning = Server.plans.save(bridge_id, Seen.of(best_option(bea, bridge_id, 2)), "Paint")
    was = Details { name: "Mill Creek", number: "B-1" }
    renamed = Details { ..was, name: "Mill Race" }
    _ = worlds.secretly(owner: bea, outsiders: [copy leaver, anonymous()], () => match secret {
      :bridge => bea.post_call(Server.bridges.add(Details { name: "Otter Run", number: "B-2" }))
      :renaming => bea.post_call(Server.bridges.update(bridge_id, Edit.of(was, renamed)))
      :visit => bea.post_call(Server.visits.ask(bridge_id, 2))
      :job => bea.post_call(scheduling(bridge_id, "2027-06-04", 1))
      :plan => bea.post_call(planning)
    })

    // The test can't make up these calls' arguments.
    listed = ListedBridge { id: bridge_id, details: was }
    preview = Preview { kept: listed, duplicate: listed, changes: [] }
    plan_id = Text(bea.send(Server.plans.list(none)).first()?.id else "no-plan")
    report = copy bea.send(Server.looks.at_bridge(bridge_id))[0]
    for outsider in [leaver, anonymous()] {
      _ = outsider.post_call(reviewing(report, bats: :withdraw))
      _ = outsider.post_call(correcting(report, "2026-06-05"))
      _ = outsider.post_call(Server.plans.cancel(plan_id))
      _ = outsider.post_call(Server.plans.schedule(plan_id))
      _ = outsider.post_call(Server.bridges.remove(Seen.of(listed)))
      _ = outsider.post_call(planning)
      _ = outsider.post_call(Server.merges.merge(Seen.of(preview), "Listed twice"))
    }
  })
}

// List what a lower role may use after `except`, so that a route that's added later is refused too.
const only_for_admins = """
  /_calls/people/* except /_calls/people/list /_calls/people/invite /_calls/people/withdraw
  /_calls/people/set_disabled
  """

const only_for_biologists = """
  /_calls/jobs/* /_calls/visits/* /_calls/looks/add_past /_calls/imports/undo /_calls/merges/merge
  /_calls/plans/*
  except /_calls/jobs/unfinished /_calls/visits/list /_calls/visits/asked_weeks
  /_calls/plans/list /_calls/plans/today /_calls/plans/flagged_count
  """

const only_for_the_office = """
  /_calls/bridges/* except /_calls/bridges/list /_calls/bridges/suggest /_calls/bridges/details
  /_calls/bridges/find /_calls/bridges/listing
  """

// `leavers` lets someone who has left use what's `:shared`, so they're also refused all of this.
const only_for_members = """
  /_calls/bridges/* /_calls/jobs/* /_calls/looks/* /_calls/reviews/* /_calls/visits/*
  /_calls/people/* /_calls/history/* /_calls/imports/* /_calls/merges/* /_calls/plans/*
  /_calls/corrections/*
  """

// This is called for each of two users, on one server. If the test can't make an export work, it
// prints a line to add here, and a release waits for that.
fn set_up_users(name: Str) -> Customer {
  (user, signed_out, admin) = (invited(name).0, invited("old-{name}").0, signed_in("admin"))
  expect signed_out.post("/_calls/sign_out", "").status() == 204
  ((clerk, _), (leaver, leaver_id)) =
    (invited("clerk-{name}", :biologist), invited("left-{name}", :biologist))
  (gone, gone_id) = invited("gone-{name}", :biologist)
  admin.send(Server.people.set_disabled(gone_id, true))
  Customer {
    people: [copy user],
    staff: [copy admin, copy clerk],  // They may see every user's data.
    staff_only: ["/_calls/people/*"],
    refused: [
      (signed_out, "/_calls/account/my_name"),
      (gone, only_for_members),
      (clerk, only_for_admins),
      (copy user, only_for_the_office),
      (copy user, only_for_biologists),
      (copy admin, only_for_biologists),
    ],
    leavers: [(leaver, admin.new_call(Server.people.set_disabled(leaver_id, true)))],
  }
}
