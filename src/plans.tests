import calls { ExportCall }
import tasks
import test_tabs { BrowserTab, css }
import server/scenarios { becomes_true, kill, move_clock, start, wait }
import ../share/new_look { NewLook }
import ../share/weeks { date, week_label }
import ./bridges { ListedBridge }
import ./helpers/accounts { invited, signed_in }
import ./helpers/office { Office, moved_on, open_office, otter_office, repaint_office, two_bridges }
import ./helpers/requests { add_bridge, best_option, merge_into, reporting, reviewing, undoing }
import ./imports
import ./looks
import ./main { play }
import ./visits

with scenarios

fn Office.scheduling_plan(self) -> ExportCall<()> { Server.plans.schedule(@plans()[0].id) }

// The weeks that Visits has.
fn Office.wanted(self) -> List<Text> {
  @ann.send(Server.visits.list()).map(it => week_label(it.week))
}

fn Office.states(self) -> List<Text> { @plans().map(plan => plan.state.label()) }

test "only the biologist saves or cancels a plan" {
  play(() => {
    office = repaint_office()
    [plan] = office.plans() else never
    for person in [copy office.ann, signed_in("admin")] {
      expect person.send(office.saving("Repaint", 5)) fails e and e.kind is :forbidden
      expect person.send(Server.plans.cancel(plan.id)) fails e and e.kind is :forbidden
    }

    expect plan.start.label(plan.length) == "Oct 1 – Nov 4, 2028"
      and office.states() == ["Surveying"]
    office.bea.send(Server.plans.cancel(plan.id))
    expect office.plans().is_empty()
    expect office.bea.send(Server.plans.cancel(plan.id)) fails e
      and e.message == "That plan has already been scheduled or cancelled."
  })
}

type Change = sighting | week_checked | animal_checked | visit_missed

test "an option isn't saved once it or its visits have changed" {
  change = each(Change.sighting, :week_checked, :animal_checked, :visit_missed)
  play(() => {
    var office = otter_office()

    // This job is for 2029, so a visit that's missed in 2027 only moves on by a year.
    from_old_screen = office.saving("Repaint", 5, from: "2028-10-02")
    match change {
      :sighting => office.report("2019-10-18", :occupied, :unchecked)
      :week_checked => office.report("2026-10-22", :empty, :empty)
      :animal_checked => office.report("2026-10-22", :empty, :unchecked)
      :visit_missed => office = moved_on(office, "2027-10-15")
    }

    expect office.bea.send(from_old_screen) fails e and e.kind is :invalid
    expect office.plans().is_empty()
  })
}

test "an option that the page would never offer is refused" {
  play(() => {
    office = otter_office()
    option = best_option(office.bea, office.bridge_id, 5)
    for year in [2026, 2027, 2038, 9999] {
      forged = SurveyOption { ..option, start: DatedWeek { year, week: 39 } }
      expect office.bea.send(
        Server.plans.save(office.bridge_id, Seen.of(forged), "Repaint")
      ) fails e and e.kind is :invalid
    }

    expect office.bea.send(Server.plans.save("nowhere", Seen.of(option), "Repaint")) fails e
      and e.kind is :not_found
  })
}

test "plans may overlap, and are listed soonest first, each at its own bridge" {
  play(() => {
    office = repaint_office()
    mill = Office { ..office, bridge_id: add_bridge(office.bea, "Mill Creek", "B-2") }
    office.bea.send(mill.saving("Deck", 2, from: "2028-10-08"))
    office.bea.send(office.saving("Seal joints", 3, from: "2028-10-15"))
    office.bea.send(mill.saving("Rails", 2))
    expect office.plans().map(it => it.title) == ["Rails", "Repaint", "Deck", "Seal joints"]
    expect office.ann.send(Server.plans.list(mill.bridge_id)).map(it => it.title)
      == ["Rails", "Deck"]
  })
}

test "a plan keeps its bridge on the list, and goes with it in a merge" {
  play(() => {
    office = open_office("New Culvert", today: "2027-01-09")
    office.bea.send(office.saving("Reline", 4))
    [before] = office.plans() else never
    removing = Server.bridges.remove(Seen.of(copy office.bea.send(Server.bridges.suggest(""))[0]))
    expect office.bea.send(removing) fails e
      and e.message == "The biologist has to cancel this bridge's plans first."

    mill = add_bridge(office.bea, "Mill Creek", "B-2")
    merge_into(office.bea, office.bridge_id, mill)
    kill()
    start([])
    [after] = office.ann.send(Server.plans.list(mill)) else never
    expect office.plans() == [copy after] and after.bridge.name == "Mill Creek"
    expect after == ListedPlan { ..before, bridge_id: mill, bridge: after.bridge }

    kept = Seen.of(ListedBridge { id: mill, details: after.bridge })
    expect office.bea.send(Server.bridges.remove(kept)) fails e and e.kind is :invalid
    office.bea.send(Server.plans.cancel(after.id))
    office.bea.send(Server.bridges.remove(kept))
  })
}

// ## The screens

// What a plan's row says after its dates, down to its badge.
fn state_lines(tab: BrowserTab) -> List<Text> {
  tab.texts(css(".plans li > div + div small, .plans .badge"))
}

const first_visit = "Oct 8 – Oct 14, 2027: check for bats"
const second_visit = "Oct 22 – Oct 28, 2027: check for birds and bats"

// Whether the list of bridges and the bridge's own page both flag one plan. They have to agree.
fn Office.shows_flag(self) -> Bool {
  [home, bridge] = ["/", "/bridges/{@bridge_id}"].map(path => {
    tab = @ann.open_tab(path)
    alerts = tab.texts(css("main > .alert.danger"))
    tab.close()
    alerts
  }) else never

  expect home == bridge
  expect home.is_empty() or home == ["1 plan is missed, blocked or late. See the plans"]
  not home.is_empty()
}

test "the biologist saves an option, which everyone sees apart from the jobs until she cancels it"
    with test_tabs {
  play(() => {
    office = otter_office()
    (desk, truck) = (office.open_bridge(office.bea), office.open_bridge(office.ann))
    for tab in [desk, truck] { tab.type("Job length in weeks", "5") }
    expect not truck.is_visible("Plan Oct 1 – Nov 4, 2028")
    desk.click("Plan Oct 1 – Nov 4, 2028")
    expect desk.texts(css("dialog .survey-visit")) == [first_visit, second_visit]
    desk.type("Title", "Repaint")
    desk.click("Save the plan")

    row: Text =
      "Repaint Otter Run Oct 1 – Nov 4, 2028 · 5 weeks {first_visit} {second_visit} Surveying"
    expect desk.texts(css(".plans li")) == ["{row} Cancel"]
    expect becomes_true(5s, () => truck.texts(css(".plans li")) == [copy row])
    truck.click("Jobs")
    expect truck.texts(css(".plans li")) == [copy row] and truck.count(css(".jobs li")) == 0
    expect not office.shows_flag()

    desk.click("Cancel the plan Repaint")
    desk.click("Cancel the plan")
    expect becomes_true(5s, () => truck.count(css(".plans li")) == 0)
  })
}

test "a job and a plan both stay if the biologist answers “Keep it”" with test_tabs {
  play(() => {
    (office, _) = two_bridges()
    office.report("2026-10-02", :empty, :empty)
    office.schedule("2027-10-01", 1)
    tab = office.open_bridge(office.bea)
    tab.type("Job length in weeks", "2")
    expect tab.texts(css(".options strong"))[0] == "Sep 24 – Oct 7, 2028"
    tab.click("Plan Sep 24 – Oct 7, 2028")
    tab.type("Title", "Seal joints")
    tab.click("Save the plan")

    tab.click("Jobs")
    for (button, question) in [
      ("Cancel Paint", "Cancel “Paint”?"),
      ("Cancel the plan Seal joints", "Cancel the plan “Seal joints”?"),
    ] {
      tab.click(button)
      expect tab.is_visible(question)
      tab.click("Keep it")
      expect not tab.is_visible(question)
    }

    tab.reload()
    expect tab.texts(css(".jobs li, .plans li")) == [
      "Paint Mill Creek Oct 1 – Oct 7, 2027 · 1 week Clear Cancel",
      "Seal joints Mill Creek Sep 24 – Oct 7, 2028 · 2 weeks "
        + "Sep 24 – Sep 30, 2027: check for birds and bats Surveying Cancel",
    ]

    expect office.wanted() == ["Sep 24 – Sep 30"]
  })
}

test "a report that comes while the form is open stops the plan" with test_tabs {
  play(() => {
    office = otter_office()
    tab = office.open_bridge(office.bea)
    tab.type("Job length in weeks", "5")
    tab.click("Plan Oct 1 – Nov 4, 2028")
    tab.type("Title", "Repaint")
    office.report("2026-10-22", :empty, :unchecked)
    wait(5s)
    tab.click("Save the plan")
    expect tab.is_visible(
      "That's no longer an option with these visits. Look at the options again."
    )
    expect office.plans().is_empty()
  })
}

test "a plan that nobody visits is late at midnight, until a look comes in, and is missed at last"
    with test_tabs {
  set_time_limit(120s)
  play(() => {
    var office = moved_on(repaint_office(), "2027-10-14")
    move_clock(11h + 59m)
    tab = office.ann.open_tab("/jobs")
    expect state_lines(tab) == [first_visit, second_visit, "Surveying"]
    wait(2m)
    expect state_lines(tab) == ["Oct 8 – Oct 14 can't be visited in time.", second_visit, "Late"]
    expect office.shows_flag() and office.wanted() == ["Oct 22 – Oct 28"]

    office.report("2027-10-12", :unchecked, :empty)
    expect becomes_true(5s, () => state_lines(tab) == [second_visit, "Surveying"])
    tab.close()
    office = moved_on(office, "2027-10-25")
    office.report("2027-10-25", :empty, :empty)
    office = moved_on(office, "2028-10-01")
    expect office.states() == ["Ready"] and not office.shows_flag()

    office = moved_on(office, "2028-10-02")
    expect state_lines(office.open_bridge(office.bea)) == ["Its first day has passed.", "Missed"]
    expect office.shows_flag()
    expect office.bea.send(office.scheduling_plan()) fails e
      and e.message == "That plan is Missed, and only a Ready one can be scheduled."
  })
}

test "an imported sighting blocks a plan, until the import is undone" with test_tabs {
  play(() => {
    office = repaint_office()
    from_old_screen = office.saving("Repaint", 5)
    nest = NewLook { day: date("2019-10-18"), birds: :occupied, bats: :unchecked }
    _ = office.bea.send(Server.looks.add_past(office.bridge_id, [nest]))
    tab = office.ann.open_tab("/")
    tab.click("See the plans")
    expect state_lines(tab) == ["Oct 15 – Oct 21 is occupied.", "Blocked"] and office.shows_flag()
    expect office.wanted().is_empty()
    expect office.bea.send(from_old_screen) fails e and e.kind is :invalid
    expect office.bea.send(office.scheduling_plan()) fails e and e.kind is :invalid

    sightings = office.ann.open_tab("/sightings")
    expect sightings.count(css("main li")) == 2
    sightings.click("Hide imported sightings")
    expect sightings.texts(css("main li")) == ["Otter Run Nov 6, 2025 · ann Bats"]

    [listed] = office.bea.send(Server.imports.at_bridge(office.bridge_id)) else never
    office.bea.send(undoing(office.bridge_id, listed, true))
    expect becomes_true(5s, () => state_lines(tab) == [first_visit, second_visit, "Surveying"])
    expect not office.shows_flag() and office.wanted() == ["Oct 8 – Oct 14", "Oct 22 – Oct 28"]
  })
}

// ## Scheduling

fn ready_office() -> Office {
  office = repaint_office()
  office.report("2026-10-10", :unchecked, :empty)
  office.report("2026-10-25", :empty, :empty)
  office
}

test "a plan is surveyed, and becomes one job" with test_tabs {
  set_time_limit(120s)
  play(() => {
    var office = repaint_office()
    expect office.bea.send(office.scheduling_plan()) fails e
      and e.message == "That plan is Surveying, and only a Ready one can be scheduled."

    office = moved_on(office, "2027-10-10")
    office.report("2027-10-10", :unchecked, :empty)
    office = moved_on(office, "2027-10-25")
    office.report("2027-10-25", :empty, :empty)
    expect office.states() == ["Ready"] and office.wanted().is_empty()
    for person in [copy office.ann, signed_in("admin")] {
      expect person.send(office.scheduling_plan()) fails e and e.kind is :forbidden
    }

    expect not office.open_bridge(office.ann).is_visible("Schedule Repaint")
    office.ann.send(reviewing(office.reports().last() else never, bats: :withdraw))
    tab = office.open_bridge(office.bea)
    expect state_lines(tab) == ["Oct 22 – Oct 28, 2027: check for bats", "Surveying"]
    expect not tab.is_visible("Schedule Repaint")
    expect office.ann.send(Server.visits.list()).map(it => (it.week, it.findings))
      == [(42, calendar.Findings { birds: :empty })]

    office.bea.send(reviewing(office.reports().last() else never, bats: :restore))
    from_old_screen = office.scheduling_plan()
    wait(5s)
    tab.click("Schedule Repaint")
    expect tab.texts(css(".jobs li, .plans li"))
      == ["Repaint Otter Run Oct 1 – Nov 4, 2028 · 5 weeks Clear Cancel"]
    expect office.bea.send(from_old_screen) fails e and e.kind is :invalid
    expect office.jobs().size == 1 and office.plans().is_empty()
  })
}

test "a plan can still be scheduled on its first day" {
  play(() => {
    office = moved_on(ready_office(), "2028-10-01")
    office.bea.send(office.scheduling_plan())
    expect office.jobs().size == 1
  })
}

test "when two biologists schedule a plan as a crew sees bats, there's one flagged job or the plan" {
  play(() => {
    (office, (di, _)) = (ready_office(), invited("di", :biologist))
    scheduling = office.scheduling_plan()
    simulate(only: [], () => {
      replies = tasks.map_index(3, i => match i {
        0 => office.bea.post_call(scheduling)
        1 => di.post_call(scheduling)
        else => office.ann.post_call(reporting(office.bridge_id, "2026-10-16", :empty, :occupied))
      })

      expect replies[2].status() == 200
      outcome = (office.jobs().map(job => job.clashes.size), office.states())
      match replies[..2].count(reply => reply.status() == 200) {
        0 => expect outcome == ([], ["Blocked"])
        count => expect count == 1 and outcome == ([1], [])
      }
    })
  })
}

test "a crash while a plan is scheduled leaves the plan or its job, and never both or neither" {
  play(() => {
    office = ready_office()
    scheduling = office.scheduling_plan()
    simulate(only: [:crash, :power_loss], () => { _ = office.bea.post_call(scheduling) })
    start([])
    expect office.jobs().size + office.plans().size == 1
  })
}
