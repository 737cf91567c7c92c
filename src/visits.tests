import calls { Seen }
import test_tabs { BrowserTab, css }
import server/scenarios { becomes_true, kill, start, wait }
import ./bridges { Details }
import ./helpers/accounts { signed_in }
import ./helpers/office { Office, open_office, repaint_office, surveyed_office }
import ./helpers/requests { merge_into, reporting }
import ./main { play }
import ./plans

with scenarios

test "the biologist asks for a visit, which is wanted until a report settles the week"
    with test_tabs {
  play(() => {
    office = surveyed_office()
    (desk, truck) = (office.open_bridge(office.bea), office.ann.open_tab("/visits"))
    expect truck.has_text(css("main"), "No visits are wanted.")
    desk.click("Ask for a visit in Jan 15 – Jan 21")
    expect desk.is_visible("Cancel the visit in Jan 15 – Jan 21")
    expect becomes_true(5s, () => truck.count(css("main li")) == 1)
    expect truck.texts(css("[aria-label='Coming up'] li"))
      == ["Mill Creek B-1 Jan 15 – Jan 21, 2028 Check for bats"]

    office.report("2027-01-15", :empty, :unchecked)
    wait(5s)
    expect truck.is_visible("Check for bats")
    office.report("2027-01-16", :unchecked, :occupied)
    expect becomes_true(5s, () => truck.has_text(css("main"), "No visits are wanted."))
    expect truck.texts(css("[aria-label=Answered] li"))
      == ["Mill Creek B-1 Jan 15 – Jan 21 Occupied"]

    desk.click("Visits")
    desk.click("Clear Jan 15 – Jan 21 at Mill Creek")
    expect office.bea.send(Server.visits.list()).is_empty()
  })
}

test "visits are listed by when they can next be made, from this week on" with test_tabs {
  set_time_limit(120s)
  play(() => {
    office = open_office()
    for week in [7, 8, 9, 51] { office.bea.send(Server.visits.ask(office.bridge_id, week)) }
    tab = office.ann.open_tab("/visits")
    expect tab.texts(css("[aria-label='This week'] li"))
      == ["Mill Creek B-1 Feb 26 – Mar 4, 2027 Check for birds and bats Report"]
    expect tab.texts(css("[aria-label='Coming up'] li > div:nth-child(2)")) == [
      "Mar 5 – Mar 11, 2027 Check for birds and bats",
      "Dec 24 – Dec 31, 2027 Check for birds and bats",
      "Feb 19 – Feb 25, 2028 Check for birds and bats",
    ]

    wait(96h)
    expect becomes_true(2m, () => tab.has_text(css("[aria-label='This week']"), "Mar 5 – Mar 11"))
  })
}

test "only the biologist asks for a visit or cancels one, and only for an unchecked week"
    with test_tabs {
  play(() => {
    office = surveyed_office()
    office.bea.send(Server.visits.ask(office.bridge_id, 2))
    for person in [copy office.ann, signed_in("admin")] {
      expect person.send(Server.visits.ask(office.bridge_id, 48)) fails e and e.kind is :forbidden
      expect person.send(Server.visits.remove(office.bridge_id, 2)) fails e and e.kind is :forbidden
    }

    tab = office.open_bridge(office.ann)
    expect tab.count(css(".openings li"), showing: "Visit wanted") == 1
    expect not tab.is_visible("Ask for a visit in Dec 3 – Dec 9")
    expect office.bea.send(Server.visits.ask(office.bridge_id, 5)) fails e
      and e.message == "That week has already been found occupied."
  })
}

test "a bridge isn't removed while a visit to it is wanted" {
  play(() => {
    office = open_office()
    office.bea.send(Server.visits.ask(office.bridge_id, 2))
    listed = copy office.bea.send(Server.bridges.suggest(""))[0]
    expect office.bea.send(Server.bridges.remove(Seen.of(listed))) fails e and e.kind is :invalid
    office.bea.send(Server.visits.remove(office.bridge_id, 2))
    office.bea.send(Server.bridges.remove(Seen.of(listed)))
  })
}

// ## The visits that plans want

fn listed(tab: BrowserTab) -> List<Text> { tab.texts(css("main li > div:nth-child(2)")) }

test "a week is listed once, and stays until neither a plan nor a request wants it" with test_tabs {
  play(() => {
    office = repaint_office()
    tab = office.bea.open_tab("/visits")
    early: Text = "Oct 8 – Oct 14, 2027 Check for bats For “Repaint”"
    late: Text = "Oct 22 – Oct 28, 2027 Check for birds and bats"
    expect listed(tab) == [early, "{late} For “Repaint”"] and tab.count(css("main li button")) == 0

    office.bea.send(Server.visits.ask(office.bridge_id, 42))
    office.bea.send(office.saving("Seal joints", 3, from: "2028-10-15"))
    [repaint, seal] = office.ann.send(Server.plans.list(none)) else never
    expect seal.start.label(seal.length) == "Oct 15 – Nov 4, 2028"
    wait(5s)
    expect listed(tab) == [early, "{late} For “Repaint”, “Seal joints” Also asked for by hand"]
    tab.click("Cancel Oct 22 – Oct 28 at Otter Run")
    expect listed(tab) == [early, "{late} For “Repaint”, “Seal joints”"]

    office.bea.send(Server.plans.cancel(repaint.id))
    expect becomes_true(5s, () => listed(tab) == ["{late} For “Seal joints”"])
    office.bea.send(Server.visits.ask(office.bridge_id, 42))
    office.bea.send(Server.plans.cancel(seal.id))
    wait(5s)
    expect listed(tab) == [late]
    tab.click("Cancel Oct 22 – Oct 28 at Otter Run")
    expect listed(tab).is_empty()
  })
}

test "after a merge, a plan wants just what the kept bridge lacks" with test_tabs {
  play(() => {
    office = open_office("New Culvert", today: "2027-01-09")
    office.bea.send(office.saving("Reline", 4))
    mill = office.bea.send(Server.bridges.add(Details {
      name: "Mill Creek",
      number: "B-2",
      county: "Clay",
    }))

    office.ann.send(reporting(mill, "2026-01-16", :empty, :empty))
    merge_into(office.bea, office.bridge_id, mill)
    elsewhere = Details { name: "Otter Run", number: "B-3", county: "Adams" }
    office.bea.send(Server.visits.ask(office.bea.send(Server.bridges.add(elsewhere)), 1))
    if each(false, true) {
      kill()
      start([])
    }

    tab = office.ann.open_tab("/visits")
    expect tab.count(css("main li")) == 4
    tab.click("Filter by County")
    tab.click("Clay")
    expect tab.texts(css("main section li")) == [
      "Mill Creek B-2 · Clay Jan 8 – Jan 14, 2027 Check for birds and bats For “Reline” Report",
      "Mill Creek B-2 · Clay Jan 22 – Jan 28, 2027 Check for birds and bats For “Reline”",
      "Mill Creek B-2 · Clay Jan 29 – Feb 4, 2027 Check for birds and bats For “Reline”",
    ]
  })
}

test "crews narrow the visits by county and by route" with test_tabs {
  play(() => {
    office = open_office("New Culvert", today: "2027-01-09")
    office.bea.send(Server.visits.ask(office.bridge_id, 9))
    ids = [
      Details { name: "Mill Creek", number: "B-2", route: "US 5", county: "Clay" },
      Details { name: "Otter Run", number: "B-3", route: "US 50", county: "Clay" },
      Details { name: "Sand Fork", number: "B-4", route: "US 5", county: "Clayton" },
    ].map(details => office.bea.send(Server.bridges.add(details)))

    for id in ids {
      office.bea.send(Office { ..office, bridge_id: id }.saving("Paint", 1))
    }

    office.bea.send(Server.visits.ask(ids[2], 30))
    office.ann.send(reporting(ids[2], "2026-08-01", :empty, :empty))

    tab = office.ann.open_tab("/visits")
    expect bridge_names(tab) == ["Mill Creek", "Otter Run", "Sand Fork", "New Culvert", "Sand Fork"]
    tab.click("Filter by County")
    tab.click("Clay")
    tab.reload()
    expect bridge_names(tab) == ["Mill Creek", "Otter Run"]
    tab.click("Filter by Route")
    tab.click("US 5")
    expect bridge_names(tab) == ["Mill Creek"]
    office.ann.send(reporting(ids[0], "2027-01-09", :empty, :empty))
    expect becomes_true(5s, () => tab.is_visible("No visits are wanted there."))
    tab.press("escape")
    tab.click("Show everywhere")
    expect bridge_names(tab) == ["Otter Run", "Sand Fork", "New Culvert", "Sand Fork"]
  })
}

fn bridge_names(tab: BrowserTab) -> List<Text> { tab.texts(css("main li > div > a")) }
