import calls { Seen }
import test_tabs { css }
import server/scenarios { becomes_true, wait }
import ./account { signed_in }
import ./looks { open_office }
import ./main { play }
import ./planner { surveyed_office }

with scenarios

test "the biologist asks for a visit, which is wanted until a report settles the week"
    with test_tabs {
  play(() => {
    office = surveyed_office()
    (desk, truck) = (office.open_bridge(office.bea), office.ann.open_tab("/visits"))
    expect truck.has_text(css("main"), "No visits are wanted.")
    desk.click("Ask for a visit in Jan 15 – Jan 21")
    expect desk.is_visible("Cancel the visit in Jan 15 – Jan 21")
    expect becomes_true(5s, () => truck.count(css("main li")) == 1)
    expect truck.texts(css("[aria-label='Coming up'] li"))
      == ["Mill Creek B-1 Jan 15 – Jan 21, 2028 Check for bats"]

    office.report("2027-01-15", :empty, :unchecked)
    wait(5s)
    expect truck.is_visible("Check for bats")
    office.report("2027-01-16", :unchecked, :occupied)
    expect becomes_true(5s, () => truck.has_text(css("main"), "No visits are wanted."))
    expect truck.texts(css("[aria-label=Answered] li"))
      == ["Mill Creek B-1 Jan 15 – Jan 21 Occupied"]

    desk.click("Visits")
    desk.click("Clear Jan 15 – Jan 21 at Mill Creek")
    expect office.bea.send(Server.visits.list()).is_empty()
  })
}

test "visits are listed by when they can next be made, from this week on" with test_tabs {
  set_time_limit(120s)
  play(() => {
    office = open_office()
    for week in [7, 8, 9, 51] { office.bea.send(Server.visits.ask(office.bridge_id, week)) }
    tab = office.ann.open_tab("/visits")
    expect tab.texts(css("[aria-label='This week'] li"))
      == ["Mill Creek B-1 Feb 26 – Mar 4, 2027 Check for birds and bats Report"]
    expect tab.texts(css("[aria-label='Coming up'] li > div:nth-child(2)")) == [
      "Mar 5 – Mar 11, 2027 Check for birds and bats",
      "Dec 24 – Dec 31, 2027 Check for birds and bats",
      "Feb 19 – Feb 25, 2028 Check for birds and bats",
    ]

    wait(96h)
    expect becomes_true(2m, () => tab.has_text(css("[aria-label='This week']"), "Mar 5 – Mar 11"))
  })
}

test "only the biologist asks for a visit or cancels one, and only for an unchecked week"
    with test_tabs {
  play(() => {
    office = surveyed_office()
    office.bea.send(Server.visits.ask(office.bridge_id, 2))
    for person in [copy office.ann, signed_in("admin")] {
      expect person.send(Server.visits.ask(office.bridge_id, 48)) fails e and e.kind is :forbidden
      expect person.send(Server.visits.remove(office.bridge_id, 2)) fails e and e.kind is :forbidden
    }

    tab = office.open_bridge(office.ann)
    expect tab.count(css(".openings li"), showing: "Visit wanted") == 1
    expect not tab.is_visible("Ask for a visit in Dec 3 – Dec 9")
    expect office.bea.send(Server.visits.ask(office.bridge_id, 5)) fails e
      and e.message == "That week has already been found occupied."
  })
}

test "a bridge isn't removed while a visit to it is wanted" {
  play(() => {
    office = open_office()
    office.bea.send(Server.visits.ask(office.bridge_id, 2))
    listed = copy office.bea.send(Server.bridges.suggest(""))[0]
    expect office.bea.send(Server.bridges.remove(Seen.of(listed))) fails e and e.kind is :invalid
    office.bea.send(Server.visits.remove(office.bridge_id, 2))
    office.bea.send(Server.bridges.remove(Seen.of(listed)))
  })
}
