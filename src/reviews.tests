import tasks
import test_tabs { BrowserTab, css }
import server/scenarios { anonymous, wait }
import ./helpers/accounts { invited, signed_in }
import ./helpers/bridge_page { rings }
import ./helpers/office { open_office }
import ./helpers/requests { add_bridge, reporting, reviewing }
import ./main { play }
import ./people

with scenarios

fn review_by_form(tab: BrowserTab, day: Str, ruling: Str, reason: Str) {
  tab.click("Review: {day}")
  tab.click(ruling)
  tab.type("Why?", reason)
  tab.click("Save review")
}

test "a dismissed sighting leaves its week unchecked, and can be restored" with test_tabs {
  play(() => {
    office = open_office()
    office.report("2026-01-02", :occupied, :empty)
    tab = office.open_bridge(office.bea)
    review_by_form(tab, "Jan 2, 2026", "Dismiss the bird sighting", "An old nest")
    expect rings(tab, 0) == ["unchecked", "unchecked", "empty"]
    expect tab.texts(css("tbody tr"))
      == ["Jan 2, 2026 Occupied dismissed Empty ann Correct day Review"]

    review_by_form(tab, "Jan 2, 2026", "Restore the finding for birds", "It had eggs")
    expect rings(tab, 0) == ["occupied", "occupied", "empty"]
    other = invited("cy").0.open_tab("/bridges/{office.bridge_id}")
    other.click("History: Jan 2, 2026")
    expect not other.is_visible("Save review")
    expect other.texts(css(".history li")) == [
      "bea dismissed the bird sighting Mar 1, 2027: An old nest",
      "bea restored the finding for birds Mar 1, 2027: It had eggs",
    ]
  })
}

test "a week stays occupied until every sighting in it is dismissed" with test_tabs {
  play(() => {
    office = open_office()
    office.report("2024-01-02", :empty, :occupied)
    office.report("2025-01-02", :empty, :occupied)
    office.report("2026-01-02", :empty, :empty)
    tab = office.open_bridge(office.bea)
    review_by_form(tab, "Jan 2, 2024", "Dismiss the bat sighting", "Wrong bridge")
    expect rings(tab, 0)[0] == "occupied"
    review_by_form(tab, "Jan 2, 2025", "Dismiss the bat sighting", "Wrong bridge")
    expect rings(tab, 0)[0] == "empty"
  })
}

test "a crew can withdraw their own \"empty\", but isn't offered their sighting" with test_tabs {
  play(() => {
    office = open_office()
    office.report("2026-01-02", :empty, :occupied)
    tab = office.open_bridge(office.ann)
    tab.click("Review: Jan 2, 2026")
    expect tab.texts(css("dialog fieldset label")) == ["Withdraw “no birds”"]
    tab.type("Why?", " ")
    tab.click("Save review")
    expect tab.is_visible("Say why, in up to 500 characters.")
    tab.type("Why?", "I only saw one span")
    tab.click("Save review")
    expect tab.is_visible("Tick what you want to change.")
    tab.click("Withdraw “no birds”")
    tab.click("Save review")
    expect rings(tab, 0) == ["occupied", "unchecked", "occupied"]
  })
}

test "the server refuses every verdict that the page doesn't offer" {
  play(() => {
    office = open_office()
    office.report("2026-01-02", :occupied, :empty)
    (report, cy, admin) = (copy office.reports()[0], invited("cy").0, signed_in("admin"))
    for person in [copy office.ann, copy cy, copy admin] {
      expect person.send(reviewing(report, birds: :dismiss)) fails e
        and e.message == "Only the biologist can dismiss a sighting."
    }

    expect anonymous().send(reviewing(report, birds: :dismiss)) fails e and e.kind is :signed_out
    expect office.ann.send(reviewing(report, birds: :withdraw)) fails e
      and e.message == "This report has nothing to withdraw for birds."
    expect office.ann.send(reviewing(report, :dismiss, :withdraw)) fails e and e.kind is :forbidden
    for person in [cy, admin] {
      expect person.send(reviewing(report, bats: :withdraw)) fails e and e.kind is :forbidden
    }

    expect office.reports()[0].reviews.is_empty()
    office.bea.send(reviewing(report, bats: :withdraw))
    expect office.ann.send(reviewing(office.reports()[0], bats: :restore)) fails e
      and e.message == "Only the biologist can restore a finding."
  })
}

test "a biologist who has lost the role can't dismiss from a screen that's still open"
    with test_tabs {
  play(() => {
    (office, (di, di_id)) = (open_office(), invited("di", :biologist))
    office.report("2026-01-02", :occupied, :empty)
    tab = office.open_bridge(di)
    tab.set_network(:late_request(5s))
    review_by_form(tab, "Jan 2, 2026", "Dismiss the bird sighting", "An old nest")
    signed_in("admin").send(Server.people.set_role(di_id, :field_staff))
    wait(10s)
    expect tab.is_visible("Only the biologist can dismiss a sighting.")
    expect office.reports()[0].counted.birds == :occupied
  })
}

test "a late dismissal doesn't undo a restoration that its sender never saw" {
  play(() => {
    office = open_office()
    office.report("2026-01-02", :occupied, :empty)
    late = reviewing(office.reports()[0], birds: :dismiss)
    office.bea.send(late)
    office.bea.send(reviewing(office.reports()[0], birds: :restore))
    expect office.bea.send(late) fails e and e.code == "changed_elsewhere"
  })
}

test "when two biologists dismiss a sighting as a crew reports another, the week stays occupied" {
  play(() => {
    (office, (di, _)) = (open_office(), invited("di", :biologist))
    office.report("2026-01-02", :occupied, :empty)
    dismissal = reviewing(office.reports()[0], birds: :dismiss)
    simulate(only: [], () => {
      replies = tasks.map_index(3, i => match i {
        0 => office.bea.post_call(dismissal)
        1 => di.post_call(dismissal)
        else => office.ann.post_call(reporting(office.bridge_id, "2027-01-02", :occupied, :empty))
      })

      expect replies.count(reply => reply.status() == 200) == 2
      expect office.reports().map(it => (it.counted.birds, it.reviews.size))
        == [(:unchecked, 1), (:occupied, 0)]
    })
  })
}

test "the biologist goes through every bridge's sightings, from the latest reported"
    with test_tabs {
  play(() => {
    office = open_office()
    tab = office.bea.open_tab("/sightings")
    expect tab.has_text(css("main"), "Nobody has reported birds or bats yet.")
    office.report_empty("2026-01-01", 1)
    for day in 1..=25 {
      office.report("2026-06-{day.zero_pad(2)}", :occupied, :empty)
    }

    office.ann.send(
      reporting(add_bridge(office.bea, "Otter Run", "B-2"), "2020-07-01", :occupied, :occupied)
    )
    office.report("2021-08-01", :unchecked, :occupied)

    tab.reload()
    review_by_form(tab, "Jul 1, 2020", "Dismiss the bat sighting", "Only a stain")
    expect tab.texts(css("main li"))[..3] == [
      "Mill Creek Aug 1, 2021 · ann Bats Review",
      "Otter Run Jul 1, 2020 · ann Birds Bats dismissed Review",
      "Mill Creek Jun 25, 2026 · ann Birds Review",
    ]

    tab.click("Earlier sightings")
    expect tab.texts(css("main li small")) == ["Jun 2, 2026 · ann", "Jun 1, 2026 · ann"]
  })
}
