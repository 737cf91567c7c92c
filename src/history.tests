import test_tabs { css }
import server/scenarios { kill, start, wait }
import ./helpers/accounts { signed_in }
import ./helpers/office { open_office }
import ./helpers/requests { add_bridge, edit_bridge }
import ./main { play }

with scenarios

test "field staff see who renumbered a bridge and when, also after a restart" with test_tabs {
  play(() => {
    office = open_office()
    office.report("2025-06-04", :empty, :occupied)
    wait(5m)
    desk = office.open_bridge(office.bea)
    desk.click("More")
    desk.click("Edit details")
    desk.type("Structure number", "X-9")
    desk.click("Save")
    kill()
    start([])
    expect office.open_bridge(office.ann).texts(css(".events li"))
      == ["bea edited Mill Creek · B-1 Structure number: B-1 → X-9 Mar 1, 2027, 9:05 AM"]
  })
}

test "each edit of a bridge with no reports is shown too, on that bridge's page alone"
    with test_tabs {
  play(() => {
    (office, admin) = (open_office(), signed_in("admin"))
    otter = add_bridge(admin, "Otter Run", "B-2")
    edit_bridge(admin, otter, details => {
      details.name = "Otter Race"
      details.route = "US 9"
      details.county = "Clay"
    })

    edit_bridge(admin, otter, _ => {})
    expect edit_bridge(admin, otter, details => { details.number = "B-1" }) fails _
    edit_bridge(office.bea, otter, details => { details.county = "" })
    expect office.ann.open_tab("/bridges/{otter}").texts(css(".events li > div")) == [
      "Admin edited Otter Run · B-2 Name: Otter Run → Otter Race Route: (blank) → US 9 "
        + "County: (blank) → Clay",
      "bea edited Otter Race · B-2 County: Clay → (blank)",
    ]

    expect not office.open_bridge(office.ann).is_visible("History")
  })
}
