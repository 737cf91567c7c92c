// What's true of every screen.
import test_tabs { css }
import server/scenarios
import ./helpers/office { surveyed_office }
import ./main { play }
import ./records
import ./visits

with scenarios

test "no screen is wider than a phone" with test_tabs {
  play(() => {
    office = surveyed_office()
    office.schedule("2027-12-10", 5)
    office.bea.send(Server.visits.ask(office.bridge_id, 2))
    office.bea.send(office.saving(records.Title("W".repeat(100)), 7))
    tab = office.bea.open_tab("/report/{office.bridge_id}")
    tab.type("Bridge", "W".repeat(100))
    tab.visit("/bridges/{office.bridge_id}")
    expect tab.is_visible("You have 1 unsent look.")
    tab.resize(360, 800)
    expect not tab.overflows_horizontally(css(".bridge-top"))
    for path in [
      "/",
      "/bridges/{office.bridge_id}",
      "/report",
      "/sightings",
      "/visits",
      "/jobs",
      "/people",
    ] {
      tab.visit(path)
      expect not tab.overflows_horizontally(css("html"))
    }
  })
}
