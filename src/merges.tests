import test_tabs { BrowserTab, css, role }
import server/scenarios
import ../share/weeks { date }
import ./bridges { add_bridge }
import ./jobs { NewJob }
import ./looks { Office, open_office, reporting, rings }
import ./main { play }

with scenarios

// Returns the ids of 041-0227, which has bats from June 4, and of 41-0227, which has a job then.
fn Office.list_twice(self) -> (Text, Text) {
  first = add_bridge(@bea, "Sand Fork", "041-0227")
  second = add_bridge(@bea, "Sandy Fork", "41-0227")
  @ann.send(reporting(first, "2025-06-04", :empty, :occupied))
  @ann.send(reporting(first, "2025-06-18", :empty, :unchecked))
  @ann.send(reporting(second, "2026-06-05", :empty, :empty))
  @ann.send(reporting(second, "2026-06-12", :empty, :empty))
  @ann.send(reporting(second, "2026-06-19", :unchecked, :empty))
  job = NewJob { title: "Paint", start: date("2027-06-04"), length: 1 }
  @bea.send(Server.jobs.schedule(second, job))
  (first, second)
}

fn choose_duplicate(tab: BrowserTab, typed: Str, option: Str) {
  tab.click("More")
  tab.click("Merge a duplicate")
  tab.type("Duplicate", typed)
  tab.click(role(:option, option))
}

test "the biologist sees what a merge would change, and the job in the bats' week is then flagged"
    with test_tabs {
  play(() => {
    office = open_office()
    (first, _) = office.list_twice()
    tab = office.bea.open_tab("/bridges/{first}?weeks=2")
    choose_duplicate(tab, "sandy", "Sandy Fork · 41-0227")
    expect tab.texts(css("dialog dd")) == ["Sand Fork · 041-0227", "Sandy Fork · 41-0227"]
    expect tab.texts(css(".week-changes li"))
      == ["Jun 11 – Jun 17 Unchecked → Empty", "Jun 18 – Jun 24 Unchecked → Empty"]

    tab.type("Why?", "A zero was dropped")
    tab.click("Merge")
    expect tab.count(css("tbody tr")) == 5 and rings(tab, 22)[0] == "occupied"
    expect tab.texts(css(".windows strong")) == ["Jun 11 – Jun 24"]
    expect tab.texts(css(".jobs .badge")) == ["Conflict"]
    expect tab.texts(css(".events li")) == [
      "bea merged Sandy Fork · 41-0227 into Sand Fork · 041-0227 A zero was dropped "
        + "Mar 1, 2027, 9:00 AM",
    ]
  })
}
