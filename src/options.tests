// The survey options are worked out on the page, from a bridge's reports.
import test_tabs { BrowserTab, css }
import server/scenarios { TestClient, becomes_true, move_clock, wait }
import ./helpers/bridge_page { marked_weeks }
import ./helpers/office { Office, open_office, otter_office }
import ./main { play, play_in_zone }

with scenarios

fn shown(tab: BrowserTab) -> List<Text> { tab.texts(css(".options strong")) }

fn first_visits(tab: BrowserTab) -> List<Text> { tab.texts(css(".options li:first-child small")) }

test "anyone sees the survey that a bridge with no looks needs, within the dates" with test_tabs {
  play(() => {
    office = open_office("New Culvert", today: "2027-01-09")
    tab = office.open_bridge(office.ann)
    expect tab.value("Start from") == "2027-01-09" and tab.value("Finish by") == ""
    expect shown(tab) == ["Jan 8 – Feb 4, 2028", "Feb 5 – Mar 4, 2028", "Mar 5 – Apr 1, 2028"]
    expect tab.count(css(".options li"), showing: "4 visits") == 3
    expect first_visits(tab) == [
      "Jan 8 – Jan 14, 2027: check for birds and bats",
      "Jan 15 – Jan 21, 2027: check for birds and bats",
      "Jan 22 – Jan 28, 2027: check for birds and bats",
      "Jan 29 – Feb 4, 2027: check for birds and bats",
    ]

    tab.type("Job length in weeks", "52")
    expect shown(tab) == ["Jan 8, 2028 – Jan 7, 2029"] and first_visits(tab).size == 52
    tab.type("Job length in weeks", "4")
    tab.type("Finish by", "2028-02-04")
    tab.reload()
    expect shown(tab) == ["Jan 8 – Feb 4, 2028"]
    tab.type("Finish by", "2028-02-03")
    expect tab.texts(css(".survey p, .survey li"))
      == ["There's no survey option within these dates."]
    tab.type("Start from", "2028-03-01")
    expect tab.texts(css(".survey p, .survey li")) == ["“Finish by” can't be before “Start from”."]
  })
}

test "an option's visits name the animals that are still to check" with test_tabs {
  play(() => {
    office = otter_office()
    tab = office.open_bridge(office.ann)
    tab.type("Job length in weeks", "5")
    visits: List<Text> = [
      "Oct 8 – Oct 14, 2027: check for bats",
      "Oct 22 – Oct 28, 2027: check for birds and bats",
    ]

    expect shown(tab) == ["Oct 1 – Nov 4, 2028", "Jan 8 – Feb 11, 2028", "Feb 12 – Mar 18, 2028"]
    expect first_visits(tab) == visits and tab.count(css(".survey p")) == 0
    tab.type("Start from", "2028-10-02")
    tab.reload()
    expect shown(tab)[0] == "Oct 1 – Nov 4, 2029" and first_visits(tab) == visits
    tab.type("Start from", "")
    expect shown(tab)[0] == "Oct 1 – Nov 4, 2028"
  })
}

test "a job that needs no survey says so first, and the rest of the planner ignores the dates"
    with test_tabs {
  play(() => {
    office = otter_office()
    tab = office.open_bridge(office.ann)
    tab.type("Job length in weeks", "1")
    expect tab.texts(css(".survey p, .survey strong"))[..2] == [
      "This job can already be scheduled, with no survey. The earliest dates are Oct 1 – Oct 7, 2027.",
      "Jan 8 – Jan 14, 2028",
    ]

    others = tab.texts(css(".windows li, .openings li"))
    tab.type("Finish by", each("2027-10-06", "2026-01-01"))
    expect not tab.has_text(css(".survey"), "already")
    expect tab.texts(css(".windows li, .openings li")) == others
  })
}

// Opens the page on a job of three weeks from 2031, at a bridge that's empty from March 12 to
// April 1.
fn plan_for_2031(office: Office, person: TestClient) -> BrowserTab {
  tab = office.open_bridge(person)
  tab.type("Job length in weeks", "3")
  tab.type("Start from", "2031-01-01")
  expect tab.has_text(css(".survey"), "The earliest dates are Mar 12 – Apr 1, 2031.")
  tab
}

test "the biologist schedules the dates that need no survey, beyond a window's two years"
    with test_tabs {
  play(() => {
    office = open_office(today: "2027-01-09")
    office.report_empty("2025-03-12", 3)
    expect not plan_for_2031(office, office.ann).is_visible("Schedule these dates")

    tab = plan_for_2031(office, office.bea)
    tab.click("Schedule these dates")
    tab.type("Work", "Repaint")
    tab.click("Schedule")
    expect tab.texts(css(".jobs li"))
      == ["Repaint Mill Creek Mar 12 – Apr 1, 2031 · 3 weeks Clear Cancel"]

    tab.click("Schedule in Mar 12 – Apr 1")
    expect tab.texts(css("dialog option")) == ["Mar 12 – Apr 1, 2027", "Mar 12 – Apr 1, 2028"]
  })
}

test "dates that stop fitting while their form is open are refused, and not swapped for the next"
    with test_tabs {
  play(() => {
    office = open_office(today: "2027-01-09")
    office.report_empty("2025-03-12", 4)
    tab = plan_for_2031(office, office.bea)
    tab.click("Schedule these dates")
    tab.type("Work", "Repaint")
    office.report("2026-03-12", :occupied, :empty)
    expect becomes_true(5s, () => tab.has_text(css(".survey"), "are Mar 19 – Apr 8, 2031."))
    tab.click("Schedule")
    expect tab.is_visible("Mar 12 – Mar 18 is occupied, so the job doesn't fit.")
    expect tab.count(css(".jobs li")) == 0
  })
}

test "an open page follows the office's date, and not the device's" with test_tabs {
  play_in_zone("CST6", () => {
    office = open_office("New Culvert", today: "2027-01-09")
    move_clock(24h * 5 + 17h + 59m)
    tab = office.open_bridge(office.ann)
    expect tab.value("Start from") == "2027-01-14" and shown(tab)[0] == "Jan 8 – Feb 4, 2028"
    wait(2m)
    expect tab.value("Start from") == "2027-01-15" and shown(tab)[0] == "Jan 15 – Feb 11, 2028"
  })
}

test "picking an option marks its weeks on the wheel, for as long as it's an option"
    with test_tabs {
  play(() => {
    office = otter_office()
    tab = office.open_bridge(office.ann)
    tab.type("Job length in weeks", "5")
    expect tab.count(css(".option-arc")) == 0
    tab.click("Oct 1 – Nov 4, 2028")
    expect marked_weeks(tab, ".option-arc") == (39, 43)
    tab.click("Jan 8 – Feb 11, 2028")
    expect marked_weeks(tab, ".option-arc") == (1, 5)
    office.report("2026-01-20", :occupied, :empty)
    expect becomes_true(5s, () => tab.count(css(".option-arc")) == 0)
  })
}
