// The planner works on the page, from a bridge's reports.
import test_tabs { css }
import server/scenarios { becomes_true }
import ./helpers/office { open_office, surveyed_office }
import ./main { play }

with scenarios

test "the biologist sees the windows that fit a job, across the new year" with test_tabs {
  play(() => {
    office = surveyed_office()
    tab = office.open_bridge(office.bea)
    tab.type("Job length in weeks", "2")
    expect tab.texts(css(".windows li > div")) == [
      "Dec 10 – Jan 14 · 5 weeks Start between Dec 10 and Jan 1. Some of it rests on a single year's look.",
      "Jan 22 – Feb 4 · 2 weeks Start on Jan 22. Some of it rests on a single year's look.",
    ]
    expect tab.count(css(".window-arc")) == 2

    tab.type("Job length in weeks", "5")
    tab.reload()
    expect tab.texts(css(".windows strong")) == ["Dec 10 – Jan 14"]
    tab.type("Job length in weeks", "6")
    expect tab.is_visible("No window is long enough. The longest is Dec 10 – Jan 14, 5 weeks.")
    expect tab.count(css(".window-arc")) == 0
    tab.type("Job length in weeks", each("0", "53"))
    expect tab.is_visible("Enter from 1 to 52 whole weeks.") and tab.count(css(".windows li")) == 0
  })
}

test "a job of 6.5 weeks isn't offered a window of 5" with test_tabs {
  play(() => {
    office = surveyed_office()
    tab = office.open_bridge(office.bea)
    tab.type("Job length in weeks", "6.5")
    expect not tab.is_visible("Schedule in Dec 10 – Jan 14")
  })
}

test "the planner only ever answers for the length that's in its field" with test_tabs {
  set_time_limit(120s)
  play(() => {
    office = surveyed_office()
    tab = office.open_bridge(office.bea)
    valid: List<Text> = ["1", "2", "52"]
    lengths = valid + ["", "0", "-2", "53", "0.5", "2.5", "99999999999999999999"]
    for earlier in lengths {
      for typed in lengths {
        tab.type("Job length in weeks", earlier)
        tab.type("Job length in weeks", typed)
        if valid.has(typed) {
          expect tab.texts(css(".planner h2"))[0].starts_with("Windows for {typed} week")
        } else {
          expect tab.count(css(".planner h2, .planner li, .window-arc, .opening-dot")) == 0
        }
      }
    }
  })
}

test "the slider and the field set the same length" with test_tabs {
  play(() => {
    office = surveyed_office()
    tab = office.open_bridge(office.bea)
    tab.type("Job length in weeks", "7")
    expect tab.value("Job length") == "7"
    tab.type("Job length in weeks", "")
    tab.type("Job length", "2")
    expect tab.value("Job length in weeks") == "2" and tab.count(css(".windows li")) == 2
  })
}

test "one more visit opens the window that the planner promised" with test_tabs {
  play(() => {
    office = surveyed_office()
    tab = office.open_bridge(office.bea)
    tab.type("Job length in weeks", "7")
    expect tab.texts(css(".openings li > div")) == [
      "Jan 15 – Jan 21 Would fit the job Check for bats. If it's empty: Dec 10 – Feb 4, 8 weeks.",
      "Dec 3 – Dec 9 Still too short Check for birds and bats. If it's empty: Dec 3 – Jan 14, 6 weeks.",
    ]

    office.report("2027-01-20", :unchecked, :empty)
    expect becomes_true(5s, () => tab.texts(css(".windows strong")) == ["Dec 10 – Feb 4"])
    expect tab.texts(css(".openings li > div")) == [
      "Dec 3 – Dec 9 More room Check for birds and bats. If it's empty: Dec 3 – Feb 4, 9 weeks.",
    ]
  })
}

test "the marks around the wheel are beside their weeks" with test_tabs {
  play(() => {
    office = surveyed_office()
    tab = office.open_bridge(office.bea)
    [before, first, last, after] =
      [48, 49, 1, 2].map(week => tab.bounding_box(css("#week-{week} .both"))) else never
    arc = tab.bounding_box(css(".window-arc"))
    expect before.x < arc.x < first.x + first.width / 2.0
    expect last.x + last.width / 2.0 < arc.x + arc.width < after.x + after.width
    dots = tab.bounding_boxes(css(".opening-dot"))
    expect dots.size == 2
      and (dots[0].x - after.x).abs() < 30.0
      and (dots[1].x - before.x).abs() < 30.0
  })
}

test "a bridge that nobody has looked under has no window" with test_tabs {
  play(() => {
    office = open_office()
    tab = office.open_bridge(office.bea)
    expect tab.is_visible("No week has been found empty for both birds and bats yet.")
    expect tab.is_visible("No single visit could open a longer window.")
  })
}

test "the visits that would fit the job come first, and the rest can be shown" with test_tabs {
  play(() => {
    office = open_office()
    office.report_empty("2026-01-08", 6)
    office.report_empty("2026-06-04", 1)
    office.report_empty("2026-10-01", 3)
    tab = office.open_bridge(office.bea)
    expect tab.texts(css(".openings strong"))
      == ["Sep 24 – Sep 30", "Oct 22 – Oct 28", "Jan 1 – Jan 7", "Feb 19 – Feb 25"]
    tab.click("Show all 6")
    expect tab.texts(css(".openings strong"))[4..] == ["May 28 – Jun 3", "Jun 11 – Jun 17"]

    expect tab.count(css(".possible-arc")) == 0
    tab.click("Oct 22 – Oct 28")
    expect tab.count(css(".possible-arc")) == 1 and tab.is_visible("Reports for Oct 22 – Oct 28")
  })
}

test "a bridge that's been empty all year, twice over, fits any job" with test_tabs {
  play(() => {
    office = open_office()
    for year in [2025, 2026] { office.report_empty("{year}-01-02", 52) }
    tab = office.open_bridge(office.bea)
    tab.type("Job length in weeks", "52")
    expect tab.texts(css(".windows li > div"))
      == ["All year · 52 weeks Start in any week. Every week was found empty in at least 2 years."]
  })
}
