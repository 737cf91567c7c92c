import test_tabs { css, role }
import server/scenarios { anonymous, becomes_true, kill, start, wait }
import ./helpers/bridge_page { rings }
import ./helpers/office { open_office, otter_run }
import ./helpers/report_form { Entries, fill_in, nests_seen }
import ./helpers/requests { add_bridge, reporting }
import ./main { play, play_in_zone }

with scenarios

test "a crew finds a bridge and reports today's look" with test_tabs {
  play(() => {
    office = open_office()
    _ = add_bridge(office.bea, "Otter Run", "B-2")
    tab = office.ann.open_tab("/report")
    tab.type("Bridge", "otter")
    tab.click(role(:option, otter_run))
    fill_in(tab, Entries { birds: :occupied, bats: :unchecked, note: "Swallows" })
    tab.click("Send report")
    expect tab.texts(css("h1")) == ["Otter Run"]
    expect tab.texts(css("tbody tr")) == ["Mar 1, 2027 Occupied Unchecked Swallows ann Correct day"]
    expect office.reports().is_empty()
  })
}

test "a crew that types a bridge's number is offered it, however many others begin that way"
    with test_tabs {
  play(() => {
    office = open_office()
    for n in 100..130 { _ = add_bridge(office.bea, "Alder Fork", "B-{n}") }
    tab = office.ann.open_tab("/report")
    tab.type("Bridge", "B-1")
    expect tab.texts(role(:option))[0] == "Mill Creek · B-1"
  })
}

test "a crew's mistakes are explained, and nothing is saved" with test_tabs {
  play(() => {
    office = open_office()
    tab = office.open_form()
    fill_in(tab, nests_seen)
    for (day, why) in [
      ("2027-03-02", "That day hasn't come yet."),
      ("1026-03-01", "Check the year."),
    ] {
      tab.type("Day of the look", day)
      tab.click("Send report")
      expect tab.is_visible(why)
    }

    fill_in(tab, Entries { day: "2027-03-01", birds: :unchecked, bats: :unchecked })
    tab.click("Send report")
    expect tab.is_visible("Say what you found for birds, for bats, or for both.")
    expect office.reports().is_empty()
  })
}

test "an animal that's left out isn't taken to be absent" with test_tabs {
  play(() => {
    office = open_office()
    tab = office.open_form()
    tab.click("Birds empty")
    tab.click("Send report")
    expect tab.count(css(".field-error")) == 1 and office.reports().is_empty()
  })
}

test "a look is saved once on a bad connection, and reaches the biologist's screen" with test_tabs {
  play(() => {
    office = open_office()
    (desk, phone) = (office.open_bridge(office.bea), office.open_form())
    fill_in(phone, nests_seen)
    phone.set_network(each(:lost_request(1), :lost_reply(1), :repeat(5s)))
    phone.click("Send report")
    wait(45s)
    expect office.reports().size == 1
    expect becomes_true(5s, () => desk.has_text(css("tbody"), "Occupied"))
  })
}

test "a look survives a crash, and isn't saved twice when it's sent again" {
  play(() => {
    office = open_office()
    same_call = office.ann.with_header("idempotency-key", "k1")
    same_call.send(reporting(office.bridge_id, "2026-06-01", :occupied, :empty))
    kill()
    start([])
    expect office.reports().size == 1
    same_call.send(reporting(office.bridge_id, "2026-06-01", :occupied, :empty))
    expect office.reports().size == 1
  })
}

test "a visitor can't report, and nobody can for a bridge that isn't listed" {
  play(() => {
    office = open_office()
    expect anonymous().send(reporting(office.bridge_id, "2026-06-01", :empty, :empty)) fails e
      and e.kind is :signed_out
    expect office.ann.send(reporting("nowhere", "2026-06-01", :empty, :empty)) fails e
      and e.message == "That bridge isn't on the list."
  })
}

test "today is the office's, and not Greenwich's" {
  // It's 09:00 on March 1 in UTC, which is still February in Hawaii.
  play_in_zone("HST10", () => {
    office = open_office()
    office.report("2027-02-28", :empty, :empty)
    expect office.report("2027-03-01", :empty, :empty) fails e and e.field == "day"
  })
}

// ## The wheel

test "the wheel pools the years, and shows each animal in its own ring" with test_tabs {
  play(() => {
    office = open_office()
    office.report("2024-06-04", :occupied, :empty)
    office.report("2026-06-10", :empty, :empty)
    office.report("2025-01-01", :empty, :unchecked)
    office.report_empty("2025-12-17", 2)
    tab = office.open_bridge(office.ann)
    expect rings(tab, 22) == ["occupied", "occupied", "empty"]
    expect rings(tab, 0) == ["unchecked", "empty", "unchecked"]
    expect rings(tab, 51) == ["empty", "empty", "empty"]
    expect tab.texts(css(".legend li"))
      == ["Occupied 1 week", "Empty 2 weeks", "Unchecked 49 weeks"]
    expect tab.texts(css(".hub")) == ["2024–2026 5 looks Pick a week"]

    tab.click("Jun 4 – Jun 10: birds occupied, bats empty")
    expect tab.texts(css(".hub")) == ["Jun 4 – Jun 10 Birds Occupied Bats Empty See 2 reports"]
    expect tab.texts(css("tbody td:first-child")) == ["Jun 10, 2026", "Jun 4, 2024"]
    tab.press_in("Weeks of the year", "right")
    expect tab.is_visible("Reports for Jun 11 – Jun 17")
    expect tab.is_visible("Nobody has looked in this week, in any year.")
    tab.click("Show every week")
    expect tab.count(css("tbody tr")) == 5
  })
}

test "the year runs clockwise from the top of the wheel" with test_tabs {
  play(() => {
    office = open_office()
    tab = office.open_bridge(office.ann)
    [january, april, july, october] =
      [0, 13, 26, 39].map(week => tab.bounding_box(css("#week-{week} .both"))) else never
    expect january.y < april.y < july.y and october.x < january.x < april.x

    // The middle of each month is nearer to its own name than to any other.
    names = tab.bounding_boxes(css(".wheel text"))
    for month, week in [2, 6, 10, 15, 19, 23, 28, 32, 36, 41, 45, 49] {
      middle = tab.bounding_box(css("#week-{week} .both"))
      expect names.min_by(name => (name.x - middle.x).hypot(name.y - middle.y)) == names[month]
    }

    expect tab.texts(css(".wheel text")).join(" ")
      == "Jan Feb Mar Apr May Jun Jul Aug Sep Oct Nov Dec"

    // It's week 8, so the arrow is just inside that one.
    (arrow, this_week) = (tab.bounding_box(css(".today")), tab.bounding_box(css("#week-8 .bats")))
    expect arrow.overlaps(this_week) and not arrow.overlaps(tab.bounding_box(css("#week-10 .bats")))
  })
}
