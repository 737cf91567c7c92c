import calls { ExportCall }
import tasks
import test_tabs { BrowserTab, css }
import server/scenarios { anonymous, becomes_true, kill, start, wait }
import ../share/calendar { Status }
import ../share/new_look { NewLook }
import ../share/weeks { date }
import ./helpers/accounts { invited, signed_in }
import ./helpers/bridge_page { october_weeks, rings }
import ./helpers/office { Office, open_office }
import ./helpers/requests { add_bridge, correcting, merge_into, reviewing }
import ./looks
import ./main { play, play_in_zone }
import ./visits

with scenarios

// The call that would correct the bridge's latest report.
fn Office.correcting(self, day: Str) -> ExportCall<()> {
  correcting(@reports().last() else panic("no report"), day)
}

// Each report's days, from the one that it was sent with to the one that it has now.
fn Office.days(self) -> List<Text> {
  @reports().map(report => (report.corrections.map(it => "{it.from}") + ["{report.day}"]).join(" "))
}

// Ann has reported both empty on October 12, 2026, and has corrected that to October 2.
fn corrected_office() -> Office {
  office = open_office(today: "2027-01-09")
  office.report("2026-10-12", :empty, :empty)
  office.ann.send(office.correcting("2026-10-02"))
  office
}

test "a correction that can't be made is refused, saying why, and changes nothing" {
  play(() => {
    office = corrected_office()
    for person in [signed_in("admin"), invited("cy").0] {
      expect person.send(office.correcting("2026-10-03")) fails e
        and e.message == "Only the biologist can correct someone else's look."
    }

    expect anonymous().send(office.correcting("2026-10-03")) fails e and e.kind is :signed_out
    expect office.ann.send(office.correcting("2027-01-10")) fails e
      and e.message == "That day hasn't come yet."
    expect office.ann.send(office.correcting("2026-10-02")) fails e
      and e.message == "The look already has that day."

    // These don't fit the export's types, so only a forged call has them.
    [report] = office.reports() else never
    seen = `{"bridge_id": "ID", "look_id": "LOOK", "review_count": 0, "correction_count": 1}`
      .replace("ID", report.bridge_id)
      .replace("LOOK", report.id)
    for (day, reason, why) in [
      ("1949-12-31", "Typed up late", "Check the year."),
      ("2026-10-03", " ", "Say why, in up to 500 characters."),
    ] {
      body = "\{\"seen\": {seen}, \"day\": \"{day}\", \"reason\": \"{reason}\"}"
      reply = office.ann.post("/_calls/corrections/correct", body)
      expect reply.status() == 400 and reply.body.contains(why)
    }

    expect office.days() == ["2026-10-12 2026-10-02"]
    from_old_form = office.correcting("2026-11-01")
    office.ann.send(office.correcting("2027-01-09"))
    expect office.ann.send(from_old_form) fails e and e.code == "changed_elsewhere"
    expect office.days() == ["2026-10-12 2026-10-02 2027-01-09"]
  })
}

test "a correction goes by the office's today, and not Greenwich's" {
  // It's 09:00 on March 1 in UTC, which is still February in Hawaii.
  play_in_zone("HST10", () => {
    office = open_office()
    office.report("1950-01-01", :empty, :empty)
    expect office.ann.send(office.correcting("2027-03-01")) fails e and e.field == "day"
    office.ann.send(office.correcting("2027-02-28"))
  })
}

test "a late correction or review is refused after the other, even if that was put back" {
  play(() => {
    office = corrected_office()
    late_correction = office.correcting("2026-11-01")
    office.bea.send(reviewing(office.reports()[0], bats: :withdraw))
    office.bea.send(reviewing(office.reports()[0], bats: :restore))
    expect office.ann.send(late_correction) fails e and e.code == "changed_elsewhere"

    late_review = reviewing(office.reports()[0], bats: :withdraw)
    for day in ["2026-11-01", "2026-10-02"] { office.ann.send(office.correcting(day)) }
    expect office.bea.send(late_review) fails e and e.code == "changed_elsewhere"
  })
}

test "only the biologist moves a sighting that stands out of its week" {
  (birds, bats) = each((Status.occupied, Status.empty), (:unchecked, :occupied))
  play(() => {
    office = open_office(today: "2027-01-09")
    office.report("2026-06-04", birds, bats)
    expect office.ann.send(office.correcting(each("2026-06-03", "2026-06-11"))) fails e
      and e.message
        == "Only the biologist can move a sighting to another week. Ask her to correct it."

    office.ann.send(office.correcting("2025-06-10"))
    office.bea.send(office.correcting("2025-06-11"))
    expect office.days() == ["2026-06-04 2025-06-10 2025-06-11"]
  })
}

test "a crew can move a sighting that's been dismissed, and it stays dismissed" {
  play(() => {
    office = open_office(today: "2027-01-09")
    office.report("2026-06-04", :occupied, :empty)
    office.bea.send(reviewing(office.reports()[0], birds: :dismiss))
    office.ann.send(office.correcting("2026-08-04"))
    expect office.reports().map(it => ("{it.day}", it.counted.birds))
      == [("2026-08-04", :unchecked)]
  })
}

test "of two corrections and a review that are sent at once, just one is saved" {
  play(() => {
    office = corrected_office()
    report = copy office.reports()[0]
    simulate(only: [], () => {
      replies = tasks.map_index(3, i => match i {
        0 => office.ann.post_call(correcting(report, "2026-11-01"))
        1 => office.bea.post_call(correcting(report, "2026-12-01"))
        else => office.bea.post_call(reviewing(report, bats: :withdraw))
      })

      saved = replies.map(reply => reply.status() == 200)
      now = copy office.reports()[0]
      expect saved.count(it => it) == 1 and now.corrections.size + now.reviews.size == 2
      expect saved
        == [now.day == date("2026-11-01"), now.day == date("2026-12-01"), now.reviews.size == 1]
    })
  })
}

test "an import goes by a look's corrected day" {
  play(() => {
    office = corrected_office()
    for (day, added) in [("2026-10-02", 0), ("2026-10-12", 1)] {
      row = NewLook { day: date(day), birds: :empty, bats: :empty }
      expect office.bea.send(Server.looks.add_past(office.bridge_id, [row])) == added
    }
  })
}

// ## The page

fn correct_by_form(tab: BrowserTab, shown_day: Str, day: Str, reason: Str = "Typed up late") {
  tab.click("Correct day: {shown_day}")
  tab.type("New day", day)
  tab.type("Why?", reason)
  tab.click("Save correction")
}

test "a crew corrects its look's day, and the biologist corrects it again" with test_tabs {
  play(() => {
    office = open_office(today: "2027-01-09")
    office.report("2026-10-12", :empty, :empty)
    tab = office.open_bridge(office.ann)
    correct_by_form(tab, "Oct 12, 2026", "2026-10-02")
    expect october_weeks(tab) == ["empty", "unchecked", "unchecked"]

    kill()
    start([])
    wait(5m)
    desk = office.open_bridge(office.bea)
    expect desk.texts(css("tbody tr")) == ["Oct 2, 2026 Empty Empty ann Correct day Review"]
    correct_by_form(desk, "Oct 2, 2026", "2025-10-03", reason: "Last year's notebook")
    expect october_weeks(desk) == ["empty", "unchecked", "unchecked"]
    expect desk.texts(css(".years > span:not(:empty)")) == ["2025"]

    other = office.open_bridge(signed_in("admin"))
    expect other.texts(css("tbody tr")) == ["Oct 3, 2025 Empty Empty ann History"]
    other.click("History: Oct 3, 2025")
    expect other.texts(css(".history li")) == [
      "ann corrected the day from Oct 12, 2026 to Oct 2, 2026 Jan 9, 2027, 12:00 PM: Typed up late",
      "bea corrected the day from Oct 2, 2026 to Oct 3, 2025 Jan 9, 2027, 12:05 PM: Last year's notebook",
    ]
  })
}

test "the form says why a correction is refused" with test_tabs {
  (day, reason, why) = each(
    ("2027-01-10", "Typed up late", "That day hasn't come yet."),
    ("1949-12-31", "Typed up late", "Check the year."),
    ("2026-10-02", "Typed up late", "The look already has that day."),
    ("2026-10-03", " ", "Say why, in up to 500 characters."),
  )

  play(() => {
    office = corrected_office()
    tab = office.open_bridge(office.ann)
    correct_by_form(tab, "Oct 2, 2026", day, reason: reason)
    expect tab.is_visible(why) and office.days() == ["2026-10-12 2026-10-02"]
  })
}

test "a form that was opened before another correction is refused, whether or not it has heard"
    with test_tabs {
  delay = each(0s, 10s)
  play(() => {
    office = corrected_office()
    tab = office.open_bridge(office.ann)
    tab.click("Correct day: Oct 2, 2026")
    tab.type("New day", "2026-11-01")
    tab.type("Why?", "Typed up late")
    if delay == 0s { tab.set_network(:late_request(5s)) }
    office.ann.send(office.correcting("2027-01-09"))
    wait(delay)
    tab.click("Save correction")
    wait(20s)
    expect tab.has_text(css("dialog"), "changed")
    expect office.days() == ["2026-10-12 2026-10-02 2027-01-09"]
  })
}

test "a correction whose reply is lost is saved once" with test_tabs {
  play(() => {
    office = corrected_office()
    tab = office.open_bridge(office.ann)
    tab.set_network(:lost_reply(1))
    correct_by_form(tab, "Oct 2, 2026", "2026-10-03")
    expect becomes_true(30s, () => tab.is_visible("The day is corrected."))
    expect office.days() == ["2026-10-12 2026-10-02 2026-10-03"]
  })
}

test "a sighting keeps its week occupied until it's the biologist who moves it" with test_tabs {
  play(() => {
    office = open_office(today: "2027-01-09")
    office.report("2025-10-02", :empty, :empty)
    office.report("2026-10-02", :empty, :occupied)
    tab = office.open_bridge(office.ann)
    correct_by_form(tab, "Oct 2, 2026", "2026-10-09")
    expect tab.has_text(css("dialog"), "This sighting keeps work out of Oct 1 – Oct 7")
    expect tab.has_text(css("dialog"), "Ask her to correct it.")
    expect october_weeks(tab) == ["occupied", "unchecked", "unchecked"]

    desk = office.open_bridge(office.bea)
    correct_by_form(desk, "Oct 2, 2026", "2026-10-09")
    expect october_weeks(desk) == ["empty", "occupied", "unchecked"]
  })
}

test "a job has a conflict while a correction leaves one of its weeks unchecked" with test_tabs {
  play(() => {
    office = open_office(today: "2027-01-09")
    office.report_empty("2026-10-02", 2)
    office.schedule("2027-10-01", 2)
    tab = office.open_bridge(office.ann)
    correct_by_form(tab, "Oct 9, 2026", "2026-10-16")
    expect tab.texts(css(".jobs li")) == [
      "Paint Mill Creek Oct 1 – Oct 14, 2027 · 2 weeks Oct 8 – Oct 14 is now unchecked. Conflict",
    ]
    correct_by_form(tab, "Oct 16, 2026", "2026-10-09")
    expect tab.texts(css(".jobs li")) == ["Paint Mill Creek Oct 1 – Oct 14, 2027 · 2 weeks Clear"]
  })
}

test "a correction can make a plan ready, and answer its visit" with test_tabs {
  play(() => {
    office = open_office(today: "2027-01-09")
    for day in ["2025-10-02", "2026-10-30"] { office.report(day, :empty, :empty) }
    office.bea.send(office.saving("Repaint", 2, from: "2028-10-01"))
    expect office.ann.send(Server.visits.list()).map(it => it.week) == [40]

    tab = office.open_bridge(office.ann)
    correct_by_form(tab, "Oct 30, 2026", "2026-10-13")
    expect tab.texts(css(".plans li"))
      == ["Repaint Mill Creek Oct 1 – Oct 14, 2028 · 2 weeks Ready"]
    expect office.ann.send(Server.visits.list()).is_empty()
  })
}

test "a merged duplicate's look is corrected at the kept bridge, and what's withdrawn stays so"
    with test_tabs {
  play(() => {
    office = open_office(today: "2027-01-09")
    office.report("2026-02-10", :empty, :empty)
    office.ann.send(reviewing(office.reports()[0], bats: :withdraw))
    kept_id = add_bridge(office.bea, "Mill Race", "B-2")
    merge_into(office.bea, office.bridge_id, kept_id)
    tab = office.ann.open_tab("/bridges/{kept_id}")
    correct_by_form(tab, "Feb 10, 2026", "2024-02-29")
    expect rings(tab, 8) == ["unchecked", "empty", "unchecked"]

    office.bea.send(reviewing(office.reports()[0], bats: :restore))
    expect becomes_true(5s, () => rings(tab, 8) == ["empty", "empty", "empty"])
    expect rings(tab, 5) == ["unchecked", "unchecked", "unchecked"]
  })
}

test "not even the biologist corrects a look that an import added" with test_tabs {
  play(() => {
    office = open_office(today: "2027-01-09")
    row = NewLook { day: date("2019-11-05"), birds: :empty, bats: :empty }
    _ = office.bea.send(Server.looks.add_past(office.bridge_id, [row]))
    expect office.open_bridge(office.bea).texts(css("tbody tr"))
      == ["Nov 5, 2019 Empty Empty bea Review"]
    expect office.bea.send(office.correcting("2019-11-06")) fails e
      and e.message == "An imported look can't be corrected. The biologist can undo its import."
    expect office.days() == ["2019-11-05"]
  })
}

test "a report's history has its corrections and reviews in order, under Sightings too"
    with test_tabs {
  play(() => {
    office = open_office(today: "2027-01-09")
    office.report("2026-06-04", :occupied, :empty)
    office.ann.send(office.correcting("2026-06-05"))
    tab = invited("cy").0.open_tab(each("/sightings", "/bridges/{office.bridge_id}"))
    tab.click("History: Jun 5, 2026")
    wait(1m)
    office.bea.send(reviewing(office.reports()[0], birds: :dismiss))
    wait(1m)
    office.bea.send(office.correcting("2026-07-05"))
    wait(5s)
    expect tab.texts(css(".history li")) == [
      "ann corrected the day from Jun 4, 2026 to Jun 5, 2026 Jan 9, 2027, 12:00 PM: Typed up late",
      "bea dismissed the bird sighting Jan 9, 2027: A mistake",
      "bea corrected the day from Jun 5, 2026 to Jul 5, 2026 Jan 9, 2027, 12:02 PM: Typed up late",
    ]
  })
}
