import tasks
import test_tabs { BrowserTab, css, role }
import extra/data_table { Query }
import server/scenarios { becomes_true, kill, start, wait }
import ../share/weeks { date }
import ./helpers/accounts { invited, signed_in }
import ./helpers/bridge_page { rings }
import ./helpers/office { Office, open_office }
import ./helpers/requests {
  add_bridge, edit_bridge, merge_into, merging, reporting, reviewing, scheduling,
}
import ./jobs
import ./looks
import ./main { play, play_after_upgrade }
import ./visits

with scenarios

// Returns the ids of 041-0227, which has bats from June 4, and of 41-0227, which has a job then.
fn Office.list_twice(self) -> (Text, Text) {
  first = add_bridge(@bea, "Sand Fork", "041-0227")
  second = add_bridge(@bea, "Sandy Fork", "41-0227")
  @ann.send(reporting(first, "2025-06-04", :empty, :occupied))
  @ann.send(reporting(first, "2025-06-18", :empty, :unchecked))
  @ann.send(reporting(second, "2026-06-05", :empty, :empty))
  @ann.send(reporting(second, "2026-06-12", :empty, :empty))
  @ann.send(reporting(second, "2026-06-19", :unchecked, :empty))
  @bea.send(scheduling(second, "2027-06-04", 1))
  (first, second)
}

fn choose_duplicate(tab: BrowserTab, typed: Str, option: Str) {
  tab.click("More")
  tab.click("Merge a duplicate")
  tab.type("Duplicate", typed)
  tab.click(role(:option, option))
}

test "the biologist sees what a merge would change, and the job in the bats' week is then flagged"
    with test_tabs {
  play(() => {
    office = open_office()
    (first, _) = office.list_twice()
    tab = office.bea.open_tab("/bridges/{first}?weeks=2")
    choose_duplicate(tab, "sandy", "Sandy Fork · 41-0227")
    expect tab.texts(css("dialog dd")) == ["Sand Fork · 041-0227", "Sandy Fork · 41-0227"]
    expect tab.texts(css(".week-changes li"))
      == ["Jun 11 – Jun 17 Unchecked → Empty", "Jun 18 – Jun 24 Unchecked → Empty"]

    tab.type("Why?", "A zero was dropped")
    tab.click("Merge")
    expect tab.count(css("dialog")) == 0
    expect tab.count(css("tbody tr")) == 5 and rings(tab, 22)[0] == "occupied"
    expect tab.texts(css(".windows strong")) == ["Jun 11 – Jun 24"]
    expect tab.texts(css(".jobs .badge")) == ["Conflict"]
    expect tab.texts(css(".events li")) == [
      "bea merged Sandy Fork · 41-0227 into Sand Fork · 041-0227 A zero was dropped "
        + "Mar 1, 2027, 9:00 AM",
    ]
  })
}

test "the calendar is the same whichever is kept, and the duplicate leaves every list" {
  play(() => {
    office = open_office()
    (first, second) = office.list_twice()
    (kept, duplicate) = if each(true, false) { (first, second) } else { (second, first) }
    merge_into(office.bea, duplicate, kept)
    kill()
    start([])

    [listed] = office.ann.send(Server.bridges.list(Query { search: "fork" })).rows else never
    expect listed.id == kept and listed.last_look == date("2026-06-19")
    expect [22, 23, 24].map(week => listed.calendar.status(week)) == [:occupied, :empty, :empty]
    expect listed.calendar.count(:unchecked) == 49
    expect office.ann.send(Server.bridges.suggest("fork")).map(it => it.id) == [kept]
    expect office.ann.send(Server.looks.at_bridge(kept)).map(it => "{it.day}")
      == ["2025-06-04", "2025-06-18", "2026-06-05", "2026-06-12", "2026-06-19"]
    expect office.ann.send(Server.jobs.unfinished(kept))
        .map(it => (it.bridge_id, it.bridge, it.clashes.size))
      == [(kept, listed.details, 1)]
    expect office.ann.send(Server.looks.sightings("")).sightings
        .map(it => (it.bridge_id, it.bridge_name))
      == [(kept, listed.details.name)]
  })
}

test "a merge is refused to anyone else, with no reason, or into the same bridge" {
  play(() => {
    office = open_office()
    (first, second) = office.list_twice()
    for person in [copy office.ann, signed_in("admin")] {
      expect person.send(merging(person, second, first)) fails e
        and e.message == "Only the biologist can merge bridges."
    }

    shown = office.bea.send(Server.merges.preview(first, second))
    itself = Seen.of(Preview { kept: shown.kept, duplicate: shown.kept, changes: [] })
    expect office.bea.send(Server.merges.merge(itself, "Why not")) fails e
      and e.message == "A bridge can't be merged into itself."

    call = merging(office.bea, second, first)
    expect office.bea.post(call.path, call.body.replace("Listed twice", " "))
      .contains("Say why, in up to 500 characters.")
    expect office.ann.send(Server.bridges.list(Query {})).total == 3
  })
}

test "a dismissed sighting keeps its review through a merge, and a shared visit is listed once" {
  play(() => {
    office = open_office()
    twin = add_bridge(office.bea, "Mill Creek", "B-01")
    office.ann.send(reporting(twin, "2025-06-04", :empty, :occupied))
    office.bea.send(reviewing(office.bea.send(Server.looks.at_bridge(twin))[0], bats: :dismiss))
    for (id, week) in [(copy twin, 39), (copy office.bridge_id, 39), (copy twin, 40)] {
      office.bea.send(Server.visits.ask(id, week))
    }

    merge_into(office.bea, twin, office.bridge_id)
    [report] = office.reports() else never
    expect report.counted.bats == :unchecked and report.reporter == "ann"
    expect report.reviews.map(it => (it.reviewer, it.reason)) == [("bea", "A mistake")]
    expect office.ann.send(Server.visits.list()).map(it => (it.bridge_id, it.week))
      == [(office.bridge_id, 39), (office.bridge_id, 40)]

    office.bea.send(reviewing(report, bats: :restore))
    expect office.ann.send(Server.bridges.list(Query {})).rows[0].calendar.status(22) == :occupied
  })
}

test "a merge is refused if the weeks or the names are no longer those that were shown" {
  play(() => {
    office = open_office()
    (first, second) = office.list_twice()
    late = merging(office.bea, second, first)
    if each(true, false) {
      office.ann.send(reporting(second, "2026-06-12", :occupied, :empty))
    } else {
      edit_bridge(office.bea, second, details => { details.number = "X-9" })
    }

    expect office.bea.send(late) fails e and e.code == "changed_elsewhere"
  })
}

test "twins stop warning once they're merged, and the kept one can then be renamed" with test_tabs {
  play_after_upgrade(["B 1", "B1"], () => {
    (bea, _) = invited("bea", :biologist)
    expect edit_bridge(bea, "0", details => { details.name = "Mill Creek" }) fails e
      and e.field == "number"
    merge_into(bea, "1", "0")
    edit_bridge(bea, "0", details => { details.name = "Mill Creek" })
    tab = bea.open_tab("/bridges/0")
    expect tab.texts(css("main > header hgroup")) == ["Mill Creek B 1"]
    expect tab.count(css(".twin")) == 0
  })
}

test "a sighting that comes in while the preview is open is shown before the merge goes ahead"
    with test_tabs {
  play(() => {
    office = open_office()
    (first, second) = office.list_twice()
    tab = office.bea.open_tab("/bridges/{first}")
    choose_duplicate(tab, "sand", "Sandy Fork · 41-0227")
    tab.type("Why?", "A zero was dropped")
    office.ann.send(reporting(second, "2026-06-12", :occupied, :empty))
    wait(5s)
    tab.click("Merge")
    expect tab.texts(css(".week-changes li"))[0] == "Jun 11 – Jun 17 Unchecked → Occupied"
    expect office.ann.send(Server.bridges.suggest("sand")).size == 2
    tab.click("Merge")
    expect office.ann.send(Server.bridges.suggest("sand")).size == 1
  })
}

test "a duplicate's link opens the kept bridge, whose history has every edit and merge"
    with test_tabs {
  play(() => {
    office = open_office()
    (a, b) = (add_bridge(office.bea, "Alder", "A"), add_bridge(office.bea, "Birch", "B"))
    left_open = office.ann.open_tab("/bridges/{a}")
    edit_bridge(office.bea, office.bridge_id, details => { details.route = "US 9" })
    edit_bridge(office.bea, a, details => { details.county = "Clay" })
    merge_into(office.bea, a, b)
    merge_into(office.bea, b, office.bridge_id)
    tab = office.ann.open_tab("/bridges/{a}?weeks=2")
    expect tab.address() == "/bridges/{office.bridge_id}?weeks=2"
    expect tab.texts(css(".events li > div")) == [
      "bea edited Mill Creek · B-1 Route: (blank) → US 9",
      "bea edited Alder · A County: (blank) → Clay",
      "bea merged Alder · A into Birch · B Listed twice",
      "bea merged Birch · B into Mill Creek · B-1 Listed twice",
    ]

    expect becomes_true(5s, () => left_open.address() == "/bridges/{office.bridge_id}?weeks=4")
  })
}

test "an old screen's plans go to the kept bridge, but it can't edit, remove or merge the duplicate" {
  play(() => {
    office = open_office()
    (first, second) = office.list_twice()
    (again, backwards) = (merging(office.bea, second, first), merging(office.bea, first, second))
    entry = office.bea.send(Server.merges.preview(first, second)).duplicate
    office.bea.send(again)
    for late in [again, backwards, Server.bridges.remove(Seen.of(entry))] {
      expect office.bea.send(late) fails e
        and e.message == "That bridge has been merged into another."
    }

    expect edit_bridge(office.bea, second, details => { details.name = "Back" }) fails e
      and e.message == "That bridge has been merged into another."

    expect office.bea.send(scheduling(second, "2027-06-04", 1)) fails e
      and e.message == "Jun 4 – Jun 10 is occupied, so the job doesn't fit."
    office.bea.send(Server.visits.ask(second, 39))
    expect office.ann.send(Server.visits.asked_weeks(first)) == [39]
    office.bea.send(Server.visits.remove(second, 39))
    expect office.ann.send(Server.visits.list()).is_empty()
  })
}

test "when two biologists merge a pair opposite ways as a crew reports, one bridge has every report" {
  play(() => {
    (office, (di, _)) = (open_office(), invited("di", :biologist))
    (first, second) = office.list_twice()
    (one_way, other_way) = (merging(office.bea, first, second), merging(di, second, first))
    simulate(only: [], () => {
      replies = tasks.map_index(3, i => match i {
        0 => office.bea.post_call(one_way)
        1 => di.post_call(other_way)
        else => office.ann.post_call(reporting(first, "2024-06-04", :empty, :occupied))
      })

      expect replies[2].status() == 200 and replies.count(reply => reply.status() == 200) == 2
      [kept] = office.ann.send(Server.bridges.suggest("fork")) else never
      expect office.ann.send(Server.looks.at_bridge(kept.id)).size == 6
    })
  })
}
