import calls { ExportCall }
import tasks
import test_tabs { css }
import server/scenarios { wait }
import ../share/new_look { NewLook }
import ../share/weeks { date }
import ./helpers/accounts { invited, signed_in }
import ./helpers/bridge_page { october_weeks }
import ./helpers/office { Office, open_office }
import ./helpers/requests { add_bridge, merge_into, reporting, reviewing, undoing }
import ./looks { PastLooks }
import ./main { play }

with scenarios

fn october() -> PastLooks {
  [
    NewLook { day: date("2025-10-02"), birds: :empty, bats: :empty },
    NewLook { day: date("2025-10-09"), birds: :empty, bats: :empty },
    NewLook { day: date("2025-10-16"), birds: :empty, bats: :occupied },
  ]
}

// Returns how many looks that added.
fn Office.import_october(self) -> Int { @bea.send(Server.looks.add_past(@bridge_id, october())) }

// A crew has reported the first of October's looks, and the import has added the other two.
fn imported_office() -> Office {
  office = open_office()
  office.report("2025-10-02", :empty, :empty)
  expect office.import_october() == 2
  office
}

// The call that would undo the latest import.
fn Office.undoing_last(self, dismisses_sightings: Bool) -> ExportCall<()> {
  listed = @bea.send(Server.imports.at_bridge(@bridge_id))
  undoing(@bridge_id, listed.last() else panic("no import"), dismisses_sightings)
}

test "a bridge lists the imports that added looks, and those of a merged duplicate" with test_tabs {
  play(() => {
    office = imported_office()
    expect office.import_october() == 0
    wait(5m)
    twin = add_bridge(office.bea, "Mill Creek", "B-01")
    _ = office.bea.send(Server.looks.add_past(twin, october()))
    tab = office.open_bridge(office.ann)
    expect tab.texts(css(".imports li")) == ["bea imported 2 looks Mar 1, 2027, 9:00 AM"]

    merge_into(office.bea, twin, office.bridge_id)
    tab.reload()
    expect tab.texts(css(".imports li"))
      == ["bea imported 2 looks Mar 1, 2027, 9:00 AM", "bea imported 3 looks Mar 1, 2027, 9:05 AM"]
  })
}

const undo_button = "Undo the import of Mar 1, 2027, 9:00 AM"

test "an undo withdraws an import's empties, and its sightings only if the box is ticked"
    with test_tabs {
  play(() => {
    office = imported_office()
    office.schedule("2027-10-01", 2)
    tab = office.open_bridge(office.bea)
    tab.click(undo_button)
    expect tab.is_visible("This withdraws 3 findings of “empty”.")
    tab.click("Also dismiss its 1 sighting")
    tab.click("Cancel")

    tab.click(undo_button)
    expect not tab.is_checked("Also dismiss its 1 sighting")
    tab.type("Why?", "The wrong file")
    tab.click("Undo the import")
    expect october_weeks(tab) == ["empty", "unchecked", "occupied"]
    expect tab.texts(css(".jobs .badge")) == ["Conflict"]

    tab.click(undo_button)
    tab.type("Why?", "Its bats too")
    tab.click("Undo the import")
    expect tab.is_visible("Only its sightings still count. Tick the box to dismiss them.")
    tab.click("Also dismiss its 1 sighting")
    tab.click("Undo the import")
    expect october_weeks(tab) == ["empty", "unchecked", "unchecked"]
    expect tab.texts(css(".imports .badge")) == ["No longer counts"]
      and not tab.is_visible(undo_button)
    expect office.reports().map(it => it.reviews.size) == [0, 1, 2]

    tab.click("Review: Oct 16, 2025")
    expect tab.texts(css(".history li")) == [
      "bea withdrew “no birds” Mar 1, 2027: The wrong file",
      "bea dismissed the bat sighting Mar 1, 2027: Its bats too",
    ]
  })
}

test "an import with no sightings is undone without the box" with test_tabs {
  play(() => {
    office = open_office()
    _ = office.bea.send(Server.looks.add_past(office.bridge_id, [october()[0]]))
    tab = office.open_bridge(office.bea)
    tab.click(undo_button)
    tab.type("Why?", "The wrong file")
    tab.click("Undo the import")
    expect office.reports()[0].reviews.size == 1
  })
}

test "an undo isn't offered to anyone else, and is refused to them or with no reason"
    with test_tabs {
  play(() => {
    office = imported_office()
    call = office.undoing_last(false)
    for person in [copy office.ann, signed_in("admin")] {
      expect not office.open_bridge(person).is_visible(undo_button)
      expect person.send(call) fails e and e.message == "Only the biologist can undo an import."
    }

    expect office.bea.post(call.path, call.body.replace("The wrong file", " "))
      .contains("Say why, in up to 500 characters.")
    expect office.reports().all(it => it.reviews.is_empty())
  })
}

test "a late undo doesn't take back a restoration, but a new one can" {
  play(() => {
    office = imported_office()
    late = office.undoing_last(true)
    office.bea.send(late)
    expect office.bea.send(office.undoing_last(true)) fails e
      and e.message == "Nothing of this import still counts."

    for report in office.reports()[1..] { office.bea.send(reviewing(report, :restore, :restore)) }
    expect office.bea.send(late) fails e and e.code == "changed_elsewhere"
    expect office.reports().all(it => it.counted == it.found)
    office.bea.send(office.undoing_last(true))
    expect office.reports().map(it => it.reviews.size) == [0, 3, 3]
  })
}

test "a file comes in again after it's undone, but only once" with test_tabs {
  play(() => {
    office = imported_office()
    office.schedule("2027-10-01", 2)
    for dismisses_sightings in [false, true] {
      office.bea.send(office.undoing_last(dismisses_sightings))
    }

    expect office.import_october() == 2
    expect office.import_october() == 0
    tab = office.open_bridge(office.ann)
    expect october_weeks(tab) == ["empty", "empty", "occupied"]
    expect tab.texts(css(".jobs .badge")) == ["Clear"] and tab.count(css(".imports li")) == 2
  })
}

test "a look that was withdrawn by hand, and that the undo left alone, still keeps its row out" {
  play(() => {
    office = imported_office()
    office.bea.send(reviewing(office.reports()[1], :withdraw, :withdraw))
    office.bea.send(office.undoing_last(true))
    expect office.import_october() == 1
    expect office.reports()[3].day == date("2025-10-16")
  })
}

test "when two biologists undo an import as a crew reports a like look, the crew's still counts" {
  play(() => {
    (office, (di, _)) = (imported_office(), invited("di", :biologist))
    undo = office.undoing_last(true)
    simulate(only: [], () => {
      replies = tasks.map_index(3, i => match i {
        0 => office.bea.post_call(undo)
        1 => di.post_call(undo)
        else => office.ann.post_call(reporting(office.bridge_id, "2025-10-16", :empty, :occupied))
      })

      expect replies.count(reply => reply.status() == 200) == 2
      expect office.reports().map(it => (it.counted.bats, it.reviews.size))
        == [(:empty, 0), (:unchecked, 1), (:unchecked, 1), (:occupied, 0)]
    })
  })
}

test "readers hide the sightings that imports added, on every page" with test_tabs {
  play(() => {
    office = open_office()
    _ = office.import_october()
    tab = office.ann.open_tab("/sightings")
    tab.click("Hide imported sightings")
    expect tab.has_text(css("main"), "There are no sightings, apart from any that were imported.")

    // The biologist's own report isn't an import.
    office.bea.send(reporting(office.bridge_id, "2026-05-01", :occupied, :empty))
    for day in 1..=25 {
      office.report("2026-06-{day.zero_pad(2)}", :occupied, :empty)
    }

    nests = List.filled_by(30, i => NewLook {
      day: date("{1990 + i}-06-01"),
      birds: :occupied,
      bats: :empty,
    })

    _ = office.bea.send(Server.looks.add_past(office.bridge_id, PastLooks(nests)))
    tab.reload()
    days = tab.texts(css("main li small"))
    expect days.size == 25 and days[0] == "Jun 25, 2026 · ann"
    tab.click("Earlier sightings")
    expect tab.texts(css("main li small")) == ["May 1, 2026 · bea"]
    expect not tab.is_visible("Earlier sightings")
    tab.click("Latest sightings")
    expect tab.texts(css("main li small")) == days and tab.is_checked("Hide imported sightings")

    tab.click("Earlier sightings")
    tab.click("Hide imported sightings")
    expect tab.texts(css("main li small"))[0] == "Jun 1, 2019 · bea"
  })
}
