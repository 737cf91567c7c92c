import test_tabs { css }
import server/scenarios { wait }
import ../share/weeks { date }
import ./bridges { add_bridge }
import ./looks { NewLook, Office, PastLooks, open_office }
import ./main { play }
import ./merges { merge_into }

with scenarios

fn october() -> PastLooks {
  [
    NewLook { day: date("2025-10-02"), birds: :empty, bats: :empty },
    NewLook { day: date("2025-10-09"), birds: :empty, bats: :empty },
    NewLook { day: date("2025-10-16"), birds: :empty, bats: :occupied },
  ]
}

// Returns how many looks that added.
fn Office.import_october(self) -> Int { @bea.send(Server.looks.add_past(@bridge_id, october())) }

// A crew has reported the first of October's looks, and the import has added the other two.
fn imported_office() -> Office {
  office = open_office()
  office.report("2025-10-02", :empty, :empty)
  expect office.import_october() == 2
  office
}

test "a bridge lists the imports that added looks, and those of a merged duplicate" with test_tabs {
  play(() => {
    office = imported_office()
    expect office.import_october() == 0
    wait(5m)
    twin = add_bridge(office.bea, "Mill Creek", "B-01")
    _ = office.bea.send(Server.looks.add_past(twin, october()))
    tab = office.open_bridge(office.ann)
    expect tab.texts(css(".imports li")) == ["bea imported 2 looks Mar 1, 2027, 9:00 AM"]

    merge_into(office.bea, twin, office.bridge_id)
    tab.reload()
    expect tab.texts(css(".imports li"))
      == ["bea imported 2 looks Mar 1, 2027, 9:00 AM", "bea imported 3 looks Mar 1, 2027, 9:05 AM"]
  })
}
