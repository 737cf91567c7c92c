// Reporting a look under a bridge, and reading the reports.
import calls
import fields
import time { Date }
import server/backend { ServerZone, Tx, User }
import ../share/calendar { Findings, Status }
import ./access
import ./account
import ./records { Look, LookDay, Note }
import ./state { State }

// Neither animal has a default, so that nothing is reported empty by being left out.
pub data NewLook { day: LookDay, birds: Status, bats: Status, note: Note = "" }

pub data Report { key id: Text, day: Date, found: Findings, note: Text, reporter: Text }
pub Report is fields.Fields

fn Report.new(db: State, id: Str, look: Look) -> Report {
  Report {
    id,
    day: look.day,
    found: look.found,
    note: look.note,
    reporter: account.name_of(db, look.reporter_id),
  }
}

export query at_bridge(user: User, db: State, bridge_id: Text) -> List<Report> {
  _ = access.bridge(db, bridge_id)
  db.looks_at(user, bridge_id).map(((id, look)) => Report(db, id, look))
}

export mutation report(
  edit db: State,
  edit tx: Tx,
  zone: ServerZone,
  bridge_id: Text,
  look: NewLook,
) {
  _ = access.bridge(db, bridge_id)
  if look.day > zone.to_local(tx.now).date {
    fail calls.invalid("That day hasn't come yet.", field: "day")
  }

  if look.birds == :unchecked and look.bats == :unchecked {
    fail calls.invalid("Say what you found for birds, for bats, or for both.")
  }

  db.add_look(bridge_id, tx.new_id(), Look {
    day: look.day,
    found: Findings { birds: look.birds, bats: look.bats },
    note: look.note,
    reporter_id: tx.user_id,
    reported_at: tx.now,
  })
}
