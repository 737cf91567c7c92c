// Who may do what. Everyone who is signed in may see everything, and may report a look.
import calls
import server/backend { Tx }
import ./records { Bridge }
import ./roles { Role }
import ./state { State }

pub table Duty | refusal: Str {
  keep_bridges | "Only the office can change the list of bridges."
}

pub fn may(rank: Int, duty: Duty) -> Bool {
  match duty {
    :keep_bridges => rank >= Role.biologist.rank()
  }
}

pub fn permit(tx: Tx, duty: Duty) {
  if not may(tx.role, duty) { fail calls.forbidden(duty.refusal) }
}

pub fn bridge(db: State, id: Str) -> Bridge {
  db.bridges.get(id) else fail calls.not_found("That bridge isn't on the list.")
}
