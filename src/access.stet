// Who may do what. Everyone who is signed in may see everything, and may report a look.
import calls
import time { Date }
import server/backend { Tx, User }
import ../share/weeks { week_of }
import ./records { Bridge, Look, Plan, Verdict }
import ./roles { Role }
import ./state { State }

pub table Duty          | refusal: Str {
  keep_bridges          | "Only the office can change the list of bridges."
  plan                  | "Only the biologist can plan visits and jobs."
  import_looks          | "Only the biologist can import past looks."
  edit_reported_bridges | "This bridge has reports, so only the biologist can edit it."
  merge_bridges         | "Only the biologist can merge bridges."
  undo_imports          | "Only the biologist can undo an import."
}

pub fn may(rank: Int, duty: Duty) -> Bool {
  match duty {
    :keep_bridges => rank >= Role.biologist.rank()
    :plan | :import_looks | :edit_reported_bridges | :merge_bridges | :undo_imports =>
      is_biologist(rank)
  }
}

pub fn permit(tx: Tx, duty: Duty) {
  if not may(tx.role, duty) { fail calls.forbidden(duty.refusal) }
}

// A merged duplicate's id leads to the bridge that was kept.
pub fn bridge(db: State, id: Str) -> Bridge {
  db.bridges.get(db.kept_id(id)) else fail calls.not_found("That bridge isn't on the list.")
}

// For a change to the list itself, where a duplicate's id mustn't stand for the kept bridge.
pub fn entry(db: State, id: Str) -> Bridge {
  if db.is_merged(id) {
    fail calls.invalid("That bridge has been merged into another.")
  }

  bridge(db, id)
}

pub fn look(db: State, user: User, bridge_id: Str, id: Str) -> Look {
  db.look(user, bridge_id, id) else fail calls.not_found("There's no such report.")
}

pub fn plan(db: State, id: Str) -> Plan {
  db.plans.get(id) else fail calls.invalid("That plan has already been scheduled or cancelled.")
}

// Returns why this person may not give a verdict on a look, or none if they may. The list of
// reports asks this too, so the page offers only what the server would allow.
pub fn verdict_refusal(user_id: Str, rank: Int, saved: Look, verdict: Verdict) -> Str? {
  verdict_rules(verdict, is_biologist(rank), is_reporter: saved.reporter_id == user_id)
}

// Withdrawing an "empty" can only close a window, so whoever made the mistake may do it.
table verdict_rules(verdict: Verdict, is_biologist: Bool, is_reporter: Bool) -> Str? {
  _         | true | _    => none
  :withdraw | _    | true => none
  :withdraw | _    | _    => "Only the biologist can withdraw someone else's finding."
  :dismiss  | _    | _    => "Only the biologist can dismiss a sighting."
  :restore  | _    | _    => "Only the biologist can restore a finding."
}

// Returns why this person may not correct a look to that day, or none if they may.
pub fn correction_refusal(user_id: Str, rank: Int, saved: Look, day: Date) -> Str? {
  correction_rules(
    saved.import_id is not none,
    is_biologist(rank),
    is_reporter: saved.reporter_id == user_id,
    moves_sighting: saved.counted.has_sighting() and week_of(day) != week_of(saved.day),
  )
}

// Moving a sighting out of its week could open that week for work, just as dismissing it could.
table correction_rules(
  is_imported: Bool,
  is_biologist: Bool,
  is_reporter: Bool,
  moves_sighting: Bool,
) -> Str? {
  true | _    | _     | _    => "An imported look can't be corrected. The biologist can undo its import."
  _    | true | _     | _    => none
  _    | _    | false | _    => "Only the biologist can correct someone else's look."
  _    | _    | _     | true => "Only the biologist can move a sighting to another week. Ask her to correct it."
  _    | _    | _     | _    => none
}

// An admin outranks a biologist, but isn't one.
fn is_biologist(rank: Int) -> Bool { rank == Role.biologist.rank() }
