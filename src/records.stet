// The rows that are saved. A form shows the message that follows each `where`.
import ../share/calendar { Animal, Findings, Observation }
import ../share/new_look { LookDay, Note }
import ../share/weeks { DatedWeek, Length, Span }

// ## Bridges

pub type BridgeNumber = Text
  where not it.is_blank() and it.char_count() <= 30, "Enter a number of up to 30 characters."

pub type Title = Text
  where not it.is_blank() and it.char_count() <= 100, "Enter a name of up to 100 characters."

pub type Place = Text where it.char_count() <= 60, "Keep this to 60 characters."

pub data Bridge { name: Title, number: BridgeNumber, route: Place, county: Place }

pub type Deed = edited(was: Bridge, now: Bridge) | merged(duplicate: Bridge, kept: Bridge, Reason)

// An entry in a bridge's history.
pub data Event { deed: Deed, author_id: Text, at: Moment }

// ## Looks

// One look under a bridge, on `day`. `found` is what was reported, and `counted` is what the
// calendar takes from it. A review can set a finding aside, but can't turn a sighting into "empty".
// A correction changes `day`, so the first one has the day that the look was sent with.
pub data Look {
  day: LookDay,
  found: Findings,
  counted: Findings,
  note: Note,
  reporter_id: Text,
  reported_at: Moment,
  reviews: List<Review> = [],
  import_id: Text? = none,  // The looks that one import added have the same id.
  corrections: List<Correction> = [],
}
  where (counted.birds == found.birds or counted.birds == :unchecked)
    and (counted.bats == found.bats or counted.bats == :unchecked)

pub fn Look.observation(self) -> Observation { Observation { day: @day, findings: @counted } }

pub type Reason = Text
  where not it.is_blank() and it.char_count() <= 500, "Say why, in up to 500 characters."

// A sighting is dismissed, an "empty" is withdrawn, and either may be restored.
pub type Verdict = dismiss | withdraw | restore

pub data Review {
  birds: Verdict?,
  bats: Verdict?,
  reason: Reason,
  reviewer_id: Text,
  at: Moment,
  is_undo: Bool = false,  // Whether it was made by undoing the look's import.
}

pub data Correction { from: LookDay, to: LookDay, reason: Reason, corrector_id: Text, at: Moment }

// The one verdict that would change what's counted for an animal, unless nobody checked for it.
pub fn Look.open_verdict(self, animal: Animal) -> Verdict? {
  match @counted.of(animal) {
    :occupied => :dismiss
    :empty => :withdraw
    :unchecked => if @found.of(animal) == :unchecked { none } else { :restore }
  }
}

// ## Visits, jobs and plans

pub data VisitRequest { asked_by: Text, asked_at: Moment }

pub data Job { bridge_id: Text, title: Title, start: DatedWeek, length: Length, scheduled_by: Text }

pub fn Job.span(self) -> Span { @start.span(@length) }

// A job that's waiting for its weeks to be surveyed.
pub data Plan { bridge_id: Text, title: Title, start: DatedWeek, length: Length, planned_by: Text }
