// The rows that are saved. A form shows the message that follows each `where`.
import time { Date }
import unicode
import ../share/calendar { Findings, Observation }

// ## Bridges

pub type BridgeNumber = Text
  where not it.is_blank() and it.char_count() <= 30, "Enter a number of up to 30 characters."

pub type Title = Text
  where not it.is_blank() and it.char_count() <= 100, "Enter a name of up to 100 characters."

pub type Place = Text where it.char_count() <= 60, "Keep this to 60 characters."

pub data Bridge { name: Title, number: BridgeNumber, route: Place, county: Place }

// Two structure numbers are the same if they differ only in their case or spacing.
pub fn number_key(number: Str) -> Text { unicode.name_key(number) }

// ## Looks

pub type LookDay = Date where it.year >= 1950, "Check the year."
pub type Note = Text where it.char_count() <= 1_000, "Keep the note to 1,000 characters."

// One look under a bridge, on `day`. It may have been reported much later.
pub data Look { day: LookDay, found: Findings, note: Note, reporter_id: Text, reported_at: Moment }

pub fn Look.observation(self) -> Observation { Observation { day: @day, findings: @found } }
