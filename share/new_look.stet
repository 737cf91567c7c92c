// A look as the report form or an import sends it. A form shows the message after each `where`.
import time { Date }
import ./calendar { Findings, Status }

pub type LookDay = Date where it.year >= 1950, "Check the year."
pub type Note = Text where it.char_count() <= 1_000, "Keep the note to 1,000 characters."

// Neither animal has a default, so that nothing is reported empty by being left out.
pub data NewLook { day: LookDay, birds: Status, bats: Status, note: Note = "" }

pub fn NewLook.findings(self) -> Findings { Findings { birds: @birds, bats: @bats } }
