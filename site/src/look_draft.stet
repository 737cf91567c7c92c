// How an unsent look is kept on a device. The report form writes it, and the reminder reads it.
//
// Stet stores it under its form's address and name, with the paths of `Entry`'s fields, and with
// the label of each field that was filled in. Those are all that the reminder has to go by. A look
// may wait for months, so a change to any of them can strand one that an earlier release left.
import drafts
import ../../share/calendar { Animal }
import ../../share/new_look { NewLook }
import ./animals { animal_title }

// look_day.stet explains `is_day_entered`.
pub data Entry { bridge_id: Text?, look: NewLook, is_day_entered: Bool = false }

pub const draft_name = "report"

// ## The form's labels

pub const bridge_label = "Bridge"

pub fn finding_label(animal: Animal) -> Str { animal_title(animal) }

// What the crew entered in the field with that label, unless they left it as it was.
pub fn entered(draft: drafts.Summary, label: Str) -> Text? {
  draft.unshown.first_where(field => field.label == label)?.text
}

// ## The form's addresses

// Returns the bridge whose form a look was begun on, or none if it was begun at Report.
pub fn begun_at(draft: drafts.Summary) -> Text? {
  draft.path.strip_prefix("/report/").map(id => Text(id))
}

pub fn form_address(draft: drafts.Summary) -> Href {
  if begun_at(draft) is some(id) { "/report/{id}" } else { "/report" }
}
