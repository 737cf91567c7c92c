// Tells a crew of the looks that are on this device and haven't been sent.
import drafts
import icons { Icon }
import ../../share/calendar { Animal }
import ../../src/bridges
import ./bridge_labels { name_and_number }
import ./look_draft { begun_at, bridge_label, entered, finding_label, form_address }

// Only the report form keeps drafts, and it shows those of its own address.
pub view UnsentLooks() {
  live unsent = drafts.all.filter(draft => not draft.has_form)

  if not @unsent.is_empty() {
    <aside class="unsent-looks alert warning" aria-label="Unsent looks">
      <Icon name={icons.triangle_alert}/>
      <div>
        <strong>"You have {@unsent.size.with_noun("unsent look", "unsent looks")}."</strong>
        <ul>
          for draft in @unsent key draft.id { <UnsentLook draft={draft}/> }
        </ul>
        // Stet sets this limit, and src/unsent_looks/reminders.tests checks it.
        <small>
          "This device keeps a look for about six months (182 days) after its last change, and then erases it. Nothing sends it by itself."
        </small>
      </div>
    </aside>
  }
}

view UnsentLook(draft: drafts.Summary) {
  live findings = Animal.all.filter_map(animal => entered(draft, finding_label(animal)))

  <li>
    <span>
      if entered(draft, bridge_label) is some(bridge) {
        <b>"For {bridge}"</b>
      } else if begun_at(draft) is some(bridge_id) {
        <BegunAt bridge_id={bridge_id}/>
      } else {
        <b>"No bridge chosen"</b>
      }
      " "
      <small>{@findings.join(", ")}</small>
      if draft.status is :sending | :sending_elsewhere | :checking | :may_be_saved {
        " "
        <small>"It may already have been saved."</small>
      }
    </span>
    <a href={form_address(draft)}>"Open it"</a>
  </li>
}

view BegunAt(bridge_id: Text) {
  live found = Server.bridges.find(bridge_id)

  <b>
    match @found {
      some(some(details)) => "Begun at {name_and_number(details)}"
      some(none) => "Begun at a bridge that has gone from the list"
      none => "Begun at a bridge"
    }
  </b>
}
