// What has been done to a bridge's entry on the list, by whom and when.
import locale
import ../../src/bridges { Details }
import ../../src/history { PastEvent }
import ./bridge_labels { name_and_number }

pub view HistoryList(events: List<PastEvent>) {
  <ol class="list events">
    for event in events {
      <li>
        <div>
          match event.deed {
            :edited(was, now) => {
              "{event.author} edited {name_and_number(was)}"
              for change in changes(was, now) { <small>{change}</small> }
            }
            :merged(duplicate, kept, reason) => {
              "{event.author} merged {name_and_number(duplicate)} into {name_and_number(kept)}"
              <small>{reason}</small>
            }
          }
        </div>
        <small>{locale.date_time(event.at)}</small>
      </li>
    }
  </ol>
}

// Such as "Route: US 9 → US 20".
fn changes(was: Details, now: Details) -> List<Text> {
  parts: List<(Str, Str, Str)> = [
    ("Name", was.name, now.name),
    ("Structure number", was.number, now.number),
    ("Route", was.route, now.route),
    ("County", was.county, now.county),
  ]

  parts
    .filter(((_, from, to)) => from != to)
    .map(((label, from, to)) => "{label}: {or_blank(from)} → {or_blank(to)}")
}

fn or_blank(text: Str) -> Text {
  if text.is_blank() { "(blank)" } else { text }
}
