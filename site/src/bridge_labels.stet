// How the page names a bridge.
import ../../src/bridges { Details }

// Such as "Mill Creek · 041-0227".
pub fn name_and_number(details: Details) -> Text { "{details.name} · {details.number}" }

// Such as "041-0227 · US 50 · Jackson".
pub fn whereabouts(details: Details) -> Text {
  parts: List<Text> = [details.number, details.route, details.county]
  parts.filter(part => not part.is_blank()).join(" · ")
}
