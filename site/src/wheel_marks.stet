// The planner's answers and the scheduled jobs, drawn on the wheel.
import ../../share/calendar { Calendar }
import ../../share/weeks { Length, Span, Week }
import ../../share/windows { openings, windows }
import ./wheel { coordinates, point_at }

const window_radius = 188.0
const option_radius = 168.0
const job_radius = 151.0

// An SVG arc can't be a whole circle, so this is two, which meet halfway.
fn arc(span: Span, radius: F64) -> Text {
  (from, to) = (F64(span.first) + 0.2, F64(span.first + span.length) - 0.2)
  curve = "A{radius} {radius} 0 0 1"
  "M{coordinates(from, radius)}{curve} {coordinates((from + to) / 2.0, radius)}"
    + "{curve} {coordinates(to, radius)}"
}

// An arc for each window that fits the job, and a dot for each week that's worth a visit. If one of
// those is chosen, the window that it could open is dashed.
pub view WindowMarks(calendar: Calendar, job: Length, chosen: Week?) {
  live visits = openings(calendar, job)

  for opening in @visits if opening.week == chosen {
    <path class="possible-arc" d={arc(opening.window, window_radius)}/>
  }
  for window in windows(calendar, job) key window.first {
    <path class="window-arc" d={arc(window, window_radius)}/>
  }
  for opening in @visits {
    center = point_at(F64(opening.week) + 0.5, window_radius)
    <circle class="opening-dot" cx={center.x} cy={center.y} r="5"/>
  }
}

pub view OptionMark(span: Span) { <path class="option-arc" d={arc(span, option_radius)}/> }

pub view JobMark(span: Span) { <path class="job-arc" d={arc(span, job_radius)}/> }
