// The circular calendar. The year runs clockwise from January at the top, and a point's `turn` is
// how many weeks round it is.
import math
import widgets/list_keys
import ../../share/calendar { Calendar, Status }
import ../../share/weeks { Week, day_in_year, month_name, week_label, week_of, weeks_in_year }
import ./animals { StatusLabel }
import ./today

data Ring { inner: F64, outer: F64 }

const both_ring = Ring { inner: 140.0, outer: 178.0 }
const birds_ring = Ring { inner: 122.0, outer: 136.0 }
const bats_ring = Ring { inner: 105.0, outer: 119.0 }
const all_rings = Ring { inner: 103.0, outer: 180.0 }
const month_radius = 211.0

pub data Point { x: F64, y: F64 }

pub fn point_at(turn: F64, radius: F64) -> Point {
  angle = turn / F64(weeks_in_year) * math.tau
  Point { x: radius * angle.sin(), y: -radius * angle.cos() }
}

pub fn coordinates(turn: F64, radius: F64) -> Text {
  point = point_at(turn, radius)
  "{point.x.to_fixed(1)} {point.y.to_fixed(1)}"
}

fn sector(week: Week, ring: Ring) -> Text {
  (from, to) = (F64(week), F64(week + 1))
  Ring { inner, outer } = ring
  "M{coordinates(from, outer)}A{outer} {outer} 0 0 1 {coordinates(to, outer)}"
    + "L{coordinates(to, inner)}A{inner} {inner} 0 0 0 {coordinates(from, inner)}Z"
}

fn describe(calendar: Calendar, week: Week) -> Text {
  findings = calendar.weeks[week]
  "{week_label(week)}: birds {findings.birds.name}, bats {findings.bats.name}"
}

// `marks` is drawn in the SVG, over the rings, and `children` in the middle.
pub view Wheel(calendar: Calendar, edit chosen: Week?, marks: view(), children: view()) {
  fn move(event: KeyEvent) {
    step = list_keys.move_for(event.key, :row) else return
    from = @chosen else week_of(today.today)
    to = list_keys.item_after(step, from, weeks_in_year, :wrap, _ => true) else return
    @chosen = Week.of(to)
    event.prevent_default()
  }

  <div class="wheel">
    <svg
      viewBox="-228 -228 456 456"
      role="listbox"
      aria-label="Weeks of the year"
      aria-orientation="horizontal"
      aria-activedescendant={if @chosen is some(week) { "week-{week}" }}
      tabindex="0"
      on.keydown={move(event)}
    >
      <g aria-hidden="true"><Months/></g>
      for week in 0..weeks_in_year {
        <g
          id="week-{week}"
          class="week"
          role="option"
          aria-selected={@chosen == week}
          aria-label={describe(calendar, week)}
          data-tip={describe(calendar, week)}
          on.click={@chosen = if @chosen == week { none } else { week }}
        >
          <path class="both is-{calendar.status(week).name}" d={sector(week, both_ring)}/>
          <path class="birds is-{calendar.weeks[week].birds.name}" d={sector(week, birds_ring)}/>
          <path class="bats is-{calendar.weeks[week].bats.name}" d={sector(week, bats_ring)}/>
        </g>
      }
      <g class="marks" aria-hidden="true">
        marks()
        <TodayMark/>
        if @chosen is some(week) { <path class="chosen" d={sector(week, all_rings)}/> }
      </g>
    </svg>
    <div class="hub">children()</div>
  </div>
}

view Months() {
  for month in 1..=12 {
    start = F64(day_in_year(month, 1)) / 7.0
    label = point_at(start + 2.17, month_radius)
    <path class="tick" d="M{coordinates(start, 198.0)}L{coordinates(start, 220.0)}"/>
    <text x={label.x} y={label.y}>{month_name(month)}</text>
  }
}

view TodayMark() {
  live turn = F64(week_of(today.today)) + 0.5

  <path
    class="today"
    d="M{coordinates(@turn, 102.0)}L{coordinates(@turn - 0.35, 88.0)}L{coordinates(@turn + 0.35, 88.0)}Z"
  />
}

pub view Legend(calendar: Calendar, has_jobs: Bool) {
  <ul class="legend">
    for status in Status.all.reversed() {
      <li>
        <StatusLabel status={status}/>" " <b>{calendar.count(status).with_noun("week", "weeks")}</b>
      </li>
    }
    if has_jobs { <li><span class="job-key"></span>" Scheduled job"</li> }
  </ul>
  <p class="rings">
    "From the outside in, the rings are both animals, birds, and bats. The arrow points at this week."
  </p>
}
