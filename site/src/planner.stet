// The windows that fit a job, and the visits that could open longer ones.
import ../../share/calendar { Calendar, Observation, fewest_years_checked }
import ../../share/weeks { Length, Span, Week, start_label, week_after, week_label }
import ../../share/windows { Gain, Opening, longest_window, openings, windows }
import ../../src/visits
import ./animals { animals_to_check }
import ./job_form { ScheduleDialog }

// The field is tied to text, since an Int would keep its old value while the field said 6.5.
pub fn job_length(typed: Str) -> Length? { Length.of(try typed.to_int()) }

pub view Planner(
  bridge_id: Text,
  calendar: Calendar,
  looks: List<Observation>,
  asked_weeks: List<Week>,
  may_plan: Bool,
  edit weeks: Text,
  edit chosen: Week?,
  dates: view(),
  survey: view(Length),
) {
  var scheduling: Span? = none

  <div class="planner">
    <JobLength weeks={edit @weeks}>dates()</JobLength>
    if job_length(@weeks) is some(job) {
      <WindowList calendar={calendar} looks={looks} job={job}>
        view button(window) {
          if may_plan {
            <button
              class="small"
              aria-label="Schedule in {window.label()}"
              on.click={@scheduling = window}
            >
              "Schedule a job"
            </button>
          }
        }
      </WindowList>
      survey(job)
      <OpeningList calendar={calendar} job={job} chosen={edit @chosen}>
        view button(week) {
          <VisitButton
            bridge_id={bridge_id}
            week={week}
            is_asked={asked_weeks.has(week)}
            may_plan={may_plan}
          />
        }
      </OpeningList>
      if @scheduling is some(window) {
        <ScheduleDialog
          bridge_id={bridge_id}
          window={window}
          length={job}
          on.close={@scheduling = none}
        />
      }
    } else {
      <p class="alert warning">"Enter from 1 to 52 whole weeks."</p>
    }
  </div>
}

view JobLength(edit weeks: Text, children: view()) {
  <div class="job-length">
    <label for="job-length">"Job length in weeks"</label>
    <input id="job-length" type="number" min="1" max="52" value={edit @weeks}/>
    <input type="range" aria-label="Job length" min="1" max="52" value={edit @weeks}/>
    children()
  </div>
}

// ## Windows

view WindowList(calendar: Calendar, looks: List<Observation>, job: Length, button: view(Span)) {
  live fitting = windows(calendar, job).sorted_by(window => -window.length)

  <h2><span class="window-key"></span>"Windows for {job.with_noun("week", "weeks")} of work"</h2>
  <ul class="list windows">
    for window in @fitting key window.first {
      <li><WindowSummary window={window} looks={looks} job={job}/> button(window)</li>
    }
  </ul>
  if @fitting.is_empty() {
    <p class="alert warning">
      if longest_window(calendar) is some(longest) {
        "No window is long enough. The longest is {longest.label()}, {longest.length_label()}."
      } else {
        "No week has been found empty for both birds and bats yet."
      }
    </p>
  }
}

view WindowSummary(window: Span, looks: List<Observation>, job: Length) {
  live years = fewest_years_checked(looks, window)

  <div>
    <strong>{window.label()}</strong>
    " · {window.length_label()}"
    <small>{when_to_start(window, job)}</small>
    <small>
      if @years > 1 {
        "Every week was found empty in at least {@years} years."
      } else {
        "Some of it rests on a single year's look."
      }
    </small>
  </div>
}

fn when_to_start(window: Span, job: Length) -> Text {
  if window.is_whole_year() { return "Start in any week." }
  if window.length == job { return "Start on {start_label(window.first)}." }
  latest = week_after(window.first, window.length - job)
  "Start between {start_label(window.first)} and {start_label(latest)}."
}

// ## One more visit

const first_shown = 4

view OpeningList(calendar: Calendar, job: Length, edit chosen: Week?, button: view(Week)) {
  var shows_all = false
  live found = openings(calendar, job)

  <h2><span class="opening-key"></span>"Worth one more visit"</h2>
  <ul class="list openings">
    for i, opening in @found if @shows_all or i < first_shown {
      <li>
        <div>
          <button class="link" on.click={@chosen = opening.week}>
            <strong>{week_label(opening.week)}</strong>
          </button>
          " "
          <GainBadge gain={opening.gain(job)}/>
          <small>{promise(calendar, opening)}</small>
        </div>
        button(opening.week)
      </li>
    }
  </ul>
  if @found.is_empty() {
    <p class="muted">"No single visit could open a longer window."</p>
  } else if @found.size > first_shown {
    <button class="link" on.click={@shows_all = not @shows_all}>
      if @shows_all { "Show fewer" } else { "Show all {@found.size}" }
    </button>
  }
}

fn promise(calendar: Calendar, opening: Opening) -> Text {
  animals = animals_to_check(calendar.weeks[opening.week])
  "Check for {animals}. If it's empty: {opening.window.label()}, {opening.window.length_label()}."
}

view GainBadge(gain: Gain) {
  match gain {
    :makes_job_fit => <span class="badge primary">"Would fit the job"</span>
    :adds_room => <span class="badge">"More room"</span>
    :still_short => <span class="badge">"Still too short"</span>
  }
}

view VisitButton(bridge_id: Text, week: Week, is_asked: Bool, may_plan: Bool) {
  <span class="row">
    if is_asked { <span class="badge warning">"Visit wanted"</span> }
    if may_plan and is_asked {
      <button
        class="ghost small"
        aria-label="Cancel the visit in {week_label(week)}"
        on.click={await Server.visits.remove(bridge_id, week)}
      >
        "Cancel"
      </button>
    } else if may_plan {
      <button
        class="small"
        aria-label="Ask for a visit in {week_label(week)}"
        on.click={await Server.visits.ask(bridge_id, week)}
      >
        "Ask for a visit"
      </button>
    }
  </span>
}
