// The dates on which a job would fit after a survey.
import time { Date }
import ../../share/calendar { Calendar }
import ../../share/surveys { Dates, SurveyOption, first_clear_start }
import ../../share/weeks { DatedWeek, Length }
import ./job_form { JobDialog }
import ./plan_form { PlanDialog }
import ./survey_visits { SurveyVisits }

// The fields are tied to text, so that one that's half typed isn't filled in again. "Start from" is
// none until it's changed.
pub fn job_dates(start_from: Text?, finish_by: Str, today: Date) -> Dates {
  Dates { start_from: Date.parse(start_from else "") else today, finish_by: Date.parse(finish_by) }
}

pub view JobDates(today: Date, edit start_from: Text?, edit finish_by: Text) {
  <div class="job-dates">
    <label>
      "Start from"
      <input
        type="date"
        max="9999-12-31"
        value={@start_from else "{today}"}
        on.input={@start_from = value}
      />
    </label>
    <label>"Finish by" <input type="date" max="9999-12-31" value={edit @finish_by}/></label>
    <small>"These dates are only for the survey options."</small>
  </div>
}

pub view OptionList(
  bridge_id: Text,
  calendar: Calendar,
  job: Length,
  dates: Dates,
  today: Date,
  options: List<SurveyOption>,
  may_plan: Bool,
  edit picked: DatedWeek?,
) {
  var saving: SurveyOption? = none

  // This is a copy, so that dates which stop fitting aren't replaced by others, unnoticed.
  var scheduling: DatedWeek? = none

  <div class="survey">
    <h2><span class="option-key"></span>"Survey options"</h2>
    if not dates.are_in_order() {
      <p class="alert danger" role="alert">"“Finish by” can't be before “Start from”."</p>
    } else {
      if first_clear_start(calendar, job, dates, today) is some(start) {
        <p class="alert success">
          <span>
            "This job can already be scheduled, with no survey. The earliest dates are {start.label(job)}."
          </span>
          if may_plan {
            <button class="small" on.click={@scheduling = start}>"Schedule these dates"</button>
          }
        </p>
      }
      if options.is_empty() {
        <p class="muted">"There's no survey option within these dates."</p>
      }
    }
    <ul class="list options">
      for option in options key option.start.number() {
        <li>
          <div>
            <button
              class="link"
              aria-pressed={@picked == option.start}
              on.click={@picked = if @picked == option.start { none } else { option.start }}
            >
              <strong>{option.start.label(job)}</strong>
            </button>
            " · {option.visits.size.with_noun("visit", "visits")}"
            <SurveyVisits visits={option.visits}/>
          </div>
          if may_plan {
            <button
              class="small"
              aria-label="Plan {option.start.label(job)}"
              on.click={@saving = option}
            >
              "Save as a plan"
            </button>
          }
        </li>
      }
    </ul>
  </div>
  if @saving is some(option) {
    <PlanDialog bridge_id={bridge_id} option={option} on.close={@saving = none}/>
  }
  if @scheduling is some(start) {
    <JobDialog bridge_id={bridge_id} length={job} starts={[start]} on.close={@scheduling = none}>
      "{job.with_noun("week", "weeks")} of work, with no survey"
    </JobDialog>
  }
}
