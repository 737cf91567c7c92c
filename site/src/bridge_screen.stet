// One bridge.
import icons { Icon }
import router
import ../../share/calendar { Observation, fold }
import ../../share/surveys { options }
import ../../share/weeks { DatedWeek, Week, week_label }
import ../../src/account
import ../../src/bridges { ListedBridge }
import ../../src/history
import ../../src/imports
import ../../src/jobs
import ../../src/looks
import ../../src/plans
import ../../src/visits
import ./bridge_labels { name_and_number, whereabouts }
import ./bridge_menu { BridgeMenu }
import ./history_list { HistoryList }
import ./import_list { ImportList }
import ./job_list { ConflictAlert, JobList }
import ./layout { Shell }
import ./option_list { JobDates, OptionList, job_dates }
import ./plan_list { PlanAlert, PlanList }
import ./planner { Planner, job_length }
import ./reports_table { ReportsTable }
import ./strip { YearByYear }
import ./wheel { Legend, Wheel }
import ./wheel_hub { WeekInHub, YearsInHub }
import ./wheel_marks { JobMark, OptionMark, WindowMarks }

view BridgeScreen(
  id: Text,
  edit weeks: Text = "4",
  edit from: Text? = none,
  edit to: Text = "",
) at "/bridges/{id}" in Shell {
  live duties = await Server.account.my_duties()
  live listing = await Server.bridges.listing(id)
  live reports = await Server.looks.at_bridge(id)
  live asked_weeks = await Server.visits.asked_weeks(id)
  live jobs = await Server.jobs.unfinished(id)
  live plans = await Server.plans.list(id)
  live imports = await Server.imports.at_bridge(id)
  live events = await Server.history.at_bridge(id)
  live today = await Server.plans.today()
  live details = @listing.details
  live observations =
    @reports.map(report => Observation { day: report.day, findings: report.counted })
  live calendar = fold(@observations)
  live job = job_length(@weeks)
  live dates = job_dates(@from, @to, @today)
  live survey_options = if @job is some(job) { options(@calendar, job, @dates, @today) } else { [] }
  var week: Week? = none
  var picked: DatedWeek? = none

  task follow_merge {
    run while @listing.id != id

    router.replace(router.with_current_query("/bridges/{@listing.id}?weeks={@weeks}"))
  }

  <title>{@details.name}</title>
  <header>
    <hgroup><h1>{@details.name}</h1><p>{whereabouts(@details)}</p></hgroup>
    <div class="row">
      <a class="button primary" href="/report/{id}">
        <Icon name={icons.flashlight}/>"Report a look"
      </a>
      <BridgeMenu id={id} details={@details} reports={@reports} duties={@duties}/>
    </div>
  </header>
  for twin in @listing.twins { <TwinAlert twin={twin}/> }
  <ConflictAlert jobs={@jobs}/>
  <PlanAlert flagged={@plans.count(plan => plan.state.is_flagged())}/>
  <div class="bridge-top">
    <div class="stack">
      <Wheel calendar={@calendar} chosen={edit @week}>
        view marks() {
          for scheduled in @jobs { <JobMark span={scheduled.start.span(scheduled.length)}/> }
          if @job is some(job) {
            <WindowMarks calendar={@calendar} job={job} chosen={@week}/>
          }
          if @survey_options.first_where(it => it.start == @picked) is some(option) {
            <OptionMark span={option.span()}/>
          }
        }
        if @week is some(week) {
          <WeekInHub week={week} calendar={@calendar} looks={@observations}/>
        } else {
          <YearsInHub looks={@observations}/>
        }
      </Wheel>
      <Legend calendar={@calendar} has_jobs={not @jobs.is_empty()}/>
    </div>
    <Planner
      bridge_id={id}
      calendar={@calendar}
      looks={@observations}
      asked_weeks={@asked_weeks}
      may_plan={@duties.has(:plan)}
      weeks={edit @weeks}
      chosen={edit @week}
    >
      view dates() {
        <JobDates today={@today} start_from={edit @from} finish_by={edit @to}/>
      }
      view survey(job) {
        <OptionList
          bridge_id={id}
          calendar={@calendar}
          job={job}
          dates={@dates}
          today={@today}
          options={@survey_options}
          may_plan={@duties.has(:plan)}
          picked={edit @picked}
        />
      }
    </Planner>
  </div>
  if not @jobs.is_empty() {
    <section><h2>"Jobs"</h2><JobList jobs={@jobs} may_plan={@duties.has(:plan)}/></section>
  }
  if not @plans.is_empty() {
    <section><h2>"Plans"</h2><PlanList plans={@plans} may_plan={@duties.has(:plan)}/></section>
  }
  if not @reports.is_empty() {
    <section><h2>"Year by year"</h2><YearByYear looks={@observations} chosen={@week}/></section>
  }
  <section id="reports" tabindex="-1">
    <header>
      <h2>
        if @week is some(week) { "Reports for {week_label(week)}" } else { "Reports" }
      </h2>
      if @week is not none { <button on.click={@week = none}>"Show every week"</button> }
    </header>
    <ReportsTable reports={@reports} week={@week}/>
  </section>
  if not @imports.is_empty() {
    <section>
      <h2>"Imports"</h2>
      <ImportList bridge_id={id} imports={@imports} may_undo={@duties.has(:undo_imports)}/>
    </section>
  }
  if not @events.is_empty() {
    <section><h2>"History"</h2><HistoryList events={@events}/></section>
  }
}

view TwinAlert(twin: ListedBridge) {
  <p class="alert warning twin" role="alert">
    <Icon name={icons.triangle_alert}/>
    <span>
      <a href="/bridges/{twin.id}">{name_and_number(twin.details)}</a>
      " has the same structure number, and its reports aren't on this calendar."
    </span>
  </p>
}
