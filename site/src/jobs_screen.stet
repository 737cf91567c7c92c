// Every bridge's jobs, and then the plans.
import icons { Icon }
import ../../src/account
import ../../src/jobs
import ../../src/plans
import ./job_list { JobList }
import ./layout { Shell }
import ./plan_list { PlanList }
import ./today

view JobsScreen() at "/jobs" in Shell {
  live duties = await Server.account.my_duties()
  live jobs = await Server.jobs.unfinished(none)
  live plans = await Server.plans.list(none)

  <title>"Jobs"</title>
  <hgroup>
    <h1>"Jobs"</h1>
    <p>"Each new report is checked against these. Look again just before work begins."</p>
  </hgroup>
  if @jobs.is_empty() {
    <p class="empty">
      <Icon name={icons.paint_roller}/>
      "No jobs are scheduled. The biologist picks a window on a bridge's page."
    </p>
  } else {
    <JobList jobs={@jobs} may_plan={@duties.has(:plan)}/>
  }
  if not @plans.is_empty() {
    <section id="plans">
      <hgroup>
        <h2>"Plans"</h2>
        <p>
          "These aren't scheduled. Each can become a job once all of its weeks are found empty."
        </p>
      </hgroup>
      <PlanList plans={@plans} may_plan={@duties.has(:plan)}/>
    </section>
  }
}
