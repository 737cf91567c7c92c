// The scheduled jobs, and whether their weeks are still empty.
import icons { Icon }
import ../../share/weeks { week_label }
import ../../src/jobs { ListedJob }
import ./job_state { state_of }
import ./today
import ./work_row { CancelButton, WorkRow }

pub view JobList(jobs: List<ListedJob>, may_plan: Bool) {
  <ul class="list jobs">
    for job in jobs { <JobRow job={job} may_plan={may_plan}/> }
  </ul>
}

view JobRow(job: ListedJob, may_plan: Bool) {
  <WorkRow
    title={job.title}
    bridge_id={job.bridge_id}
    bridge_name={job.bridge.name}
    start={job.start}
    length={job.length}
  >
    view notes() {
      for clash in job.clashes {
        <small class="danger">"{week_label(clash.week)} is now {clash.status.name}."</small>
      }
    }
    view controls() {
      match state_of(job, today.today) {
        :conflict => <span class="badge danger">"Conflict"</span>
        :under_way => <span class="badge primary">"Under way"</span>
        :clear => <span class="badge success">"Clear"</span>
      }
      if may_plan {
        <CancelButton
          label="Cancel {job.title}"
          question="Cancel “{job.title}”?"
          accept="Cancel the job"
          on.confirm={await Server.jobs.cancel(job.id)}
        />
      }
    }
  </WorkRow>
}

pub view ConflictAlert(jobs: List<ListedJob>) {
  live count = jobs.count(job => state_of(job, today.today) == :conflict)

  if @count > 0 {
    <p class="alert danger" role="alert">
      <Icon name={icons.triangle_alert}/>
      <span>
        "{@count.with_noun("scheduled job falls", "scheduled jobs fall")} in weeks that are no longer empty. "
        <a href="/jobs">"See the jobs"</a>
      </span>
    </p>
  }
}
