// The scheduled jobs, and whether their weeks are still empty.
import icons { Icon }
import widgets/dialog
import ../../share/weeks { week_label }
import ../../src/jobs { ListedJob }
import ./job_state { state_of }
import ./today

pub view JobList(jobs: List<ListedJob>, may_plan: Bool) {
  <ul class="list jobs">
    for job in jobs { <JobRow job={job} may_plan={may_plan}/> }
  </ul>
}

view JobRow(job: ListedJob, may_plan: Bool) {
  action cancel() {
    skip if running

    if await dialog.confirm(
      "Cancel “{job.title}”?",
      accept: "Cancel the job",
      decline: "Keep it",
      is_destructive: true,
    ) {
      await Server.jobs.cancel(job.id)
    }
  }

  <li class="entry">
    <div>
      <strong>{job.title}</strong>
      <small><a href="/bridges/{job.bridge_id}?weeks={job.length}">{job.bridge.name}</a></small>
    </div>
    <div>
      "{job.start.label(job.length)} · {job.length.with_noun("week", "weeks")}"
      for clash in job.clashes {
        <small class="danger">"{week_label(clash.week)} is now {clash.status.name}."</small>
      }
    </div>
    <span class="row">
      match state_of(job, today.today) {
        :conflict => <span class="badge danger">"Conflict"</span>
        :under_way => <span class="badge primary">"Under way"</span>
        :clear => <span class="badge success">"Clear"</span>
      }
      if may_plan {
        <button class="ghost small" aria-label="Cancel {job.title}" on.click={cancel()}>
          "Cancel"
        </button>
      }
    </span>
  </li>
}

pub view ConflictAlert(jobs: List<ListedJob>) {
  live count = jobs.count(job => state_of(job, today.today) == :conflict)

  if @count > 0 {
    <p class="alert danger" role="alert">
      <Icon name={icons.triangle_alert}/>
      <span>
        "{@count.with_noun("scheduled job falls", "scheduled jobs fall")} in weeks that are no longer empty. "
        <a href="/jobs">"See the jobs"</a>
      </span>
    </p>
  }
}
