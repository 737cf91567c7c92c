// What the page says of a scheduled job. It's all that protects animals that are seen afterward.
import time { Date }
import ../../src/jobs { ListedJob }

pub type JobState = clear | under_way | conflict

pub fn state_of(job: ListedJob, today: Date) -> JobState {
  // A clash is never hidden, even once the work has begun.
  claim (result == :conflict) == (job.clashes.size > 0)

  if not job.clashes.is_empty() { return :conflict }
  if job.start.first_day() <= today { :under_way } else { :clear }
}
