// Applies a day's changes in the number of dryers to the loads that were in the washer at the time.
import ./forecast { DryerChange, Job, forecast }

// `changes` are in order of time. Which loads each one catches depends on the drying times, so this
// starts afresh, even if the jobs have been through it before.
pub fn apply(jobs: [Job], changes: [DryerChange]) -> List<Job> {
  var changed = jobs.map(job => Job { ..job, change: none })
  for change in changes {
    timings = forecast(changed)
    for i, timing in timings {
      if changed[i].enters <= change.minute < timing.leaves { changed[i].change = change }
    }
  }

  changed
}
