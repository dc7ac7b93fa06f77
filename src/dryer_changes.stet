// Applies a day's changes in the number of dryers to the loads that were in the washer at the time.
import ./forecast { DryerCount, Job, forecast }

pub data DryerChange { minute: Size, dryers: DryerCount }

// A dryer that's brought in or breaks down matters to every load that's still in the washer.
// `changes` are in order of time.
pub fn apply(jobs: [Job], changes: [DryerChange]) -> List<Job> {
  var changed = jobs.list()
  for change in changes {
    for i, timing in forecast(copy changed) {
      if timing.leaves > change.minute {
        changed[i].washer.dryers = change.dryers
        changed[i].dryers_since = change.minute
      }
    }
  }

  changed
}
