// Applies a day's changes in the number of dryers to the loads that were in the washer at the time.
part proofs/dryer_changes

import ./forecast {
  DryerChange, Job, Timing, follows_the_rules, forecast, is_busy_until, nobody_overtakes,
  rules_decide_everything,
}

// Which loads a change catches depends on the drying times, so this starts afresh, even if the jobs
// have been through it before.
pub fn apply(jobs: [Job], changes: [DryerChange]) -> List<Job> {
  claim are_same_loads(jobs, result)
  claim if are_in_order(changes) and forecast(result) returns timings {
    go_by_the_dryers_in_service(result, timings, changes)
  }

  var changed = jobs.map(job => Job { ..job, change: none })
  for done, change in changes {
    invariant are_same_loads(jobs, changed)
    invariant if are_in_order(changes) and forecast(changed) returns so_far {
      is_up_to_date(changed, so_far, changes[..done])
    }

    spec before = changed
    timings = forecast(changed)
    for i, timing in timings {
      if changed[i].wash_from <= change.minute < timing.leaves { changed[i].change = change }
    }

    prove if are_in_order(changes) and forecast(changed) returns updated {
      is_up_to_date(changed, updated, changes[..done + 1])
    } by {
      stays_up_to_date(before, timings, changed, forecast(changed), changes[..done + 1])
    }
  }

  changed
}

// A change replaces any from the same minute or later.
pub fn add(edit changes: List<DryerChange>, change: DryerChange) {
  claim if are_in_order(old changes) { are_in_order(changes) }

  while changes.last() is some(last) and last.minute >= change.minute { _ = changes.pop() }
  changes.push(change)
}

pub spec fn are_in_order(changes: [DryerChange]) -> Bool {
  every i in 0..changes.size {
    every k in 0..i { changes[k].minute < changes[i].minute }
  }
}

pub spec fn are_same_loads(jobs: [Job], changed: [Job]) -> Bool {
  changed.size == jobs.size
    and every i in 0..jobs.size { changed[i] == Job { ..jobs[i], change: changed[i].change } }
}

// How many dryers are in service at some minute of a load's time in the washer.
spec fn in_service(job: Job, changes: [DryerChange], minute: Int) -> Int {
  latest = changes.last() else return job.washer.dryers
  if job.wash_from <= latest.minute <= minute { return latest.dryers }
  in_service(job, changes[..changes.size - 1], minute)
}

pub spec fn go_by_the_dryers_in_service(
  jobs: [Job],
  timings: [Timing],
  changes: [DryerChange],
) -> Bool {
  timings.size == jobs.size
    and every i in 0..jobs.size { goes_by_the_dryers_in_service(jobs[i], timings, i, changes) }
}

// A load chooses from the dryers that are in service when it leaves, though at the very minute of a
// change it may still get out ahead of that. At every minute that it waits, all of them are busy.
spec fn goes_by_the_dryers_in_service(
  job: Job,
  timings: [Timing],
  i: Int,
  changes: [DryerChange],
) -> Bool {
  require 0 <= i < timings.size

  if job.origin is :left_in_dryer(_) { return true }  // It made its choice on an earlier day.
  leaves = timings[i].leaves
  (job.dryers() == in_service(job, changes, leaves)
      or job.dryers() == in_service(job, changes, leaves - 1))
    and every minute in timings[i].washed..leaves {
      every dryer in 0..in_service(job, changes, minute) {
        is_busy_until(timings, i, dryer, minute + 1)
      }
    }
}
