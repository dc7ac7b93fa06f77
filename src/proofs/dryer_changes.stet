// Shows that applying the changes one at a time gives each load the dryers that were in service.
part of dryer_changes

// This adds that a load which went in after all of the changes has been left alone.
spec fn is_up_to_date(jobs: [Job], timings: [Timing], changes: [DryerChange]) -> Bool {
  go_by_the_dryers_in_service(jobs, timings, changes) and every job in jobs {
    job.change is none or (changes.last() is some(latest) and job.wash_from <= latest.minute)
  }
}

spec fn caught(job: Job, timing: Timing, change: DryerChange) -> Job {
  if job.wash_from <= change.minute < timing.leaves { Job { ..job, change } } else { job }
}

// The number only depends on when the load went in, and with how many.
proof fn ignores_the_change(job: Job, other: Job, changes: [DryerChange], minute: Int) {
  require job.wash_from == other.wash_from and job.washer == other.washer

  claim in_service(job, changes, minute) == in_service(other, changes, minute)
}

proof fn settles(job: Job, changes: [DryerChange], minute: Int) {
  require every change in changes { change.minute < minute }

  claim in_service(job, changes, minute) == in_service(job, changes, minute - 1)
}

proof fn misses_earlier_changes(job: Job, changes: [DryerChange], minute: Int) {
  require every change in changes { change.minute < job.wash_from }

  claim in_service(job, changes, minute) == job.washer.dryers
}

spec fn is_next_step(
  before: [Job],
  was: [Timing],
  after: [Job],
  now: [Timing],
  changes: [DryerChange],
) -> Bool {
  changes.size > 0
    and are_in_order(changes)
    and before.size == was.size
    and after.size == was.size
    and now.size == was.size
    and follows_the_rules(before, was)
    and follows_the_rules(after, now)
    and every i in 0..before.size {
      after[i] == caught(before[i], was[i], changes[changes.size - 1])
    }
}

proof fn stays_up_to_date(
  before: [Job],
  was: [Timing],
  after: [Job],
  now: [Timing],
  changes: [DryerChange],
) {
  require is_next_step(before, was, after, now, changes)
  require is_up_to_date(before, was, changes[..changes.size - 1])

  claim is_up_to_date(after, now, changes)

  change = changes[changes.size - 1]
  prove every i in 0..after.size { goes_by_the_dryers_in_service(after[i], now, i, changes) } by {
    if before[i].wash_from > change.minute {
      goes_in_later(before, was, after, now, changes, i)
    } else if was[i].leaves <= change.minute {
      has_left(before, was, after, now, changes, i)
    } else {
      is_caught(before, was, after, now, changes, i)
    }
  }
}

proof fn goes_in_later(
  before: [Job],
  was: [Timing],
  after: [Job],
  now: [Timing],
  changes: [DryerChange],
  i: Int,
) {
  require is_next_step(before, was, after, now, changes)
  require is_up_to_date(before, was, changes[..changes.size - 1])
  require 0 <= i < before.size and before[i].wash_from > changes[changes.size - 1].minute

  claim goes_by_the_dryers_in_service(after[i], now, i, changes)

  prove after[i].change is none
  prove every minute in now[i].washed - 1..now[i].leaves + 1 {
    in_service(after[i], changes, minute) == after[i].dryers()
  } by {
    misses_earlier_changes(after[i], changes, minute)
  }
}

proof fn has_left(
  before: [Job],
  was: [Timing],
  after: [Job],
  now: [Timing],
  changes: [DryerChange],
  i: Int,
) {
  require is_next_step(before, was, after, now, changes)
  require is_up_to_date(before, was, changes[..changes.size - 1])
  require 0 <= i < before.size and was[i].leaves <= changes[changes.size - 1].minute

  claim goes_by_the_dryers_in_service(after[i], now, i, changes)

  earlier = changes[..changes.size - 1]
  prove every k in 0..i { after[k] == before[k] } by { nobody_overtakes(before, was, k, i) }
  rules_decide_everything(before, after, was, now, i + 1)
  prove every k in 0..=i { was[k] == now[k] }
  prove goes_by_the_dryers_in_service(after[i], was, i, earlier)
  if was[i].leaves == changes[changes.size - 1].minute { settles(after[i], earlier, was[i].leaves) }
}

proof fn is_caught(
  before: [Job],
  was: [Timing],
  after: [Job],
  now: [Timing],
  changes: [DryerChange],
  i: Int,
) {
  require is_next_step(before, was, after, now, changes)
  require is_up_to_date(before, was, changes[..changes.size - 1])
  require 0 <= i < before.size
    and before[i].wash_from <= changes[changes.size - 1].minute < was[i].leaves

  claim goes_by_the_dryers_in_service(after[i], now, i, changes)

  (earlier, change) = (changes[..changes.size - 1], changes[changes.size - 1])
  prove after[i].change == change and now[i].leaves >= change.minute

  // If it was already waiting, then every load ahead of it had left.
  if now[i].washed < change.minute {
    prove every k in 0..i { after[k] == before[k] } by { nobody_overtakes(after, now, k, i) }
    rules_decide_everything(before, after, was, now, i)
    prove every k in 0..i { was[k] == now[k] }
    prove was[i].washed == now[i].washed
    prove goes_by_the_dryers_in_service(before[i], was, i, earlier)
    prove every minute in now[i].washed..change.minute {
      in_service(after[i], changes, minute) == in_service(before[i], earlier, minute)
    } by {
      ignores_the_change(before[i], after[i], earlier, minute)
    }
  }
}
