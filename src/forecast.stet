// Works out when each load leaves the washer, which dryer it takes and when it's ready. Times are
// the whole minutes that really pass, counted from the midnight that begins the day.
part proofs/forecast

pub type Pace = Int where 1 <= it <= 60, "Enter a pace of 1 to 60 minutes."
pub type DryerCount = Int where 1 <= it <= 12, "Enter 1 to 12 dryers."
pub type Compartments = Int where 1 <= it <= 20, "Enter 1 to 20 compartments."
pub type DryingTime = Int where 1 <= it <= 180, "Enter a drying time of 1 to 180 minutes."

pub const most_dryers = 12

pub type Dryer = Int where 0 <= it < most_dryers

// Every `pace` minutes, each load moves on by one compartment, and the last goes to a dryer.
pub data Washer { pace: Pace, dryers: DryerCount, compartments: Compartments }

pub fn Washer.wash_time(self) -> Int { @pace * @compartments }

pub data DryerChange { minute: Size, dryers: DryerCount }

// A load is the day's own, or was left in the plant by an earlier day.
pub type Origin = own | left_in_washer | left_in_dryer(Dryer)

// A load, as far as the forecast cares. Its wash counts from the minute `wash_from`. `washer` is
// the setup that it went in with, and `change` is the last change of dryers while it was in there.
pub data Job {
  wash_from: Int,
  washer: Washer,
  drying: DryingTime,
  departs: Int,
  change: DryerChange? = none,
  origin: Origin = :own,
}

// How many dryers the load can choose from.
pub fn Job.dryers(self) -> DryerCount { @change?.dryers else @washer.dryers }

// A load can't take a dryer before that was brought in.
fn Job.dryers_since(self) -> Int { @change?.minute else @wash_from }

// From `washed` until `leaves` the load is waiting for a dryer, and the washer stands still. Dryers
// are numbered from 0.
pub data Timing { washed: Int, leaves: Int, dryer: Size, ready: Int }

pub fn Timing.stall(self) -> Int { @leaves - @washed }

pub fn forecast(jobs: [Job]) -> List<Timing> {
  claim result.size == jobs.size and follows_the_rules(jobs, result)

  var timings = List<Timing>()
  opening = jobs.first()?.wash_from else 0
  var free_from = [opening; most_dryers]
  for done, job in jobs {
    invariant timings.size == done and follows_the_rules(jobs, timings)
    invariant every earlier in timings {
      earlier.dryer < most_dryers and earlier.ready <= free_from[earlier.dryer]
    }

    invariant every d in 0..most_dryers {
      free_from[d] == opening
        or any k in 0..done { timings[k].dryer == d and timings[k].ready == free_from[d] }
    }

    washed = washed_at(jobs, timings)
    soonest = max(washed, job.dryers_since())
    dryer = match job.origin {
      :left_in_dryer(taken) => Size(taken)
      else => first_free(free_from[..job.dryers()], soonest)
    }

    leaves = max(soonest, free_from[dryer])
    free_from[dryer] = leaves + job.drying
    timings.push(Timing { washed, leaves, dryer, ready: leaves + job.drying })
  }

  timings
}

// When the load that follows those `ahead` reaches the end of the tunnel.
fn washed_at(jobs: [Job], ahead: [Timing]) -> Int {
  proved require ahead.size < jobs.size and leave_in_order(jobs, ahead)
  proved require wash_on_time(jobs, ahead)
  claim result == end_of_wash(jobs[ahead.size], ahead)

  job = jobs[ahead.size]
  previous = ahead.last() else return job.wash_from + job.washer.wash_time()
  in_step = previous.leaves + job.washer.pace

  // Most loads queue right behind the one in front, so there's no need to add up the stalls.
  in_front = jobs[ahead.size - 1]
  if job.wash_from == in_front.wash_from and job.washer == in_front.washer { return in_step }

  // A stall stops the whole tunnel, so it holds this load up even if there's a gap in front of it.
  held_up = ahead.sum(timing => max(0, timing.leaves - max(timing.washed, job.wash_from)))
  max(in_step, job.wash_from + job.washer.wash_time() + held_up)
}

// The dryer that can take a load soonest. Of several that can, it's the lowest.
fn first_free(free_from: [Int], soonest: Int) -> Size {
  require free_from.size > 0
  claim result < free_from.size
  claim every d in 0..free_from.size {
    max(free_from[result], soonest) <= max(free_from[d], soonest)
  }

  claim every d in 0..result { max(free_from[result], soonest) < free_from[d] }

  var best: Size = 0
  for dryer, time in free_from {
    invariant best < free_from.size and best <= dryer
    invariant every d in 0..dryer { max(free_from[best], soonest) <= max(free_from[d], soonest) }
    invariant every d in 0..best { max(free_from[best], soonest) < free_from[d] }

    if max(time, soonest) < max(free_from[best], soonest) { best = dryer }
  }

  best
}

// A load that's ready at the very minute that its truck leaves is on time.
pub fn minutes_late(job: Job, timing: Timing) -> Int { max(0, timing.ready - job.departs) }

// The minutes by which each of the day's own loads misses its truck, added up.
pub fn lateness(jobs: [Job]) -> Int {
  claim result >= 0
  claim result == range_list(0, jobs.size).sum(i => if jobs[i].origin is :own {
    max(0, forecast(jobs)[i].ready - jobs[i].departs)
  } else {
    0
  })

  var total = 0
  for i, timing in forecast(jobs) {
    if jobs[i].origin is :own { total += minutes_late(jobs[i], timing) }
  }

  total
}

// The minutes that the day's own loads wait for a dryer. `timings` are the jobs' forecast.
pub fn minutes_stalled(jobs: [Job], timings: [Timing]) -> Int {
  require timings.size == jobs.size
  claim result == range_list(0, jobs.size)
    .sum(i => if jobs[i].origin is :own { timings[i].leaves - timings[i].washed } else { 0 })

  var total = 0
  for i, timing in timings {
    if jobs[i].origin is :own { total += timing.stall() }
  }

  total
}

// ## What every forecast is proved to do

pub spec fn follows_the_rules(jobs: [Job], timings: [Timing]) -> Bool {
  timings.size <= jobs.size
    and leave_in_order(jobs, timings)
    and wash_on_time(jobs, timings)
    and dry_alone(jobs, timings)
    and take_the_first_free_dryer(jobs, timings)
}

// A load gets its whole wash, which ends at least a beat after the one in front has left, however
// long that one waited.
spec fn leave_in_order(jobs: [Job], timings: [Timing]) -> Bool {
  require timings.size <= jobs.size

  every i in 0..timings.size {
    jobs[i].wash_from + jobs[i].washer.pace * jobs[i].washer.compartments
        <= timings[i].washed
        <= timings[i].leaves
      and (i == 0 or timings[i].washed >= timings[i - 1].leaves + jobs[i].washer.pace)
  }
}

// No wash ends sooner or later than the stalls and the load in front make it.
spec fn wash_on_time(jobs: [Job], timings: [Timing]) -> Bool {
  require timings.size <= jobs.size

  every i in 0..timings.size { timings[i].washed == end_of_wash(jobs[i], timings[..i]) }
}

// A wash takes its usual time, plus every minute of stall since the load went in, even if there's
// a gap in front of it. It only takes longer than that to stay one beat behind the load in front.
spec fn end_of_wash(job: Job, ahead: [Timing]) -> Int {
  alone =
    job.wash_from + job.washer.pace * job.washer.compartments + stalled_since(job.wash_from, ahead)
  if ahead.last() is some(in_front) { max(alone, in_front.leaves + job.washer.pace) } else { alone }
}

spec fn stalled_since(minute: Int, timings: [Timing]) -> Int {
  timings.sum(timing => max(0, timing.leaves - max(timing.washed, minute)))
}

// A load that's already in a dryer when the day begins stays there.
spec fn may_take(job: Job, dryer: Int) -> Bool {
  if job.origin is :left_in_dryer(taken) { dryer == taken } else { 0 <= dryer < job.dryers() }
}

// Each load has a working dryer to itself, for all of its drying time.
spec fn dry_alone(jobs: [Job], timings: [Timing]) -> Bool {
  require timings.size <= jobs.size

  every i in 0..timings.size {
    may_take(jobs[i], timings[i].dryer)
      and timings[i].leaves >= jobs[i].dryers_since()
      and timings[i].ready == timings[i].leaves + jobs[i].drying
      and every k in 0..i {
        timings[k].dryer != timings[i].dryer or timings[k].ready <= timings[i].leaves
      }
  }
}

// A load only waits while every dryer is busy, and only passes over a dryer that's still busy.
spec fn take_the_first_free_dryer(jobs: [Job], timings: [Timing]) -> Bool {
  require timings.size <= jobs.size

  every i in 0..timings.size {
    every d in 0..most_dryers {
      if may_take(jobs[i], d) {
        (timings[i].leaves == max(timings[i].washed, jobs[i].dryers_since())
            or is_busy_until(timings, i, d, timings[i].leaves))
          and (d >= timings[i].dryer or is_busy_until(timings, i, d, timings[i].leaves + 1))
      }
    }
  }
}

// Whether one of the first `count` loads keeps this dryer until `time`.
pub spec fn is_busy_until(timings: [Timing], count: Int, dryer: Int, time: Int) -> Bool {
  require 0 <= count <= timings.size

  any k in 0..count { timings[k].dryer == dryer and timings[k].ready >= time }
}
