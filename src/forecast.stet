// Works out when each load leaves the washer, which dryer it takes and when it's ready. Times are
// whole minutes, counted from the midnight that begins the day.

pub type Pace = Int where 1 <= it <= 60, "Enter a pace of 1 to 60 minutes."
pub type DryerCount = Int where 1 <= it <= 12, "Enter 1 to 12 dryers."
pub type Compartments = Int where 1 <= it <= 20, "Enter 1 to 20 compartments."
pub type DryingTime = Int where 1 <= it <= 180, "Enter a drying time of 1 to 180 minutes."

const most_dryers = 12

// Every `pace` minutes, each load moves on by one compartment, and the last goes to a dryer.
pub data Washer { pace: Pace, dryers: DryerCount, compartments: Compartments }

pub fn Washer.wash_time(self) -> Int { @pace * @compartments }

// A load, as far as the forecast cares. It goes into the washer at `enters`, or as soon after that
// as its turn comes.
pub data Job { enters: Int, washer: Washer, drying: DryingTime, departs: Int }

// From `washed` until `leaves` the load is waiting for a dryer, and the washer stands still. Dryers
// are numbered from 0.
pub data Timing { washed: Int, leaves: Int, dryer: Size, ready: Int }

pub fn Timing.stall(self) -> Int { @leaves - @washed }

pub fn forecast(jobs: [Job]) -> List<Timing> {
  var timings = List<Timing>()
  var free_from = [Int.min_value(); most_dryers]
  for job in jobs {
    washed = washed_at(jobs, timings)
    dryer = first_free(free_from[..job.washer.dryers], washed)
    leaves = max(washed, free_from[dryer])
    free_from[dryer] = leaves + job.drying
    timings.push(Timing { washed, leaves, dryer, ready: leaves + job.drying })
  }

  timings
}

// When the load that follows those `ahead` reaches the end of the tunnel.
fn washed_at(jobs: [Job], ahead: [Timing]) -> Int {
  job = jobs[ahead.size]
  previous = ahead.last() else return job.enters + job.washer.wash_time()
  in_step = previous.leaves + job.washer.pace

  // Most loads queue right behind the one in front, so there's no need to add up the stalls.
  in_front = jobs[ahead.size - 1]
  if job.enters == in_front.enters and job.washer == in_front.washer { return in_step }

  // A stall stops the whole tunnel, so it holds this load up even if there's a gap in front of it.
  held_up = ahead.sum(timing => max(0, timing.leaves - max(timing.washed, job.enters)))
  max(in_step, job.enters + job.washer.wash_time() + held_up)
}

// The dryer that can take a load soonest. Of several that can, it's the lowest.
fn first_free(free_from: [Int], washed: Int) -> Size {
  var best: Size = 0
  for dryer, time in free_from {
    if max(time, washed) < max(free_from[best], washed) { best = dryer }
  }

  best
}

// A load that's ready at the very minute that its truck leaves is on time.
pub fn minutes_late(job: Job, timing: Timing) -> Int { max(0, timing.ready - job.departs) }

// The minutes by which each load misses its truck, added up.
pub fn lateness(jobs: [Job]) -> Int {
  var total = 0
  for i, timing in forecast(jobs) { total += minutes_late(jobs[i], timing) }
  total
}
