// Finds each distributor's runs of slow-drying loads, and what they cost everyone else.
import ./dryer_changes
import ./forecast { DryerChange, Job, Timing, forecast, minutes_late }

// The dryers can keep up with any number of loads that aren't slow.
pub fn is_slow(job: Job) -> Bool { job.drying > job.washer.pace * job.dryers() }

// The lists are of places in the order, counted from 0. A run's cost is measured against a day on
// which its loads dried just fast enough: the extra minutes of stall, and which of other people's
// loads are ready later, or miss a truck that they'd have made.
pub data Run { places: List<Size>, stall: Int, held_up: List<Size>, made_late: List<Size> }

// `changes` have already been applied to the jobs, and `distributors` says whose each job is. A run
// that stalls nothing is left out.
pub fn find(jobs: [Job], changes: [DryerChange], distributors: [Text]) -> List<Run> {
  require distributors.size == jobs.size

  timings = forecast(jobs)
  slow_groups(jobs, timings, distributors)
    .map(places => measure(jobs, changes, timings, distributors, places))
    .filter(run => run.stall > 0)
}

// A slow load belongs to the same run as its distributor's previous one if it reaches the dryers
// before that has left them. So a quick load in between doesn't hide a run.
fn slow_groups(jobs: [Job], timings: [Timing], distributors: [Text]) -> List<List<Size>> {
  var groups = List<List<Size>>()
  for place, job in jobs {
    if not is_slow(job) or not meets_a_stall(timings[place], timings) { continue }
    overlapping = groups.find_last_where(group => {
      group.any(
        other => distributors[other] == distributors[place]
          and timings[other].ready > timings[place].washed
      )
    })

    if overlapping is some(i) { groups[i].push(place) } else { groups.push([place]) }
  }

  groups
}

// A slow load that's never waiting or drying while the washer stands still has done no harm.
fn meets_a_stall(load: Timing, timings: [Timing]) -> Bool {
  timings.any(
    other => other.stall() > 0 and other.washed < load.ready and load.washed < other.leaves
  )
}

fn measure(
  jobs: [Job],
  changes: [DryerChange],
  timings: [Timing],
  distributors: [Text],
  places: [Size],
) -> Run {
  var quicker = jobs.list()
  for place in places {
    quicker[place].drying = jobs[place].washer.pace * jobs[place].dryers()
  }

  // On the quicker day, a load may be out of the washer before a change that caught it on this one.
  var run = Run { places, stall: 0, held_up: [], made_late: [] }
  for i, ideal in forecast(dryer_changes.apply(quicker, changes)) {
    run.stall += timings[i].stall() - ideal.stall()
    if distributors[i] == distributors[places[0]] { continue }
    if timings[i].ready > ideal.ready { run.held_up.push(i) }
    if minutes_late(jobs[i], timings[i]) > 0 and minutes_late(jobs[i], ideal) == 0 {
      run.made_late.push(i)
    }
  }

  run
}
