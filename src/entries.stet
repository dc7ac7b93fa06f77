// Works out when each load's turn comes to go into the washer.
import ./forecast { Job, Timing }

// A load goes in once the one in front has moved on, there's a compartment for it, and the washer
// isn't stalled. `timings` are the jobs' forecast.
pub fn of(jobs: [Job], timings: [Timing]) -> List<Int> {
  require timings.size == jobs.size
  claim result.size == jobs.size

  var entries = List<Int>()
  for i, job in jobs {
    room_from = timings.get(i - job.washer.compartments)?.leaves else job.enters
    in_washer = timings[max(0, i - job.washer.compartments)..i]
    var minute = moves_on(max(job.enters, room_from), 0, in_washer)
    if entries.last() is some(in_front) {
      minute = max(minute, moves_on(in_front, jobs[i - 1].washer.pace, in_washer))
    }

    entries.push(minute)
  }

  entries
}

// The first minute at which the washer is moving, once it has moved for `length` since `from`.
fn moves_on(from: Int, length: Int, in_washer: [Timing]) -> Int {
  var minute = from + length
  for timing in in_washer {
    if timing.washed <= minute { minute += max(0, timing.leaves - max(timing.washed, from)) }
  }

  minute
}
