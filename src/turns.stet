// Works out when each load's turn comes to go into the washer.
import ./forecast { Job, Timing, Washer, forecast }

// `timings` are the jobs' forecast, and `earliest` has the minute that each has been in line since.
pub fn of(jobs: [Job], timings: [Timing], earliest: [Int]) -> List<Int> {
  require timings.size == jobs.size == earliest.size
  claim result.size == jobs.size

  var turns = List<Int>()
  for i, job in jobs {
    turns.push(behind(jobs[..i], timings[..i], turns, earliest[i], job.washer))
  }

  turns
}

// The turn of a load that's in line from `since`, behind those that have been started.
pub fn next(started: [Job], earliest: [Int], since: Int, washer: Washer) -> Int {
  timings = forecast(started)
  behind(started, timings, of(started, timings, earliest), since, washer)
}

// A load goes in once the one in front has moved on, there's a compartment for it, and the washer
// isn't stalled.
fn behind(ahead: [Job], timings: [Timing], turns: [Int], since: Int, washer: Washer) -> Int {
  room_from = timings.get(ahead.size - washer.compartments)?.leaves else since
  has_room = moves_on(max(since, room_from), 0, in_with(washer, timings))
  in_front = ahead.last()?.washer else return has_room
  max(has_room, moves_on(turns[ahead.size - 1], in_front.pace, in_with(in_front, timings)))
}

// Those of the loads `ahead` that can still stall the washer once it has room for one more.
pub fn in_with(washer: Washer, ahead: [Timing]) -> [Timing] {
  ahead[max(0, ahead.size - washer.compartments)..]
}

// The first minute at which the washer is moving, once it has moved for `length` since `from`.
fn moves_on(from: Int, length: Int, in_washer: [Timing]) -> Int {
  var minute = from + length
  for timing in in_washer {
    if timing.washed <= minute { minute += max(0, timing.leaves - max(timing.washed, from)) }
  }

  minute
}
