// Works out when each load's turn comes to go into the washer.
import ./forecast { Job, Timing, Washer, forecast }

// `timings` are the jobs' forecast.
pub fn of(jobs: [Job], timings: [Timing]) -> List<Int> {
  require timings.size == jobs.size
  claim result.size == jobs.size

  var turns = List<Int>()
  for i, job in jobs {
    turn = behind(jobs[..i], timings[..i], turns, job.queued else job.wash_from, job.washer)
    turns.push(turn)
  }

  turns
}

// The turn of a load that queues behind those that have been started.
pub fn next(started: [Job], queued: Int, washer: Washer) -> Int {
  timings = forecast(started)
  behind(started, timings, of(started, timings), queued, washer)
}

// Has the waiting loads' washes count from the first one's turn, so that the others follow it. That
// depends on the started loads' stalls, so this starts afresh, even if the jobs were lined up.
pub fn line_up(jobs: [Job]) -> List<Job> {
  claim result.size == jobs.size
  claim every i, job in jobs {
    result[i] == if job.is_waiting() { Job { ..job, wash_from: result[i].wash_from } } else { job }
  }

  first = jobs.find_where(job => job.is_waiting()) else return jobs.list()
  turn = next(jobs[..first], jobs[first].queued else never, jobs[first].washer)
  jobs.map(job => if job.is_waiting() { Job { ..job, wash_from: turn } } else { copy job })
}

// A load goes in once the one in front has moved on, there's a compartment for it, and the washer
// isn't stalled.
fn behind(ahead: [Job], timings: [Timing], turns: [Int], queued: Int, washer: Washer) -> Int {
  room_from = timings.get(ahead.size - washer.compartments)?.leaves else queued
  has_room = moves_on(max(queued, room_from), 0, in_with(washer, timings))
  in_front = ahead.last()?.washer else return has_room
  max(has_room, moves_on(turns[ahead.size - 1], in_front.pace, in_with(in_front, timings)))
}

// Those of the loads `ahead` that can still stall the washer once it has room for one more.
pub fn in_with(washer: Washer, ahead: [Timing]) -> [Timing] {
  ahead[max(0, ahead.size - washer.compartments)..]
}

// The first minute at which the washer is moving, once it has moved for `length` since `from`.
fn moves_on(from: Int, length: Int, in_washer: [Timing]) -> Int {
  var minute = from + length
  for timing in in_washer {
    if timing.washed <= minute { minute += max(0, timing.leaves - max(timing.washed, from)) }
  }

  minute
}
