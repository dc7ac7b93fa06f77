// A slow model of the plant with one steady setup. Unlike the one in plant.tests, it feeds the
// loads into the tunnel one at a time and moves them along, so their washes follow from their
// turns. It shares no sums with that model, or with the forecast.
import ../forecast { Job, Timing, Washer }

// `turns` are the minutes at which the loads went into the washer.
pub data Passage { turns: List<Int>, timings: List<Timing> }

// Runs the plant a minute at a time, as someone standing beside it would see it.
pub fn watch(jobs: [Job], washer: Washer) -> Passage {
  var turns = List<Int>()
  var timings = List<Timing>(), drying_left = List.filled(washer.dryers, 0)
  var tunnel = List<Int>()  // how long each load that's in it has been moving
  var since_entry: Int = washer.pace, waited = 0, minute = 0
  while timings.size < jobs.size {
    is_at_end = tunnel.first() == washer.pace * washer.compartments
    free = drying_left.find(0)
    is_stalled = is_at_end and free is none
    if is_at_end and free is some(dryer) {
      _ = tunnel.remove(0)
      drying = jobs[timings.size].drying
      drying_left[dryer] = drying
      timings.push(Timing {
        washed: minute - waited,
        leaves: minute,
        dryer,
        ready: minute + drying,
      })
    }

    if not is_stalled {
      next = jobs.get(timings.size + tunnel.size)
      if next is some(job) and job.wash_from <= minute and since_entry >= washer.pace {
        tunnel.push(0)
        turns.push(minute)
        since_entry = 0
      }

      for edit moved in tunnel { moved += 1 }
      since_entry += 1
    }

    waited = if is_stalled { waited + 1 } else { 0 }
    for edit left in drying_left { left = max(0, left - 1) }
    minute += 1
  }

  Passage { turns, timings }
}
