// Loads that all queue from minute 0, each as its drying time and its truck's departure. The wash
// takes 10 minutes, and a load can leave every 5.
pub fn queue(dryers: DryerCount, loads: [(Int, Int)]) -> List<Job> {
  washer = Washer { pace: 5, dryers, compartments: 2 }
  loads.map(((drying, departs)) => Job { wash_from: 0, washer, drying, departs })
}

expect forecast([]).is_empty() and lateness([]) == 0

test "a stall holds up the quick loads behind two slow ones" {
  jobs = queue(2, [(30, 40), (30, 44), (5, 60), (5, 30)])
  expect forecast(jobs) == [
    Timing { washed: 10, leaves: 10, dryer: 0, ready: 40 },
    Timing { washed: 15, leaves: 15, dryer: 1, ready: 45 },
    Timing { washed: 20, leaves: 40, dryer: 0, ready: 45 },
    Timing { washed: 45, leaves: 45, dryer: 0, ready: 50 },
  ]

  // The first is just in time, and being early with the third makes up for nothing.
  expect lateness(jobs) == 1 + 20
}

test "a waiting load takes the dryer that comes free first, and not the one that was filled first" {
  timings = forecast(queue(2, [(60, 0), (20, 0), (5, 0)]))
  expect timings[2] == Timing { washed: 20, leaves: 35, dryer: 1, ready: 40 }
}

test "a stall holds up a load that has a gap in front of it" {
  var jobs = queue(1, [(8, 0), (5, 0), (5, 0)])
  jobs[2].wash_from = 14

  // The washer stands still from 15 to 18, so the last load's wash takes 13 minutes.
  expect forecast(jobs).map(timing => timing.washed) == [10, 15, 27]
}

test "a load only uses the dryers that are in service for it" {
  var jobs = queue(3, [(30, 0), (30, 0), (30, 0), (5, 0)])
  jobs[2].washer.dryers = 2
  expect forecast(jobs).map(timing => (timing.dryer, timing.leaves))
    == [(0, 10), (1, 15), (0, 40), (1, 45)]
}

// `turns` are the minutes at which the loads went into the washer.
pub data Seen { turns: List<Int>, timings: List<Timing> }

// Runs the plant a minute at a time, as someone standing beside it would see it.
pub fn watch_the_plant(jobs: [Job], washer: Washer) -> Seen {
  var turns = List<Int>()
  var timings = List<Timing>(), drying_left = List.filled(washer.dryers, 0)
  var tunnel = List<Int>()  // how long each load that's in it has been moving
  var since_entry: Int = washer.pace, waited = 0, minute = 0
  while timings.size < jobs.size {
    is_at_end = tunnel.first() == washer.pace * washer.compartments
    free = drying_left.find(0)
    is_stalled = is_at_end and free is none
    if is_at_end and free is some(dryer) {
      _ = tunnel.remove(0)
      drying = jobs[timings.size].drying
      drying_left[dryer] = drying
      timings.push(Timing {
        washed: minute - waited,
        leaves: minute,
        dryer,
        ready: minute + drying,
      })
    }

    if not is_stalled {
      next = jobs.get(timings.size + tunnel.size)
      if next is some(job) and job.wash_from <= minute and since_entry >= washer.pace {
        tunnel.push(0)
        turns.push(minute)
        since_entry = 0
      }

      for edit moved in tunnel { moved += 1 }
      since_entry += 1
    }

    waited = if is_stalled { waited + 1 } else { 0 }
    for edit left in drying_left { left = max(0, left - 1) }
    minute += 1
  }

  Seen { turns, timings }
}

test "the forecast is what the plant does, minute by minute" (
  washer: Washer,
  loads: List<(DryingTime, u8?)>,
) {
  var jobs = List<Job>(), wash_from = 0
  for (drying, pause) in loads {
    wash_from += pause else 0
    jobs.push(Job { wash_from, washer, drying, departs: 0 })
  }

  expect forecast(jobs) == watch_the_plant(jobs, washer).timings
}

test "a load's forecast doesn't depend on those behind it" (
  dryers: DryerCount,
  dryings: List<DryingTime>,
) {
  jobs = queue(dryers, dryings.map(drying => (Int(drying), 0)))
  half = jobs.size / 2
  expect forecast(jobs)[..half] == forecast(jobs[..half])
}
