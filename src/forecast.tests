import ./models/tunnel
import ./sums { queue }

expect forecast([]).is_empty() and lateness([]) == 0

test "a stall holds up the quick loads behind two slow ones" {
  jobs = queue(2, [(30, 40), (30, 44), (5, 60), (5, 30)])
  expect forecast(jobs) == [
    Timing { washed: 10, leaves: 10, dryer: 0, ready: 40 },
    Timing { washed: 15, leaves: 15, dryer: 1, ready: 45 },
    Timing { washed: 20, leaves: 40, dryer: 0, ready: 45 },
    Timing { washed: 45, leaves: 45, dryer: 0, ready: 50 },
  ]

  // The first is just in time, and being early with the third makes up for nothing.
  expect lateness(jobs) == 1 + 20
}

test "a waiting load takes the dryer that comes free first, and not the one that was filled first" {
  timings = forecast(queue(2, [(60, 0), (20, 0), (5, 0)]))
  expect timings[2] == Timing { washed: 20, leaves: 35, dryer: 1, ready: 40 }
}

test "a stall holds up a load that has a gap in front of it" {
  var jobs = queue(1, [(8, 0), (5, 0), (5, 0)])
  jobs[2].wash_from = 14

  // The washer stands still from 15 to 18, so the last load's wash takes 13 minutes.
  expect forecast(jobs).map(timing => timing.washed) == [10, 15, 27]
}

test "a load only uses the dryers that are in service for it" {
  var jobs = queue(3, [(30, 0), (30, 0), (30, 0), (5, 0)])
  jobs[2].washer.dryers = 2
  expect forecast(jobs).map(timing => (timing.dryer, timing.leaves))
    == [(0, 10), (1, 15), (0, 40), (1, 45)]
}

test "the forecast is what the plant does, minute by minute" (
  washer: Washer,
  loads: List<(DryingTime, u8?)>,
) {
  var jobs = List<Job>(), wash_from = 0
  for (drying, pause) in loads {
    wash_from += pause else 0
    jobs.push(Job { wash_from, washer, drying, departs: 0 })
  }

  expect forecast(jobs) == tunnel.watch(jobs, washer).timings
}

test "a load's forecast doesn't depend on those behind it" (
  dryers: DryerCount,
  dryings: List<DryingTime>,
) {
  jobs = queue(dryers, dryings.map(drying => (Int(drying), 0)))
  half = jobs.size / 2
  expect forecast(jobs)[..half] == forecast(jobs[..half])
}
