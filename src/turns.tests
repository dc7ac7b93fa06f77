import ./forecast { DryingTime, Washer, forecast }
import ./models/tunnel
import ./sums { queue }

fn turns_of(jobs: [Job]) -> List<Int> { of(jobs, forecast(jobs), jobs.map(job => job.wash_from)) }

test "each load goes in when the plant takes it" (washer: Washer, loads: List<(DryingTime, u8?)>) {
  var jobs = List<Job>(), wash_from = 0
  for (drying, pause) in loads {
    wash_from += pause else 0
    jobs.push(Job { wash_from, washer, drying, departs: 0 })
  }

  expect turns_of(jobs) == tunnel.watch(jobs, washer).turns
}

// The first takes 20 minutes over each of the two compartments, and the others only need 5.
test "after the pace is quickened, a load goes in as soon as there's room for it" {
  var jobs = queue(3, [(1, 0), (1, 0), (1, 0)])
  jobs[0].washer.pace = 20
  expect turns_of(jobs) == [0, 20, 40]
}

// The fourth goes in at 3, and the washer stands still from 4 to 6, while the second has no dryer.
test "a stall holds up the load in front, though the next has fewer compartments" {
  var jobs = queue(1, [(3, 0), (1, 0), (1, 0), (1, 0), (1, 0)])
  for edit job in jobs { job.washer = Washer { pace: 1, dryers: 1, compartments: 3 } }
  jobs[3].washer.pace = 9
  jobs[4].washer.compartments = 2
  expect turns_of(jobs)[3..] == [3, 14]
}
