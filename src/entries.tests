import ./forecast { DryingTime, Washer, forecast, queue, watch_the_plant }

fn entries_of(jobs: [Job]) -> List<Int> { of(jobs, forecast(jobs)) }

test "each load goes in when the plant takes it" (washer: Washer, loads: List<(DryingTime, u8?)>) {
  var jobs = List<Job>(), enters = 0
  for (drying, pause) in loads {
    enters += pause else 0
    jobs.push(Job { enters, washer, drying, departs: 0 })
  }

  expect entries_of(jobs) == watch_the_plant(jobs, washer).entries
}

// The first takes 20 minutes over each of the two compartments, and the others only need 5.
test "after the pace is quickened, a load goes in as soon as there's room for it" {
  var jobs = queue(3, [(1, 0), (1, 0), (1, 0)])
  jobs[0].washer.pace = 20
  expect entries_of(jobs) == [0, 20, 40]
}
