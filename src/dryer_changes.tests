import ./models/plant
import ./models/plant { Stretch }
import ./sums { queue }

// Each load's minute of leaving the washer, and its dryer.
fn exits(jobs: [Job], changes: [(Int, Int)]) -> List<(Int, Int)> {
  listed = changes.map(((minute, dryers)) => DryerChange { minute, dryers })
  forecast(apply(jobs, listed)).map(timing => (timing.leaves, Int(timing.dryer)))
}

test "a load waits through one change, and leaves at the next" {
  expect exits(queue(2, [(60, 0), (60, 0), (5, 0)]), [(22, 1), (30, 3)])
    == [(10, 0), (15, 1), (30, 2)]
}

test "a dryer that goes out of service and comes back still has its load" {
  expect exits(queue(2, [(60, 0), (20, 0), (5, 0)]), [(16, 1), (25, 2)])
    == [(10, 0), (15, 1), (35, 1)]
}

test "a load that leaves at the very minute that its dryer is taken away has got there first" {
  jobs = queue(2, [(60, 0), (5, 0)])
  expect exits(jobs, [(15, 1)]) == [(10, 0), (15, 1)]
  expect exits(jobs, [(14, 1)]) == [(10, 0), (70, 0)]
}

test "the forecast is what the plant does, however the pace and the dryers change" (
  stretches: List<Stretch>,
) {
  day = plant.day_of(stretches)
  (jobs, seen) = (apply(day.jobs, day.changes), plant.watch(day.jobs, day.dryers, day.changes))
  expect forecast(jobs) == seen.map(exit => exit.timing)
  expect jobs.map(job => Int(job.dryers())) == seen.map(exit => exit.in_service)
}
