import ./forecast { DryerCount, Job, forecast }
import ./sums { all_started, queue }

test "the washer never stalls unless some load is slow" (dryers: DryerCount, dryings: List<u8>) {
  jobs = queue(dryers, dryings.map(n => (1 + Int(n) % (5 * dryers), 0)))
  expect not slow_marks(jobs).has(true) and forecast(jobs).all(timing => timing.stall() == 0)
}

fn slow_marks(jobs: [Job]) -> List<Bool> {
  started = all_started(jobs)
  List.filled_by(jobs.size, place => is_slow(started, place))
}

// The first is dry at 20. The second is washed at 19, or at 20.
test "a load needn't suit one whose wash ends in the minute that it's dry" {
  var jobs = queue(2, [(10, 0), (1, 0)])
  (jobs[1].wash_from, jobs[1].washer.pace) = (17, 1)
  expect slow_marks(jobs) == [true, false]
  jobs[1].wash_from = 18
  expect slow_marks(jobs) == [false, false]
}
