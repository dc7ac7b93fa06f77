import ./forecast { DryerCount, queue }

// With two dryers at this pace, a load is slow if it takes over 10 minutes.
fn runs_of(loads: [(Str, Int, Int)]) -> List<Run> {
  find(queue(2, loads.map(load => (load.1, load.2))), [], loads.map(load => Text(load.0)))
}

expect runs_of([]).is_empty()

test "a run's cost counts only other people's loads, and only trucks that they would have made" {
  runs = runs_of([
    ("ann", 30, 0), ("ann", 30, 0), ("bo", 5, 30), ("bo", 5, 20), ("ann", 5, 40), ("cy", 5, 99),
  ])
  expect runs == [Run { places: [0, 1], stall: 20, held_up: [2, 3, 5], made_late: [2] }]
}

test "a slow load that the other dryer makes up for isn't blamed" {
  expect runs_of([("ann", 30, 0), ("bo", 5, 0), ("bo", 5, 0)]).is_empty()
}

test "a quick load in between doesn't end a run, but a long gap does" {
  split = runs_of([("ann", 30, 0), ("bo", 5, 0), ("ann", 30, 0), ("bo", 5, 0)])
  expect split.map(run => run.places) == [[0, 2]]

  pair: List<(Str, Int, Int)> = [("ann", 20, 0), ("ann", 20, 0), ("bo", 5, 0), ("bo", 5, 0)]
  expect runs_of(pair + pair).map(run => run.places) == [[0, 1], [4, 5]]
}

test "a slow load that only comes once the stall is over isn't part of the run" {
  runs = runs_of([("ann", 20, 0), ("ann", 40, 0), ("bo", 5, 0), ("ann", 12, 0)])
  expect runs.map(run => run.places) == [[0, 1]]
}

test "two distributors whose slow loads take turns each have a run" {
  runs = runs_of([("ann", 30, 0), ("bo", 30, 0), ("cy", 5, 0)])
  expect runs.map(run => (run.places, run.stall)) == [([0], 20), ([1], 15)]
}

test "the washer never stalls unless some load is slow" (dryers: DryerCount, dryings: List<u8>) {
  jobs = queue(dryers, dryings.map(n => (1 + Int(n) % (5 * dryers), 0)))
  expect not jobs.any(is_slow) and forecast(jobs).all(timing => timing.stall() == 0)
}
