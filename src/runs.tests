import ./culprits
import ./culprits { Culprit }
import ./forecast { DryerCount, DryingTime, forecast }
import ./models/blaming { watch_for_culprits, watch_for_runs }
import ./models/plant
import ./models/plant { Day, Stretch }
import ./sums { all_started, evidence_of, lineup_of, queue }

// With two dryers at this pace, a load is slow if it takes over 10 minutes.
fn runs_of(loads: [(Str, Int, Int)]) -> List<Run> {
  jobs = queue(2, loads.map(load => (load.1, load.2)))
  find(Evidence { lineup: all_started(jobs), distributors: loads.map(load => Text(load.0)) })
}

expect runs_of([]).is_empty()

test "a run's cost counts only other people's loads, and only trucks that they would have made" {
  runs = runs_of([
    ("ann", 30, 0), ("ann", 30, 0), ("bo", 5, 30), ("bo", 5, 20), ("ann", 5, 40), ("cy", 5, 99),
  ])
  expect runs == [
    Run {
      whose: "ann",
      places: [0, 1],
      harm: Harm { stall: 20, held_up: [2, 3, 5], made_late: [2] },
    },
  ]
}

test "a slow load that the other dryer makes up for isn't blamed" {
  expect runs_of([("ann", 30, 0), ("bo", 5, 0), ("bo", 5, 0)]).is_empty()
}

test "a quick load in between doesn't end a run, but a long gap does" {
  split = runs_of([("ann", 30, 0), ("bo", 5, 0), ("ann", 30, 0), ("bo", 5, 0)])
  expect split.map(run => run.places) == [[0, 2]]

  pair: List<(Str, Int, Int)> = [("ann", 20, 0), ("ann", 20, 0), ("bo", 5, 0), ("bo", 5, 0)]
  expect runs_of(pair + pair).map(run => run.places) == [[0, 1], [4, 5]]
}

test "a slow load that only comes once the stall is over isn't part of the run" {
  runs = runs_of([("ann", 20, 0), ("ann", 40, 0), ("bo", 5, 0), ("ann", 12, 0)])
  expect runs.map(run => run.places) == [[0, 1]]
}

test "two distributors whose slow loads alternate each have a run" {
  runs = runs_of([("ann", 30, 0), ("bo", 30, 0), ("cy", 5, 0)])
  expect runs.map(run => (run.places, run.harm.stall)) == [([0], 20), ([1], 15)]
}

// Cy's load keeps Ann's second waiting for 2 minutes, which her third would otherwise have waited.
test "a run that only brings a stall forward is blamed for the load that it makes late" {
  runs = runs_of([("cy", 12, 99), ("ann", 20, 99), ("ann", 20, 40), ("ann", 20, 99)])
  expect runs.map(run => (run.places, run.harm.stall, run.harm.made_late))
    == [([0], 0, [2]), ([1, 2, 3], 8, [])]
}

// Cy's load waits for 20 minutes and misses its truck, and Bo's waits for 5.
test "an earlier day's run is blamed for what it costs this day's loads, and not that day's" {
  var jobs = queue(2, [(30, 0), (35, 0), (10, 30), (5, 40)])
  for edit job in jobs[..3] { job.origin = :left_in_washer }
  day = Day { jobs, distributors: ["ann", "ann", "cy", "bo"] }
  harm = Harm { stall: 5, held_up: [3], made_late: [3] }
  expect find(evidence_of(day)) == [Run { whose: "ann", places: [0, 1], harm }]
  expect culprits.find(evidence_of(day)) == [Culprit { whose: "ann", slow_loads: [0, 1], harm }]
  expect find(evidence_of(Day { jobs: jobs[..3], distributors: day.distributors[..3] })).is_empty()
}

test "the runs, the culprits and their costs are those that the plant shows" (
  stretches: List<Stretch>,
) {
  day = plant.day_of(stretches[..min(stretches.size, 8)])
  expect find(evidence_of(day)) == watch_for_runs(day)
  expect culprits.find(evidence_of(day)).sorted_by(culprit => culprit.slow_loads[0])
    == watch_for_culprits(day)
}

type SomeStretches = List<Stretch> where 1 <= it.size <= 8

fn day_with_waiting(stretches: SomeStretches) -> Day {
  last = stretches[stretches.size - 1]
  day = plant.day_of(stretches[..stretches.size - 1].list() + [Stretch { ..last, dryers: none }])
  Day { ..day, waiting: last.batch.count }
}

test "on the day that a cost is measured against, the waiting loads have their own turn" (
  stretches: SomeStretches,
) {
  day = day_with_waiting(stretches)
  expect find(evidence_of(day)) == watch_for_runs(day)
  expect culprits.find(evidence_of(day)).sorted_by(culprit => culprit.slow_loads[0])
    == watch_for_culprits(day)
}

test "while the setup doesn't change, waiting for a turn changes no time and no run" (
  stretches: SomeStretches,
) {
  day = day_with_waiting(stretches.map(stretch => Stretch {
    ..stretch,
    pace: none,
    compartments: none,
    dryers: none,
  }))

  expect lineup_of(day).timings == forecast(day.jobs)
  expect find(evidence_of(day)) == find(evidence_of(Day { ..day, waiting: 0 }))
}

test "someone whose loads are the only slow ones is always blamed for a stall" (
  dryers: DryerCount,
  loads: List<(DryingTime, Bool)>,
) {
  jobs = queue(dryers, loads.map(load => (Int(load.0), 0)))
  started = all_started(jobs)
  whose = List.filled_by(
    jobs.size,
    i => Text(if is_slow(started, i) or loads[i].1 { "ann" } else { "bo" }),
  )
  expect find(Evidence { lineup: started, distributors: whose }).is_empty()
    == forecast(jobs).all(timing => timing.stall() == 0)
}
