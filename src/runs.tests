import ./forecast { DryerCount, DryingTime, queue }
import ./lineup { Queue, Waiting, all_started }
import ./plant
import ./plant { Day, Exit, Person, Stretch }

// With two dryers at this pace, a load is slow if it takes over 10 minutes.
fn runs_of(loads: [(Str, Int, Int)]) -> List<Run> {
  find(all_started(queue(2, loads.map(load => (load.1, load.2)))), loads.map(load => Text(load.0)))
}

expect runs_of([]).is_empty()

test "a run's cost counts only other people's loads, and only trucks that they would have made" {
  runs = runs_of([
    ("ann", 30, 0), ("ann", 30, 0), ("bo", 5, 30), ("bo", 5, 20), ("ann", 5, 40), ("cy", 5, 99),
  ])
  expect runs == [Run { places: [0, 1], stall: 20, held_up: [2, 3, 5], made_late: [2] }]
}

test "a slow load that the other dryer makes up for isn't blamed" {
  expect runs_of([("ann", 30, 0), ("bo", 5, 0), ("bo", 5, 0)]).is_empty()
}

test "a quick load in between doesn't end a run, but a long gap does" {
  split = runs_of([("ann", 30, 0), ("bo", 5, 0), ("ann", 30, 0), ("bo", 5, 0)])
  expect split.map(run => run.places) == [[0, 2]]

  pair: List<(Str, Int, Int)> = [("ann", 20, 0), ("ann", 20, 0), ("bo", 5, 0), ("bo", 5, 0)]
  expect runs_of(pair + pair).map(run => run.places) == [[0, 1], [4, 5]]
}

test "a slow load that only comes once the stall is over isn't part of the run" {
  runs = runs_of([("ann", 20, 0), ("ann", 40, 0), ("bo", 5, 0), ("ann", 12, 0)])
  expect runs.map(run => run.places) == [[0, 1]]
}

test "two distributors whose slow loads alternate each have a run" {
  runs = runs_of([("ann", 30, 0), ("bo", 30, 0), ("cy", 5, 0)])
  expect runs.map(run => (run.places, run.stall)) == [([0], 20), ([1], 15)]
}

// Cy's load keeps Ann's second waiting for 2 minutes, which her third would otherwise have waited.
test "a run that only brings a stall forward is blamed for the load that it makes late" {
  runs = runs_of([("cy", 12, 99), ("ann", 20, 99), ("ann", 20, 40), ("ann", 20, 99)])
  expect runs.map(run => (run.places, run.stall, run.made_late))
    == [([0], 0, [2]), ([1, 2, 3], 8, [])]
}

// Cy's load waits for 20 minutes and misses its truck, and Bo's waits for 5.
test "an earlier day's run is blamed for what it costs this day's loads, and not that day's" {
  var jobs = queue(2, [(30, 0), (35, 0), (10, 30), (5, 40)])
  for edit job in jobs[..3] { job.origin = :left_in_washer }
  expect find(all_started(jobs), ["ann", "ann", "cy", "bo"])
    == [Run { places: [0, 1], stall: 5, held_up: [3], made_late: [3] }]
  expect find(all_started(jobs[..3]), ["ann", "ann", "cy"]).is_empty()
  expect culprits(all_started(jobs), ["ann", "ann", "cy", "bo"])
    == find(all_started(jobs), ["ann", "ann", "cy", "bo"])
}

test "the washer never stalls unless some load is slow" (dryers: DryerCount, dryings: List<u8>) {
  jobs = queue(dryers, dryings.map(n => (1 + Int(n) % (5 * dryers), 0)))
  expect not slow_marks(jobs).has(true) and forecast(jobs).all(timing => timing.stall() == 0)
}

fn slow_marks(jobs: [Job]) -> List<Bool> {
  timings = forecast(jobs)
  List.filled_by(jobs.size, place => is_slow(jobs, timings, place))
}

// The first is dry at 20. The second is washed at 19, or at 20.
test "a load needn't suit one whose wash ends in the minute that it's dry" {
  var jobs = queue(2, [(10, 0), (1, 0)])
  (jobs[1].wash_from, jobs[1].washer.pace) = (17, 1)
  expect slow_marks(jobs) == [true, false]
  jobs[1].wash_from = 18
  expect slow_marks(jobs) == [false, false]
}

// Finds the runs from what the plant does each minute, and costs each by running the day again.
pub fn watch_for_runs(day: Day) -> List<Run> {
  seen = day.watch()
  places = List.filled_by(seen.size, place => Size(place))
  fast_enough = places.map(place => drying_to_keep_up(day, seen, place))
  stalled = stalled_minutes(seen)
  suspects = places.filter(place => {
    day.jobs[place].drying > fast_enough[place]
      and stalled.any(minute => is_at_dryers(seen[place], minute))
  })

  // Each load begins in a run of its own. Two runs become one when they meet at the dryers.
  var leaders = copy places
  for minute in 0..(seen.map(exit => exit.timing.ready).max() else 0) {
    present = suspects.filter(place => is_at_dryers(seen[place], minute))
    for a in present {
      for b in present {
        (kept, merged) = (leaders[a], leaders[b])
        if kept >= merged or day.distributors[a] != day.distributors[b] { continue }
        leaders = leaders.map(leader => if leader == merged { kept } else { leader })
      }
    }
  }

  suspects.filter(place => leaders[place] == place).filter_map(leader => {
    run = watch_again(day, seen, suspects.filter(place => leaders[place] == leader))
    if run.stall <= 0 and run.held_up.is_empty() { none } else { some(run) }
  })
}

// Runs the day again for each distributor, in the order of their first slow loads.
pub fn watch_for_culprits(day: Day) -> List<Run> {
  seen = day.watch()
  slow = List
    .filled_by(seen.size, place => Size(place))
    .filter(place => day.jobs[place].drying > drying_to_keep_up(day, seen, place))
  var theirs = Map<Text, List<Size>>()
  for place in slow {
    theirs.get_or_insert(day.distributors[place], []).push(place)
  }

  costs = theirs.values().map(members => watch_again(day, seen, members))
  costs.filter(cost => cost.stall > 0 or not cost.made_late.is_empty())
}

// What one distributor's `members` cost, from a day on which they dry just fast enough.
fn watch_again(day: Day, seen: [Exit], members: [Size]) -> Run {
  var quicker = copy day.jobs
  for place in members { quicker[place].drying = drying_to_keep_up(day, seen, place) }
  ideal = Day { ..day, jobs: quicker }.watch()
  others = List
    .filled_by(seen.size, place => Size(place))
    .filter(place => day.distributors[place] != day.distributors[members[0]])
  Run {
    places: members,
    stall: stalled_minutes(seen).size - stalled_minutes(ideal).size,
    held_up: others.filter(place => ideal[place].timing.ready < seen[place].timing.ready),
    made_late: others.filter(place => {
      ideal[place].timing.ready <= day.jobs[place].departs < seen[place].timing.ready
    }),
  }
}

// The least pace times dryers of the load itself, and of those that reach the dryers until it's
// dry.
pub fn drying_to_keep_up(day: Day, seen: [Exit], place: Size) -> Int {
  arrivals = List
    .filled_by(seen.size, other => other)
    .filter(other => is_at_dryers(seen[place], seen[other].timing.washed))
  arrivals.map(other => day.jobs[other].washer.pace * seen[other].in_service).min() else never
}

fn stalled_minutes(seen: [Exit]) -> List<Int> {
  seen.flat_map(exit => {
    List.filled_by(exit.timing.leaves - exit.timing.washed, waited => exit.timing.washed + waited)
  })
}

fn is_at_dryers(exit: Exit, minute: Int) -> Bool {
  exit.timing.washed <= minute < exit.timing.ready
}

test "the runs, the culprits and their costs are those that the plant shows" (
  stretches: List<Stretch>,
) {
  day = plant.day_of(stretches[..min(stretches.size, 8)])
  expect find(lineup_of(day), day.distributors) == watch_for_runs(day)
  expect culprits(lineup_of(day), day.distributors).sorted_by(culprit => culprit.places[0])
    == watch_for_culprits(day)
}

fn lineup_of(day: Day) -> Lineup {
  first = day.jobs.size - day.waiting
  next = day.jobs.get(first) else return all_started(day.jobs, day.changes)
  loads = day.jobs[first..].map(job => Waiting { drying: job.drying, departs: job.departs })
  queue = Queue { earliest_turn: next.wash_from, washer: next.washer, loads }
  Lineup(day.jobs[..first].map(lineup.as_marked), day.changes, queue)
}

type SomeStretches = List<Stretch> where 1 <= it.size <= 8

fn day_with_waiting(stretches: SomeStretches) -> Day {
  last = stretches[stretches.size - 1]
  day = plant.day_of(stretches[..stretches.size - 1].list() + [Stretch { ..last, dryers: none }])
  Day { ..day, waiting: last.batch.count }
}

test "on the day that a cost is measured against, the waiting loads have their own turn" (
  stretches: SomeStretches,
) {
  day = day_with_waiting(stretches)
  expect find(lineup_of(day), day.distributors) == watch_for_runs(day)
  expect culprits(lineup_of(day), day.distributors).sorted_by(culprit => culprit.places[0])
    == watch_for_culprits(day)
}

test "while the setup doesn't change, waiting for a turn changes no time and no run" (
  stretches: SomeStretches,
) {
  day = day_with_waiting(stretches.map(stretch => Stretch {
    ..stretch,
    pace: none,
    compartments: none,
    dryers: none,
  }))

  expect lineup_of(day).timings == forecast(day.jobs)
  expect find(lineup_of(day), day.distributors) == find(all_started(day.jobs), day.distributors)
}

test "someone whose loads are the only slow ones is always blamed for a stall" (
  dryers: DryerCount,
  loads: List<(DryingTime, Bool)>,
) {
  jobs = queue(dryers, loads.map(load => (Int(load.0), 0)))
  slow = slow_marks(jobs)
  whose = List.filled_by(jobs.size, i => Text(if slow[i] or loads[i].1 { "ann" } else { "bo" }))
  expect find(all_started(jobs), whose).is_empty()
    == forecast(jobs).all(timing => timing.stall() == 0)
}

// Ann's loads suit the setup that they go in with, and the others dry in a minute. So a stall can
// only come of hers and a later change, however it's decided which loads are slow.
test "whoever fills the dryers is named, though the pace changes or the dryers are cut" (
  stretches: List<Stretch>,
  is_pace_steady: Bool,
) {
  var day = plant.day_of(stretches[..min(stretches.size, 12)].map(stretch => Stretch {
    ..stretch,
    pace: if is_pace_steady { none } else { stretch.pace },
    dryers: if is_pace_steady and stretch.dryers == 1 { stretch.dryers } else { none },
  }))

  for i, whose in day.distributors {
    washer = day.jobs[i].washer
    day.jobs[i].drying = if whose == "ann" { washer.pace * washer.dryers } else { 1 }
  }

  named = culprits(lineup_of(day), day.distributors)
  has_stall = not stalled_minutes(day.watch()).is_empty()
  expect named.any(culprit => day.distributors[culprit.places[0]] == "ann") == has_stall
}

// This knows nothing of how loads are sorted into runs.
test "someone whose slow loads make another's miss its truck is always named for that" (
  stretches: List<Stretch>,
) {
  day = plant.day_of(stretches[..min(stretches.size, 12)])
  named = culprits(lineup_of(day), day.distributors)
  for whose in Person.all {
    theirs = named.filter(blame => day.distributors[blame.places[0]] == whose.name)
    made_late = made_late_by(whose.name, day)
    expect made_late.is_empty() or theirs.any(blame => blame.made_late == made_late)
  }
}

// Other people's late loads that would be on time if all of this distributor's were fast enough.
fn made_late_by(whose: Str, day: Day) -> List<Size> {
  seen = day.watch()
  places = List.filled_by(seen.size, place => Size(place))
  var quicker = copy day.jobs
  for place in places.filter(place => day.distributors[place] == whose) {
    quicker[place].drying = min(quicker[place].drying, drying_to_keep_up(day, seen, place))
  }

  ideal = Day { ..day, jobs: quicker }.watch()
  places.filter(place => {
    day.distributors[place] != whose
      and ideal[place].timing.ready <= day.jobs[place].departs < seen[place].timing.ready
  })
}
