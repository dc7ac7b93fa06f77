// Finds each distributor's runs of slow-drying loads, and what those cost everyone else, one by one
// and all together.
part proofs/runs

import ./lineup
import ./lineup { Lineup }
import ./forecast {
  DryerChange, Job, Timing, follows_the_rules, forecast, minutes_late, nobody_overtakes,
}

// `timings` are the jobs' forecast.
pub fn is_slow(jobs: [Job], timings: [Timing], place: Size) -> Bool {
  require place < jobs.size == timings.size
  claim result == dries_too_slowly(jobs, timings, place)

  jobs[place].drying > just_fast_enough(jobs, timings, place)
}

// The dryers keep up with loads that dry in the pace times their number. A load has to suit its own
// setup, and that of each load that comes for a dryer while it has one.
fn just_fast_enough(jobs: [Job], timings: [Timing], place: Size) -> Int {
  require place < jobs.size == timings.size
  claim every other in place..jobs.size {
    if has_to_suit(timings, place, other) {
      result <= jobs[other].washer.pace * jobs[other].dryers()
    }
  }

  claim any other in place..jobs.size {
    has_to_suit(timings, place, other) and result == jobs[other].washer.pace * jobs[other].dryers()
  }

  var least = jobs[place].washer.pace * jobs[place].dryers()
  for later in place + 1..jobs.size {
    if timings[later].washed < timings[place].ready {
      least = min(least, jobs[later].washer.pace * jobs[later].dryers())
    }
  }

  least
}

// The lists are of places in the order, counted from 0. A run's cost is measured against a day on
// which its loads dried just fast enough: the extra minutes of stall, and which of other people's
// loads are ready later, or miss a truck that they'd have made. An earlier day's load can be in a
// run, but its own wait and lateness are that day's cost, and not this one's.
pub data Run { places: List<Size>, stall: Int, held_up: List<Size>, made_late: List<Size> }

// `distributors` says whose each load is. A run that adds no stall and holds up nobody is left out.
pub fn find(line: Lineup, distributors: [Text]) -> List<Run> {
  require distributors.size == line.jobs.size

  claim every run in result { is_fair(line, distributors, run) }
  claim blames_no_load_twice(result)

  // Nobody is blamed for more stall than the day has, or for lateness that they had no part in.
  claim every run in result {
    run.stall <= stalled(line.jobs, line.timings)
      and every place in run.made_late { run.held_up.has(place) }
  }

  // A slow load that meets a stall is only let off if its run does no harm.
  claim every place in 0..line.jobs.size {
    if is_suspect(line.jobs, line.timings, place) {
      (any run in result { run.places.has(place) }) or any places: List<Size> {
        places.has(place) and is_harmless(line, distributors, places)
      }
    }
  }

  timings = line.timings
  groups = slow_groups(line.jobs, timings, distributors)
  var found = List<Run>()
  for done, places in groups {
    invariant every run in found { is_fair(line, distributors, run) }
    invariant blames_no_load_twice(found)
    invariant every run in found {
      run.stall <= stalled(line.jobs, timings)
        and every place in run.made_late { run.held_up.has(place) }
    }

    invariant every run in found {
      any g in 0..done { run.places == groups[g] }
    }

    invariant every g in 0..done {
      (any run in found { run.places == groups[g] }) or is_harmless(line, distributors, groups[g])
    }

    proof is_whole(line.jobs, timings, distributors, groups, done)
    ideal = quicker_forecast(line, places)
    run = measure(line.jobs, timings, ideal, distributors, places)
    if run.stall > 0 or not run.held_up.is_empty() { found.push(run) }
  }

  found
}

// Runs can do harm between them that none does by itself, so this measures all of each
// distributor's slow loads as if they were one run. It leaves out a distributor who adds no stall
// and makes nobody late.
pub fn culprits(line: Lineup, distributors: [Text]) -> List<Run> {
  require distributors.size == line.jobs.size

  claim every culprit in result { is_to_blame(line, distributors, culprit) }

  // Whoever adds to the stall, or makes someone else's load miss its truck, is named.
  claim every whose in distributors { is_named_or_blameless(line, distributors, result, whose) }

  timings = line.timings
  var found = List<Run>()
  for done, whose in distributors {
    invariant every culprit in found { is_to_blame(line, distributors, culprit) }
    invariant every earlier in distributors[..done] {
      is_named_or_blameless(line, distributors, found, earlier)
    }

    if distributors[..done].has(whose) { continue }
    places = slow_loads(line.jobs, timings, distributors, whose)
    if places.is_empty() { continue }
    ideal = quicker_forecast(line, places)
    culprit = measure(line.jobs, timings, ideal, distributors, places)
    if culprit.stall > 0 or not culprit.made_late.is_empty() { found.push(culprit) }
  }

  found
}

fn slow_loads(jobs: [Job], timings: [Timing], distributors: [Text], whose: Text) -> List<Size> {
  proved require timings.size == jobs.size == distributors.size
  claim are_all_the_slow_loads(jobs, timings, distributors, whose, result)

  var places = List<Size>()
  for place in 0..jobs.size {
    if distributors[place] == whose and is_slow(jobs, timings, place) { places.push(place) }
  }

  places
}

// A slow load belongs to the same run as its distributor's previous one if it reaches the dryers
// before that has left them. So a quick load in between doesn't hide a run.
fn slow_groups(jobs: [Job], timings: [Timing], distributors: [Text]) -> List<List<Size>> {
  proved require follows_the_rules(jobs, timings) and timings.size == jobs.size == distributors.size
  claim are_grouped(jobs, timings, distributors, result, jobs.size)

  var groups = List<List<Size>>()
  for place in 0..jobs.size {
    invariant are_grouped(jobs, timings, distributors, groups, place)

    if not is_slow(jobs, timings, place) or not meets_a_stall(timings[place], timings) { continue }
    overlapping = groups.find_last_where(group => {
      group.any(
        other => distributors[other] == distributors[place]
          and timings[other].ready > timings[place].washed
      )
    })

    spec before = groups
    if overlapping is some(i) {
      groups[i].push(place)
      proof joins_a_group(jobs, timings, distributors, before, groups, place, i)
    } else {
      prove every group in groups {
        every other in group {
          distributors[other] != distributors[place]
            or timings[other].ready <= timings[place].washed
        }
      }

      groups.push([place])
      proof begins_a_group(jobs, timings, distributors, before, groups, place)
    }
  }

  groups
}

// A slow load that's never waiting or drying while the washer stands still isn't blamed.
fn meets_a_stall(load: Timing, timings: [Timing]) -> Bool {
  proved require load.washed < load.ready
  claim result == any other in timings {
    max(other.washed, load.washed) < min(other.leaves, load.ready)
  }

  timings.any(
    other => other.stall() > 0 and other.washed < load.ready and load.washed < other.leaves
  )
}

fn quicker_forecast(line: Lineup, places: [Size]) -> List<Timing> {
  claim result.size == line.jobs.size and result == quicker_day(line, places).timings

  copy quicker_day(line, places).timings
}

// The same loads, but with those at `places` drying just fast enough.
fn quicker_day(line: Lineup, places: [Size]) -> Lineup {
  claim lineup.differ_only_in_drying(result, line)
  claim every i, job in line.jobs {
    result.jobs[i].drying
      == if places.has(i) { just_fast_enough(line.jobs, line.timings, i) } else { job.drying }
  }

  var drying = line.jobs.map(job => job.drying)
  for place in places {
    drying[place] = just_fast_enough(line.jobs, line.timings, place)
  }

  line.with_drying(drying)
}

fn measure(
  jobs: [Job],
  timings: [Timing],
  ideal: [Timing],
  distributors: [Text],
  places: [Size],
) -> Run {
  proved require ideal.size == timings.size == jobs.size == distributors.size
  proved require places.size > 0 and places[0] < jobs.size
  claim result.places == places and is_true_cost(jobs, timings, ideal, distributors, result)

  var run = Run { places, stall: 0, held_up: [], made_late: [] }
  for i in 0..jobs.size {
    invariant run.places == places
      and is_true_cost(jobs[..i], timings[..i], ideal[..i], distributors, run)

    if jobs[i].origin is not :own { continue }
    run.stall += timings[i].stall() - ideal[i].stall()
    if distributors[i] == distributors[places[0]] { continue }
    if timings[i].ready > ideal[i].ready { run.held_up.push(i) }
    if minutes_late(jobs[i], timings[i]) > 0 and minutes_late(jobs[i], ideal[i]) == 0 {
      run.made_late.push(i)
    }
  }

  run
}

// ## What's proved of the runs

// It's a whole run, it adds to the day's stalls or holds someone up, and its figures are right.
spec fn is_fair(line: Lineup, distributors: [Text], run: Run) -> Bool {
  is_run(line.jobs, line.timings, distributors, run.places)
    and (run.stall > 0 or run.held_up.size > 0)
    and if quicker_forecast(line, run.places) returns ideal {
      is_true_cost(line.jobs, line.timings, ideal, distributors, run)
    }
}

// If it dried just fast enough, the washer would stall as long, and nobody else's load would be
// ready any sooner.
spec fn is_harmless(line: Lineup, distributors: [Text], places: [Size]) -> Bool {
  is_run(line.jobs, line.timings, distributors, places)
    and if quicker_forecast(line, places) returns ideal {
      stalled(line.jobs, ideal) >= stalled(line.jobs, line.timings)
        and every i in 0..line.jobs.size {
          if is_anothers(line.jobs, distributors, i, distributors[places[0]]) {
            ideal[i].ready >= line.timings[i].ready
          }
        }
    }
}

// It has all of one distributor's slow loads, which do harm, and its figures are right.
spec fn is_to_blame(line: Lineup, distributors: [Text], culprit: Run) -> Bool {
  require line.timings.size == line.jobs.size == distributors.size

  culprit.places.first() is some(first)
    and first < line.jobs.size
    and are_all_the_slow_loads(
      line.jobs,
      line.timings,
      distributors,
      distributors[first],
      culprit.places,
    )
    and (culprit.stall > 0 or culprit.made_late.size > 0)
    and if quicker_forecast(line, culprit.places) returns ideal {
      is_true_cost(line.jobs, line.timings, ideal, distributors, culprit)
    }
}

spec fn is_named_or_blameless(
  line: Lineup,
  distributors: [Text],
  named: [Run],
  whose: Text,
) -> Bool {
  require line.timings.size == line.jobs.size == distributors.size

  (any culprit in named {
    are_all_the_slow_loads(line.jobs, line.timings, distributors, whose, culprit.places)
  }) or any places: List<Size> { is_blameless(line, distributors, whose, places) }
}

// They have no slow loads. Or else, if all of those dried just fast enough, the washer would stall
// as long, and everyone else's late loads would still be late.
spec fn is_blameless(line: Lineup, distributors: [Text], whose: Text, places: [Size]) -> Bool {
  require line.timings.size == line.jobs.size == distributors.size

  are_all_the_slow_loads(line.jobs, line.timings, distributors, whose, places)
    and if places.size > 0 and quicker_forecast(line, places) returns ideal {
      stalled(line.jobs, ideal) >= stalled(line.jobs, line.timings)
        and every i in 0..line.jobs.size {
          if is_anothers(line.jobs, distributors, i, whose)
              and line.timings[i].ready > line.jobs[i].departs {
            ideal[i].ready > line.jobs[i].departs
          }
        }
    }
}

spec fn are_all_the_slow_loads(
  jobs: [Job],
  timings: [Timing],
  distributors: [Text],
  whose: Text,
  places: [Size],
) -> Bool {
  require timings.size == jobs.size == distributors.size

  lists_just(
    places,
    jobs.size,
    place => distributors[place] == whose and dries_too_slowly(jobs, timings, place),
  )
}

spec fn blames_no_load_twice(runs: [Run]) -> Bool {
  every i in 0..runs.size {
    every k in 0..i {
      every place in runs[i].places { not runs[k].places.has(place) }
    }
  }
}

// A run is one distributor's suspects, each of which reaches the dryers while an earlier one is
// still there. It has every suspect of theirs that it overlaps.
spec fn is_run(jobs: [Job], timings: [Timing], distributors: [Text], places: [Size]) -> Bool {
  is_chain(jobs, timings, distributors, places) and every place in places {
    every other in 0..jobs.size {
      if is_suspect(jobs, timings, other) and go_together(timings, distributors, place, other) {
        places.has(other)
      }
    }
  }
}

spec fn is_chain(jobs: [Job], timings: [Timing], distributors: [Text], places: [Size]) -> Bool {
  places.size > 0
    and timings.size == jobs.size == distributors.size
    and (every place in places { is_suspect(jobs, timings, place) })
    and every i in 1..places.size {
      places[i - 1] < places[i]
        and distributors[places[i]] == distributors[places[0]]
        and any k in 0..i { go_together(timings, distributors, places[k], places[i]) }
    }
}

// A load that's slow, and is waiting or drying at some time when the washer stands still.
spec fn is_suspect(jobs: [Job], timings: [Timing], place: Int) -> Bool {
  0 <= place < min(jobs.size, timings.size)
    and dries_too_slowly(jobs, timings, place)
    and any other in timings {
      max(other.washed, timings[place].washed) < min(other.leaves, timings[place].ready)
    }
}

// Its drying time is more than the pace times the dryers, for some load that it has to suit.
pub spec fn dries_too_slowly(jobs: [Job], timings: [Timing], place: Int) -> Bool {
  any other in place..min(jobs.size, timings.size) {
    has_to_suit(timings, place, other)
      and jobs[place].drying > jobs[other].washer.pace * jobs[other].dryers()
  }
}

// The other is the load itself, or a later one whose wash ends before it's dry.
spec fn has_to_suit(timings: [Timing], place: Int, other: Int) -> Bool {
  0 <= place <= other < timings.size
    and (other == place or timings[other].washed < timings[place].ready)
}

spec fn go_together(timings: [Timing], distributors: [Text], a: Int, b: Int) -> Bool {
  0 <= min(a, b)
    and max(a, b) < min(timings.size, distributors.size)
    and distributors[a] == distributors[b]
    and timings[a].washed < timings[b].ready
    and timings[b].washed < timings[a].ready
}

// `ideal` is the day on which the run dried just fast enough.
spec fn is_true_cost(
  jobs: [Job],
  timings: [Timing],
  ideal: [Timing],
  distributors: [Text],
  run: Run,
) -> Bool {
  require ideal.size == timings.size == jobs.size and jobs.size <= distributors.size
  require run.places.size > 0 and run.places[0] < distributors.size

  owner = distributors[run.places[0]]
  run.stall == stalled(jobs, timings) - stalled(jobs, ideal)
    and lists_just(
      run.held_up,
      jobs.size,
      i => is_anothers(jobs, distributors, i, owner) and ideal[i].ready < timings[i].ready,
    )
    and lists_just(
      run.made_late,
      jobs.size,
      i => is_anothers(jobs, distributors, i, owner)
        and ideal[i].ready <= jobs[i].departs < timings[i].ready,
    )
}

// Whether `places` has each of the first `count` that passes the test, once, and nothing else.
spec fn lists_just(places: [Size], count: Int, passes: fn(Int) -> Bool) -> Bool {
  (every place in places { place < count })
    and (every i in 1..places.size { places[i - 1] < places[i] })
    and every place in 0..count { places.has(place) == passes(place) }
}

// Whether this is one of the day's own loads, and someone else's.
spec fn is_anothers(jobs: [Job], distributors: [Text], place: Int, owner: Text) -> Bool {
  require 0 <= place < min(jobs.size, distributors.size)

  jobs[place].origin is :own and distributors[place] != owner
}

// The minutes that the day's own loads wait.
spec fn stalled(jobs: [Job], timings: [Timing]) -> Int {
  require timings.size == jobs.size

  range_list(0, jobs.size)
    .sum(i => if jobs[i].origin is :own { timings[i].leaves - timings[i].washed } else { 0 })
}
