// Finds each distributor's runs of slow-drying loads, and the harm that each does.
part proofs/runs

import ./blame {
  Evidence, Harm, harm_of, is_anothers, is_in_bounds, is_true_harm, quicker_day, stalled,
}
import ./forecast { Timing, nobody_overtakes }
import ./lineup { Lineup }
import ./slow_loads { dries_too_slowly, is_slow }

// `whose` is the distributor's id, and `places` are in the lineup, counted from 0.
pub data Run { whose: Text, places: List<Size>, harm: Harm }

// A run that adds no stall and holds up nobody is left out.
pub fn find(evidence: Evidence) -> List<Run> {
  claim every run in result {
    is_rightly_blamed(evidence, run) and is_in_bounds(evidence, run.harm)
  }

  claim blames_no_load_twice(result)

  // A slow load that meets a stall is only let off if its run does no harm.
  claim every place in 0..evidence.distributors.size {
    if is_suspect(evidence.lineup, place) {
      (any run in result { run.places.has(place) })
        or any places: List<Size> { places.has(place) and is_harmless(evidence, places) }
    }
  }

  groups = slow_groups(evidence)
  var found = List<Run>()
  for done, places in groups {
    invariant every run in found {
      is_rightly_blamed(evidence, run) and is_in_bounds(evidence, run.harm)
    }

    invariant blames_no_load_twice(found)
    invariant every run in found {
      any g in 0..done { run.places == groups[g] }
    }

    invariant every g in 0..done {
      (any run in found { run.places == groups[g] }) or is_harmless(evidence, groups[g])
    }

    proof is_whole(evidence, groups, done)
    whose = evidence.distributors[places[0]]
    harm = harm_of(evidence, whose, places)
    if harm.stall > 0 or not harm.held_up.is_empty() { found.push(Run { whose, places, harm }) }
  }

  found
}

// A slow load belongs to the same run as its distributor's previous one if it reaches the dryers
// before that has left them. So a quick load in between doesn't hide a run.
fn slow_groups(evidence: Evidence) -> List<List<Size>> {
  claim are_grouped(evidence, result, evidence.distributors.size)

  (timings, distributors) = (evidence.lineup.timings, evidence.distributors)
  var groups = List<List<Size>>()
  for place in 0..timings.size {
    invariant are_grouped(evidence, groups, place)

    if not is_slow(evidence.lineup, place) or not meets_a_stall(timings[place], timings) {
      continue
    }

    overlapping = groups.find_last_where(group => {
      group.any(
        other => distributors[other] == distributors[place]
          and timings[other].ready > timings[place].washed
      )
    })

    spec before = groups
    if overlapping is some(i) {
      groups[i].push(place)
      proof joins_a_group(evidence, before, groups, place, i)
    } else {
      prove every group in groups {
        every other in group {
          distributors[other] != distributors[place]
            or timings[other].ready <= timings[place].washed
        }
      }

      groups.push([place])
      proof begins_a_group(evidence, before, groups, place)
    }
  }

  groups
}

// A slow load that's never waiting or drying while the washer stands still isn't blamed.
fn meets_a_stall(load: Timing, timings: [Timing]) -> Bool {
  proved require load.washed < load.ready
  claim result == any other in timings {
    max(other.washed, load.washed) < min(other.leaves, load.ready)
  }

  timings.any(
    other => other.stall() > 0 and other.washed < load.ready and load.washed < other.leaves
  )
}

// ## What's proved of the runs

// It's a whole run, it adds to the day's stalls or holds someone up, and its figures are right.
spec fn is_rightly_blamed(evidence: Evidence, run: Run) -> Bool {
  is_run(evidence, run.places)
    and run.whose == evidence.distributors[run.places[0]]
    and (run.harm.stall > 0 or run.harm.held_up.size > 0)
    and is_true_harm(evidence, run.whose, run.places, run.harm)
}

// If it dried just fast enough, the washer would stall as long, and nobody else's load would be
// ready any sooner.
spec fn is_harmless(evidence: Evidence, places: [Size]) -> Bool {
  real = evidence.lineup
  is_run(evidence, places)
    and if quicker_day(real, places) returns ideal {
      stalled(real, ideal.timings) >= stalled(real, real.timings) and every i in 0..real.jobs.size {
        if is_anothers(evidence, i, evidence.distributors[places[0]]) {
          ideal.timings[i].ready >= real.timings[i].ready
        }
      }
    }
}

spec fn blames_no_load_twice(runs: [Run]) -> Bool {
  every i in 0..runs.size {
    every k in 0..i {
      every place in runs[i].places { not runs[k].places.has(place) }
    }
  }
}

// A run is one distributor's suspects, each of which reaches the dryers while an earlier one is
// still there. It has every suspect of theirs that it overlaps.
spec fn is_run(evidence: Evidence, places: [Size]) -> Bool {
  is_chain(evidence, places) and every place in places {
    every other in 0..evidence.distributors.size {
      if is_suspect(evidence.lineup, other) and go_together(evidence, place, other) {
        places.has(other)
      }
    }
  }
}

spec fn is_chain(evidence: Evidence, places: [Size]) -> Bool {
  places.size > 0
    and (every place in places { is_suspect(evidence.lineup, place) })
    and every i in 1..places.size {
      places[i - 1] < places[i]
        and evidence.distributors[places[i]] == evidence.distributors[places[0]]
        and any k in 0..i { go_together(evidence, places[k], places[i]) }
    }
}

// A load that's slow, and is waiting or drying at some time when the washer stands still.
spec fn is_suspect(lineup: Lineup, place: Int) -> Bool {
  timings = lineup.timings
  0 <= place < timings.size and dries_too_slowly(lineup, place) and any other in timings {
    max(other.washed, timings[place].washed) < min(other.leaves, timings[place].ready)
  }
}

spec fn go_together(evidence: Evidence, a: Int, b: Int) -> Bool {
  (timings, distributors) = (evidence.lineup.timings, evidence.distributors)
  0 <= min(a, b)
    and max(a, b) < distributors.size
    and distributors[a] == distributors[b]
    and timings[a].washed < timings[b].ready
    and timings[b].washed < timings[a].ready
}
