// A slow model of who is blamed for a stall, which watches the plant in plant.tests. It checks
// slow_loads.stet, blame.stet, runs.stet and culprits.stet, and shares only their types.
import ../blame { Harm }
import ../culprits { Culprit }
import ../runs { Run }
import ./plant { Day, Exit }

// Finds the runs from what the plant does each minute, and measures each by running the day again.
pub fn watch_for_runs(day: Day) -> List<Run> {
  seen = day.watch()
  places = List.filled_by(seen.size, place => Size(place))
  fast_enough = places.map(place => drying_to_keep_up(day, seen, place))
  stalled = stalled_minutes(seen)
  suspects = places.filter(place => {
    day.jobs[place].drying > fast_enough[place]
      and stalled.any(minute => is_at_dryers(seen[place], minute))
  })

  // Each load begins in a run of its own. Two runs become one when they meet at the dryers.
  var leaders = copy places
  for minute in 0..(seen.map(exit => exit.timing.ready).max() else 0) {
    present = suspects.filter(place => is_at_dryers(seen[place], minute))
    for a in present {
      for b in present {
        (kept, merged) = (leaders[a], leaders[b])
        if kept >= merged or day.distributors[a] != day.distributors[b] { continue }
        leaders = leaders.map(leader => if leader == merged { kept } else { leader })
      }
    }
  }

  suspects.filter(place => leaders[place] == place).filter_map(leader => {
    members = suspects.filter(place => leaders[place] == leader)
    harm = watch_again(day, seen, members)
    if harm.stall <= 0 and harm.held_up.is_empty() { return none }
    some(Run { whose: day.distributors[leader], places: members, harm })
  })
}

// Runs the day again for each distributor, in the order of their first slow loads.
pub fn watch_for_culprits(day: Day) -> List<Culprit> {
  seen = day.watch()
  slow = List
    .filled_by(seen.size, place => Size(place))
    .filter(place => day.jobs[place].drying > drying_to_keep_up(day, seen, place))
  var theirs = Map<Text, List<Size>>()
  for place in slow {
    theirs.get_or_insert(day.distributors[place], []).push(place)
  }

  theirs
    .map((whose, slow_loads) => Culprit {
      whose,
      slow_loads,
      harm: watch_again(day, seen, slow_loads),
    })
    .filter(it => it.harm.stall > 0 or not it.harm.made_late.is_empty())
}

// The harm that one distributor's `members` do, from a day on which they dry just fast enough.
fn watch_again(day: Day, seen: [Exit], members: [Size]) -> Harm {
  var quicker = copy day.jobs
  for place in members { quicker[place].drying = drying_to_keep_up(day, seen, place) }
  ideal = Day { ..day, jobs: quicker }.watch()
  others = List
    .filled_by(seen.size, place => Size(place))
    .filter(place => day.distributors[place] != day.distributors[members[0]])
  Harm {
    stall: stalled_minutes(seen).size - stalled_minutes(ideal).size,
    held_up: others.filter(place => ideal[place].timing.ready < seen[place].timing.ready),
    made_late: others.filter(place => {
      ideal[place].timing.ready <= day.jobs[place].departs < seen[place].timing.ready
    }),
  }
}

// The least pace times dryers of the load itself, and of those that reach the dryers until it's
// dry.
pub fn drying_to_keep_up(day: Day, seen: [Exit], place: Size) -> Int {
  arrivals = List
    .filled_by(seen.size, other => other)
    .filter(other => is_at_dryers(seen[place], seen[other].timing.washed))
  arrivals.map(other => day.jobs[other].washer.pace * seen[other].in_service).min() else never
}

pub fn stalled_minutes(seen: [Exit]) -> List<Int> {
  seen.flat_map(exit => {
    List.filled_by(exit.timing.leaves - exit.timing.washed, waited => exit.timing.washed + waited)
  })
}

fn is_at_dryers(exit: Exit, minute: Int) -> Bool {
  exit.timing.washed <= minute < exit.timing.ready
}
