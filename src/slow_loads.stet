// Finds the loads that dry too slowly for the dryers to keep up with the washer.
import ./forecast { Timing }
import ./lineup { Lineup }

pub fn is_slow(lineup: Lineup, place: Size) -> Bool {
  require place < lineup.jobs.size
  claim result == dries_too_slowly(lineup, place)

  lineup.jobs[place].drying > just_fast_enough(lineup, place)
}

// The dryers keep up with loads that dry in the pace times their number. A load has to suit its own
// setup, and that of each load that comes for a dryer while it has one.
pub fn just_fast_enough(lineup: Lineup, place: Size) -> Int {
  require place < lineup.jobs.size
  claim every other, job in lineup.jobs {
    if has_to_suit(lineup.timings, place, other) { result <= job.washer.pace * job.dryers() }
  }

  claim any other, job in lineup.jobs {
    has_to_suit(lineup.timings, place, other) and result == job.washer.pace * job.dryers()
  }

  Lineup { jobs, timings, .. } = lineup
  var least = jobs[place].washer.pace * jobs[place].dryers()
  for later in place + 1..jobs.size {
    if timings[later].washed < timings[place].ready {
      least = min(least, jobs[later].washer.pace * jobs[later].dryers())
    }
  }

  least
}

// Its drying time is more than the pace times the dryers, for some load that it has to suit.
pub spec fn dries_too_slowly(lineup: Lineup, place: Int) -> Bool {
  any other, job in lineup.jobs {
    has_to_suit(lineup.timings, place, other)
      and lineup.jobs[place].drying > job.washer.pace * job.dryers()
  }
}

// The other is the load itself, or a later one whose wash ends before it's dry.
spec fn has_to_suit(timings: [Timing], place: Int, other: Int) -> Bool {
  0 <= place <= other < timings.size
    and (other == place or timings[other].washed < timings[place].ready)
}
