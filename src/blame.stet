// Measures the harm that some of one distributor's slow loads do, against a day on which they dried
// just fast enough. runs.stet and culprits.stet choose which loads to measure together.
import ./forecast { Timing, minutes_stalled }
import ./lineup
import ./lineup { Lineup }
import ./slow_loads { just_fast_enough }

// A day's loads, and the id of each one's distributor.
pub data Evidence { lineup: Lineup, distributors: List<Text> }
  where distributors.size == lineup.jobs.size

// The extra minutes of stall, and which of other people's loads are ready later, or miss a truck
// that they'd have made. The lists are of places in the lineup, counted from 0. An earlier day's
// load can do harm, but its own wait and lateness count on that day, and not on this one.
pub data Harm { stall: Int, held_up: List<Size> = [], made_late: List<Size> = [] }

// The loads at `places` are slow, and are those of the distributor `whose`.
pub fn harm_of(evidence: Evidence, whose: Text, places: [Size]) -> Harm {
  claim is_true_harm(evidence, whose, places, result)

  // Nobody is blamed for more stall than the day has, or for lateness that they had no part in.
  claim is_in_bounds(evidence, result)

  (real, ideal) = (evidence.lineup, quicker_day(evidence.lineup, places))
  var harm = Harm {
    stall: minutes_stalled(real.jobs, real.timings) - minutes_stalled(real.jobs, ideal.timings),
  }

  for i, job in real.jobs {
    invariant lists_the_harmed(evidence, whose, ideal.timings, harm, i)

    if job.origin is not :own or evidence.distributors[i] == whose { continue }
    if real.timings[i].ready > ideal.timings[i].ready { harm.held_up.push(i) }
    if real.minutes_late(i) > 0 and ideal.minutes_late(i) == 0 { harm.made_late.push(i) }
  }

  harm
}

// The same loads, but with those at `places` drying just fast enough.
pub fn quicker_day(real: Lineup, places: [Size]) -> Lineup {
  claim lineup.differ_only_in_drying(result, real)
  claim every i, job in real.jobs {
    result.jobs[i].departs == job.departs
      and result.jobs[i].drying
        == if places.has(i) { just_fast_enough(real, i) } else { job.drying }
  }

  var drying = real.jobs.map(job => job.drying)
  for place in places { drying[place] = just_fast_enough(real, place) }
  real.with_drying(drying)
}

// ## What's proved of the harm

// Each figure is exactly the difference from the day on which the loads dried just fast enough.
pub spec fn is_true_harm(evidence: Evidence, whose: Text, places: [Size], harm: Harm) -> Bool {
  real = evidence.lineup
  if quicker_day(real, places) returns ideal {
    harm.stall == stalled(real, real.timings) - stalled(real, ideal.timings)
      and lists_the_harmed(evidence, whose, ideal.timings, harm, real.jobs.size)
  }
}

pub spec fn is_in_bounds(evidence: Evidence, harm: Harm) -> Bool {
  harm.stall <= stalled(evidence.lineup, evidence.lineup.timings)
    and every place in harm.made_late { harm.held_up.has(place) }
}

// Whether the two lists are right, as far as the first `count` loads go.
spec fn lists_the_harmed(
  evidence: Evidence,
  whose: Text,
  ideal: [Timing],
  harm: Harm,
  count: Int,
) -> Bool {
  require count <= ideal.size == evidence.lineup.jobs.size

  (jobs, timings) = (evidence.lineup.jobs, evidence.lineup.timings)
  lists_just(
    harm.held_up,
    count,
    i => is_anothers(evidence, i, whose) and ideal[i].ready < timings[i].ready,
  )
    and lists_just(
      harm.made_late,
      count,
      i => is_anothers(evidence, i, whose) and ideal[i].ready <= jobs[i].departs < timings[i].ready,
    )
}

// Whether `places` has each of the first `count` that passes the test, once, and nothing else.
pub spec fn lists_just(places: [Size], count: Int, passes: fn(Int) -> Bool) -> Bool {
  (every place in places { place < count })
    and (every i in 1..places.size { places[i - 1] < places[i] })
    and every place in 0..count { places.has(place) == passes(place) }
}

// Whether this is one of the day's own loads, and someone else's.
pub spec fn is_anothers(evidence: Evidence, place: Int, whose: Text) -> Bool {
  require 0 <= place < evidence.distributors.size

  evidence.lineup.jobs[place].origin is :own and evidence.distributors[place] != whose
}

// The minutes that the day's own loads would wait, with these times.
pub spec fn stalled(real: Lineup, timings: [Timing]) -> Int {
  require timings.size == real.jobs.size

  range_list(0, timings.size)
    .sum(i => if real.jobs[i].origin is :own { timings[i].leaves - timings[i].washed } else { 0 })
}
