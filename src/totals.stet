// A day's figures.
import ./forecast
import ./forecast { Timing }
import ./lineup { Lineup }

pub data Totals { stalls: Int, stalled: Int, late_loads: Int, lateness: Int, last_ready: Int? }

// An earlier day's loads count in its figures, and not in this one's.
pub fn totals_of(lineup: Lineup) -> Totals {
  claim result.lateness == forecast.lateness(lineup.jobs)

  var own = List<Timing>(), late_loads = 0
  for i, timing in lineup.timings {
    if lineup.jobs[i].origin is not :own { continue }
    own.push(timing)
    if lineup.minutes_late(i) > 0 { late_loads += 1 }
  }

  Totals {
    stalls: own.count(timing => timing.stall() > 0),
    stalled: forecast.minutes_stalled(lineup.jobs, lineup.timings),
    late_loads,
    lateness: forecast.lateness(lineup.jobs),
    last_ready: own.map(timing => timing.ready).max(),
  }
}
