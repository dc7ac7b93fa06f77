// Restates the loads that are in the plant at midnight for the next day's forecast, so that it
// needs to know nothing of those that are dry.
import ./forecast { Job, Origin, Washer }
import ./lineup { Lineup, Started }
import ./turns

// `place` is in the old day's lineup, and `load` is in the new day's minutes.
pub data Carried { place: Size, load: Started }

// The loads have all been started before `midnight`.
pub fn at(midnight: Int, lineup: Lineup) -> List<Carried> {
  // Every load that isn't dry is carried over, once and in its order, and no other is.
  claim result.map(carried => Int(carried.place))
    == range_list(0, lineup.jobs.size).filter(place => lineup.timings[place].ready > midnight)

  (timings, went_in) = (lineup.timings, lineup.turns())
  var found = List<Carried>(), stalls_ahead = 0
  for place, timing in timings {
    if timing.ready <= midnight { continue }
    job = lineup.jobs[place]

    // After a change of setup, a load's wash doesn't tell when its turn came, which the turns
    // behind it go by. So that's restated too, in the same way as `wash_from` below.
    in_washer = turns.in_with(job.washer, timings[..place])
    stalls_since = in_washer.sum(other => max(0, other.leaves - max(other.washed, went_in[place])))
    earliest_turn = min(midnight, went_in[place] + stalls_since - stalls_ahead)

    // Each is given the minute that it would have gone in to be where it is, had only the loads
    // that are still in the washer ever stalled it.
    var wash_from = timing.leaves - job.washer.wash_time()
    var origin = Origin.left_in_dryer(timing.dryer)
    if timing.leaves > midnight {
      // Loads that were started all at once may still be queuing, and go in as their turn comes.
      wash_from = min(midnight, timing.washed - stalls_ahead - job.washer.wash_time())
      origin = :left_in_washer
      stalls_ahead += timing.stall()
    }

    restated = Job {
      wash_from: wash_from - midnight,
      washer: Washer { ..job.washer, dryers: job.dryers() },
      drying: job.drying,
      departs: job.departs - midnight,
      origin,
    }

    found.push(Carried {
      place,
      load: Started { job: restated, earliest_turn: earliest_turn - midnight },
    })
  }

  found
}
