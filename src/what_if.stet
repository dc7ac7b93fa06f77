// What a day would come to with a change that hasn't been made.
import time { Date }
import server/backend { Now, Staff, User }
import ../share/dial { Dial }
import ./access
import ./dryer_changes
import ./forecast { DryerChange }
import ./lineup { Lineup, Queue }
import ./loads { LoadCount, LoadDetails }
import ./plan
import ./state { State }
import ./totals { Totals, totals_of }
import ./wall_clock
import ./washer { Settings }

// The settings would take effect now, or as their day begins, and replace what saving them would.
export query try_settings(
  staff: Staff,
  now: Now,
  db: State,
  day: Date,
  settings: Settings,
) -> Totals {
  (clock, setup) = (wall_clock.read(db, now), settings.as_setup())
  saved = plan.for_day(db, access.lead(staff), clock, day).lineup
  var changes = copy saved.changes
  if day >= clock.today and settings.dryers != saved.queue.washer.dryers {
    minute = if day == clock.today { clock.minute } else { 0 }
    dryer_changes.add(edit changes, DryerChange { minute, dryers: settings.dryers })
  }

  earliest_turn = plan.earliest_turn(clock, day, setup)
  queue = Queue { ..saved.queue, earliest_turn, washer: setup.washer }
  totals_of(Lineup(saved.started, changes, queue))
}

// When the last of some new loads would be ready, how much longer the washer would stall, and how
// many of them wouldn't go in before midnight.
pub data Estimate { ready: Int, spare: Int, extra_stall: Int, miss_midnight: Int, dial: Dial }

// It's none for a day that can't be booked.
export query try_loads(
  user: User,
  now: Now,
  db: State,
  details: LoadDetails,
  count: LoadCount,
) -> Estimate? {
  (viewer, clock, day) = (access.viewer(db, user), wall_clock.read(db, now), details.day)
  access.check_looks_after(db, viewer, details.hospital_id)
  if not clock.is_open(day) { return none }

  planned = plan.for_day(db, viewer, clock, day)
  load = plan.as_waiting(clock, day, details)
  tried = planned.lineup.with_waiting(planned.lineup.queue.loads + List.filled(count, load))
  added = tried.timings[planned.loads.size..]
  ready = added[count - 1].ready
  Estimate {
    ready,
    spare: load.departs - ready,
    extra_stall: added.sum(timing => timing.stall()),
    miss_midnight: tried.turns()[planned.loads.size..].count(it => it >= planned.midnight),
    dial: clock.dial(day),
  }
}
