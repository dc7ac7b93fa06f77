// What a day would come to with a change that hasn't been made.
import time { Date }
import server/backend { Now, Staff, User }
import ../share/dial { Dial }
import ./access
import ./dryer_changes
import ./forecast { DryerChange }
import ./lineup { Lineup, Queue }
import ./loads { LoadCount, LoadDetails }
import ./plan
import ./plan { Plan }
import ./state { State }
import ./totals { Totals, totals_of }
import ./wall_clock
import ./washer { Settings }

pub data LateLoad { number: Int, minutes_late: Int }

// What a swap, a suggested order or an undo would do. `newly_late` are the loads that are punctual
// now and would be late, in their new order.
pub data Effect {
  before: Totals,
  after: Totals,
  newly_late: List<LateLoad> = [],
  newly_miss_midnight: Int = 0,
}

// `after` is the day `before`, rearranged.
pub fn effect_of(before: Plan, after: Plan) -> Effect {
  proved require plan.is_in_saved_order(before)
  claim result.before == totals_of(before.lineup) and result.after == totals_of(after.lineup)

  missed = before.lineup.misses_midnight(before.midnight)
  would_miss = after.lineup.misses_midnight(after.midnight)
  var effect = Effect { before: totals_of(before.lineup), after: totals_of(after.lineup) }
  for place in after.leftovers.size..after.loads.size {
    (number, minutes_late) = (after.numbers[place], after.lineup.minutes_late(place))
    present = before.leftovers.size + number - 1
    if minutes_late > 0 and before.lineup.minutes_late(present) == 0 {
      effect.newly_late.push(LateLoad { number, minutes_late })
    }

    if would_miss[place] and not missed[present] { effect.newly_miss_midnight += 1 }
  }

  effect
}

// The settings would take effect now, or as their day begins, and replace what saving them would.
export query try_settings(
  staff: Staff,
  now: Now,
  db: State,
  day: Date,
  settings: Settings,
) -> Totals {
  (clock, setup) = (wall_clock.read(db, now), settings.as_setup())
  saved = plan.for_day(db, access.lead(staff), clock, day).lineup
  var changes = copy saved.changes
  if day >= clock.today and settings.dryers != saved.queue.washer.dryers {
    minute = if day == clock.today { clock.minute } else { 0 }
    dryer_changes.add(edit changes, DryerChange { minute, dryers: settings.dryers })
  }

  earliest_turn = plan.earliest_turn(clock, day, setup)
  queue = Queue { ..saved.queue, earliest_turn, washer: setup.washer }
  totals_of(Lineup(saved.started, changes, queue))
}

// When the last of some new loads would be ready, how much longer the washer would stall, and how
// many of them wouldn't go in before midnight.
pub data Estimate { ready: Int, spare: Int, extra_stall: Int, miss_midnight: Int, dial: Dial }

// It's none for a day that can't be booked.
export query try_loads(
  user: User,
  now: Now,
  db: State,
  details: LoadDetails,
  count: LoadCount,
) -> Estimate? {
  (viewer, clock, day) = (access.viewer(db, user), wall_clock.read(db, now), details.day)
  access.check_looks_after(db, viewer, details.hospital_id)
  if not clock.is_open(day) { return none }

  planned = plan.for_day(db, viewer, clock, day)
  load = plan.as_waiting(clock, day, details)
  tried = planned.lineup.with_waiting(planned.lineup.queue.loads + List.filled(count, load))
  added = tried.timings[planned.loads.size..]
  ready = added[count - 1].ready
  Estimate {
    ready,
    spare: load.departs - ready,
    extra_stall: added.sum(timing => timing.stall()),
    miss_midnight: tried.misses_midnight(planned.midnight)[planned.loads.size..].count(it => it),
    dial: clock.dial(day),
  }
}
