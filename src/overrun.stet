// A day's forecast doesn't allow for the day before's waiting loads, so its board warns if those
// would still be in the plant when the washer opens.
import time { Date }
import ./access { Viewer }
import ./forecast { DryerChange }
import ./plan
import ./state { State }
import ./wall_clock { WallClock }
import ./washer

// The minute of `day` at which they'd all be dry, or none if that's in time.
pub fn into(db: State, viewer: Viewer, clock: WallClock, day: Date) -> Int? {
  if day <= clock.today { return none }
  (day_before, setup) = (try day.plus_days(-1), washer.setup_on(db.setups, day))
  planned = plan.for_day(db, viewer, clock, day_before)
  change = DryerChange { minute: planned.midnight, dryers: setup.washer.dryers }
  waiting = planned.lineup.timings_with(change)[planned.started()..].list()
  dry_at = (try waiting.map(timing => timing.ready).max()) - planned.midnight
  if dry_at > plan.earliest_turn(clock, day, setup) { dry_at } else { none }
}
