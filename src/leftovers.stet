// Finds the loads that earlier days left in the washer and the dryers when a day began.
import time { Date }
import server/store
import ./access { Viewer }
import ./carry_over
import ./forecast { Job }
import ./plan
import ./plan { Plan }
import ./state { DryerChangeTable, Leftover, LoadTable, Order, Setup, Start, State }
import ./wall_clock { WallClock }
import ./washer

// The loads that were started on a day.
pub data Batch { day: Date, starts: List<Start> }

pub fn on(db: State, viewer: Viewer, clock: WallClock, day: Date) -> List<Leftover> {
  orders = db.orders.all().before(day).to_list()
  batches = orders.map(((begun, order)) => Batch { day: begun, starts: order.started })
  follow(db.loads, db.setups, db.dryer_changes, viewer, clock, batches, until: day)
}

// Runs the plant from one midnight to the next. A backlog can last for weeks.
fn follow(
  loads: LoadTable,
  setups: store.Table<Date, Setup>,
  dryer_changes: DryerChangeTable,
  viewer: Viewer,
  clock: WallClock,
  batches: [Batch],
  until: Date,
) -> List<Leftover> {
  var left = List<Leftover>(), day = until, done = 0
  loop {
    if left.is_empty() { day = batches.get(done)?.day else until }
    if day >= until { return left }

    var order = Order {}
    if batches.get(done) is some(batch) and batch.day == day {
      order.started = batch.starts
      done += 1
    }

    (setup, changes) = (washer.setup_on(setups, day), washer.changes_on(setups, dryer_changes, clock, day))
    planned = plan.gather(loads, viewer, clock, day, left, order, setup, changes)
    next = day.plus_days(1) else panic("it's before another day")
    (left, day) = (at_midnight(planned, clock.start_of(next, day)), next)
  }
}

fn at_midnight(planned: Plan, midnight: Int) -> List<Leftover> {
  carry_over.at(midnight, planned.jobs).map(carried => {
    Job { enters, washer, origin, .. } = carried.job
    load = planned.loads[carried.place]
    started_at = planned.started_at(carried.place) else panic("waiting loads aren't carried over")
    Leftover {
      day: load.details.day,
      load_id: load.id,
      number: planned.number(carried.place),
      started_at: started_at - midnight,
      enters,
      washer,
      origin,
    }
  })
}
