// Finds the loads that earlier days left in the washer and the dryers when a day began.
part proofs/leftovers

import time { Date }
import server/store
import ./access { Viewer }
import ./carry_over
import ./forecast { Job }
import ./plan
import ./plan { Plan }
import ./state {
  DryerChangeTable, Leftover, LeftoverTable, LoadTable, Order, OrderTable, Setup, State,
}
import ./wall_clock { WallClock }
import ./washer

// It goes on from the last day whose leftovers were saved, or else from the first load ever
// started.
pub fn on(db: State, viewer: Viewer, clock: WallClock, day: Date) -> List<Leftover> {
  (since, known) = last_saved(db.leftovers, day)
  orders = orders_between(db.orders, since, day)
  follow(db.loads, db.setups, db.dryer_changes, viewer, clock, known, orders, since, until: day)
}

// Nothing that's done on a day changes what it began with, so that's only worked out once.
pub fn save(edit db: State, viewer: Viewer, clock: WallClock) {
  claim identical(db, State { ..old db, leftovers: db.leftovers })

  (since, _) = last_saved(db.leftovers, clock.today)
  for day in db.orders.all().after(since).through(clock.today).keys() {
    invariant identical(db, State { ..old db, leftovers: db.leftovers })

    found = on(db, viewer, clock, day)
    db.leftovers.put(day, found)
  }
}

fn last_saved(table: LeftoverTable, day: Date) -> (Date, List<Leftover>) {
  latest = table.all().through(day).reversed().limit(1).to_list()
  latest.first() else (Date { year: 0, month: 1, day: 1 }, [])
}

fn orders_between(table: OrderTable, since: Date, until: Date) -> List<(Date, Order)> {
  claim are_the_orders_between(result, table, since, until)

  // A proof can't tell which dates a narrowed walk takes, and there's only one key for each day.
  days = table.all().keys().filter(day => since <= day < until)
  days.map(day => (day, table.get(day) else never))
}

// Runs the plant from one midnight to the next. A backlog can last for weeks.
fn follow(
  loads: LoadTable,
  setups: store.Table<Date, Setup>,
  dryer_changes: DryerChangeTable,
  viewer: Viewer,
  clock: WallClock,
  known: [Leftover],
  orders: [(Date, Order)],
  since: Date,
  until: Date,
) -> List<Leftover> {
  var left = known.list(), day = since, done = 0
  loop {
    if left.is_empty() { day = orders.get(done)?.0 else until }
    if day >= until { return left }

    var order = Order {}
    if orders.get(done) is some((ordered_on, saved)) and ordered_on == day {
      order.started = saved.started
      done += 1
    }

    (setup, changes) =
      (washer.setup_on(setups, day), washer.changes_on(setups, dryer_changes, clock, day))
    planned = plan.gather(loads, viewer, clock, day, left, order, setup, changes)
    left = at_midnight(planned)
    day = day.plus_days(1) else panic("it's before another day")
  }
}

fn at_midnight(planned: Plan) -> List<Leftover> {
  carry_over.at(planned.midnight, planned.lineup).map(carried => {
    Job { wash_from, washer, origin, .. } = carried.load.job
    load = planned.loads[carried.place]
    started_at = planned.started_at(carried.place) else panic("waiting loads aren't carried over")
    Leftover {
      day: load.details.day,
      load_id: load.id,
      number: planned.numbers[carried.place],
      started_at: started_at - planned.midnight,
      wash_from,
      washer,
      origin,
      earliest_turn: carried.load.earliest_turn,
    }
  })
}
