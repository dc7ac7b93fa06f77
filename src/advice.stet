// The swap that's suggested to a shift lead, and what it would do.
import calls { Seen }
import server/backend { Now, Staff }
import ./access
import ./access { Viewer }
import ./board
import ./board { Row, Totals }
import ./forecast { lateness }
import ./loads { BookedLoad }
import ./order
import ./plan
import ./plan { Plan }
import ./state { State }
import ./swaps
import ./swaps { swapped }
import ./wall_clock

pub data Pair { first: BookedLoad, second: BookedLoad }

// `rows` and `totals` are the day as it would be. Each row keeps the number that it has now.
pub data Advice { pair: Pair, rows: List<Row>, totals: Totals }

pub fn for_plan(db: State, viewer: Viewer, planned: Plan) -> Advice? {
  swaps.Swap { first, second } = try swaps.best(planned.jobs, planned.started)
  jobs = swapped(planned.jobs, first, second)
  after = Plan { ..planned, loads: swapped(planned.loads, first, second), jobs }
  var rows = board.rows_of(db, viewer, after)
  rows[first].number = second + 1
  rows[second].number = first + 1
  pair = Pair { first: planned.loads[first], second: planned.loads[second] }
  Advice { pair, rows, totals: board.totals_of(jobs) }
}

// The order may have changed since the swap was suggested, so this works out its effect again.
export mutation follow(staff: Staff, now: Now, edit db: State, seen: Seen<Pair>) {
  (clock, day) = (wall_clock.read(db, now), seen.value.first.details.day)
  clock.check_is_open(day)
  var changed = db.order_on(day)
  (i, j) = (
    order.place_in_queue(changed, seen.value.first.id),
    order.place_in_queue(changed, seen.value.second.id),
  )

  planned = plan.for_day(db, access.lead(staff), clock, day)
  (first, second) = (planned.started + i, planned.started + j)
  seen.check_unchanged(Pair { first: planned.loads[first], second: planned.loads[second] })
  if lateness(swapped(planned.jobs, first, second)) >= lateness(planned.jobs) {
    fail calls.invalid("Things have changed, and that swap no longer reduces lateness.")
  }

  changed.waiting.swap(i, j)
  db.orders.put(day, changed)
}
