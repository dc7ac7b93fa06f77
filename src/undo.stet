// Lets a shift lead undo the latest suggested order that was used on a day.
import calls
import time { Date }
import server/backend { Now, Staff }
import ../share/minutes
import ./access { Viewer }
import ./board
import ./board { Totals }
import ./plan
import ./restoring { restored }
import ./state { Leftover, Order, State, UsedOrder }
import ./wall_clock
import ./wall_clock { WallClock }

// The order was used on `used_on`, when the laundry's clock read `used_at`. `totals` are the day as
// it would be if that were undone now.
pub data Offer { day: Date, id: Text, used_on: Date, used_at: Int, totals: Totals }

// `ahead` are the earlier days' loads that this one begins behind.
pub fn offer(db: State, viewer: Viewer, clock: WallClock, day: Date, ahead: [Leftover]) -> Offer? {
  if not clock.is_open(day) { return none }
  used = try db.used_orders.get(day)
  order = put_back(db.order_on(day), try used.replaced)
  local = clock.zone.to_local(used.used_at)
  Offer {
    day,
    id: used.id,
    used_on: local.date,
    used_at: minutes.of(local.time),
    totals: board.totals_of(plan.with_order(db, viewer, clock, day, ahead, order).jobs),
  }
}

// `id` is the offer's, so a late press can't undo an order that the lead hasn't seen.
export mutation apply(_: Staff, now: Now, edit db: State, day: Date, id: Text) {
  wall_clock.read(db, now).check_is_open(day)
  used =
    db.used_orders.get(day) else fail calls.invalid("No suggested order has been used on that day.")
  if used.id != id {
    fail calls.invalid("Another order has been used since, so that one can't be undone.")
  }

  replaced = used.replaced else fail calls.invalid("That order has already been undone.")
  db.orders.put(day, put_back(db.order_on(day), replaced))
  db.used_orders.put(day, UsedOrder { ..used, replaced: none })
}

fn put_back(order: Order, replaced: [Text]) -> Order {
  Order { ..order, waiting: restored(order.waiting, order.pinned, replaced) }
}
