// Lets a shift lead undo the latest suggested order that was used on a day.
part proofs/undo

import calls
import time { Date }
import server/backend { Now, Staff, Tx }
import ../share/minutes
import ./arranging
import ./plan
import ./plan { Plan }
import ./restoring
import ./restoring { are_distinct, restored }
import ./state { Order, State, UsedOrder }
import ./suggested_order
import ./suggested_order { Proposal }
import ./wall_clock
import ./wall_clock { WallClock }
import ./what_if { Effect }

// The order was used on `used_on`, when the laundry's clock read `used_at`. `effect` is what
// undoing it would do now.
pub data Offer { day: Date, id: Text, used_on: Date, used_at: Int, effect: Effect }

// `planned` is the day as it is.
pub fn offer(db: State, clock: WallClock, day: Date, planned: Plan) -> Offer? {
  proved require plan.is_in_saved_order(planned)
  claim every id: Text { (result?.id == id) == can_be_undone(db, clock, day, id) }

  if not clock.is_open(day) { return none }
  used = try db.used_orders.get(day)
  saved = db.order_on(day)
  places = put_back(saved, try used.replaced).waiting.map(id => {
    Size(planned.started() + (saved.waiting.find(id) else panic("an undo adds no load")))
  })

  undone = planned.rearranged(arranging.present_order(planned.started()) + places)
  local = clock.zone.to_local(used.used_at)
  Offer {
    day,
    id: used.id,
    used_on: local.date,
    used_at: minutes.of(local.time),
    effect: what_if.effect_of(planned, undone),
  }
}

// `id` is the offer's, so a late press can't undo an order that the lead hasn't seen.
export mutation apply(_: Staff, now: Now, edit db: State, day: Date, id: Text) {
  claim succeeds == can_be_undone(old db, wall_clock.read(old db, now), day, id)
  claim if fails { identical(db, old db) } else { changes_just_the_waiting_list(old db, db, day) }

  // It's done once, and leaves nothing to redo.
  claim if succeeds { db.used_orders.row(day)?.replaced is none }

  spec was = (old db).order_on(day)
  claim if succeeds and (old db).used_orders.row(day)?.replaced is some(earlier) {
    puts_back(db.order_on(day).waiting, was, earlier)
  }

  wall_clock.read(db, now).check_is_open(day)
  used =
    db.used_orders.get(day) else fail calls.invalid("No suggested order has been used on that day.")
  if used.id != id {
    fail calls.invalid("Another order has been used since, so that one can't be undone.")
  }

  replaced = used.replaced else fail calls.invalid("That order has already been undone.")
  db.orders.put(day, put_back(db.order_on(day), replaced))
  db.used_orders.put(day, UsedOrder { ..used, replaced: none })
}

// It's the latest order that was used on an open day, and hasn't been undone.
spec fn can_be_undone(db: State, clock: WallClock, day: Date, id: Text) -> Bool {
  clock.is_open(day)
    and db.used_orders.row(day) is some(used)
    and used.id == id
    and used.replaced is not none
}

// Nothing has changed but the day's waiting list, and the record of its latest order.
spec fn changes_just_the_waiting_list(before: State, after: State, day: Date) -> Bool {
  identical(after, State { ..before, orders: after.orders, used_orders: after.used_orders })
    and after.orders.differs_only_at(before.orders, day)
    and after.used_orders.differs_only_at(before.used_orders, day)
    and after.order_on(day)
      == Order { ..before.order_on(day), waiting: after.order_on(day).waiting }
}

// `State.invariants` checks on every change that no load has two places.
spec fn puts_back(ids: [Text], was: Order, earlier: [Text]) -> Bool {
  restoring.goes_around(ids, was.waiting, was.pinned, earlier)
    and if are_distinct(was.waiting) and are_distinct(earlier) {
      is_permutation(ids, was.waiting)
        and restoring.goes_back(ids, was.waiting, was.pinned, earlier)
    }
}

fn put_back(order: Order, replaced: [Text]) -> Order {
  Order { ..order, waiting: restored(order.waiting, order.pinned, replaced) }
}
