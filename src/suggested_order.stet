// The whole order that's suggested to a shift lead who asks, and what it would do.
import calls
import time { Date }
import server/backend { Now, Staff, Tx }
import ../share/dial { Dial }
import ./access
import ./arranging
import ./loads { BookedLoad }
import ./plan
import ./plan { Plan }
import ./rows { Row, own_rows }
import ./state { Order, State, UsedOrder }
import ./wall_clock
import ./what_if { Effect }

pub data Queued { load: BookedLoad, is_pinned: Bool }

// `ids` is a new order for the day's waiting loads, and `queue` is how they stood.
pub data Proposal { day: Date, queue: List<Queued>, ids: List<Text> }

// How many of the day's `loads` for one truck are ready when it leaves.
pub data Truck { hospital: Text, departs: Int, loads: Int = 0, before: Int = 0, after: Int = 0 }

// `rows` are the day as it would be, each with the number that it has now. All of this is as things
// stood when the clock read `asked_at`.
pub data SuggestedOrder {
  proposal: Proposal,
  asked_at: Int,
  dial: Dial,
  rows: List<Row>,
  effect: Effect,
  trucks: List<Truck>,
}

// It's none if no better order was found.
export query ask(staff: Staff, now: Now, db: State, day: Date) -> SuggestedOrder? {
  (viewer, clock) = (access.lead(staff), wall_clock.read(db, now))
  clock.check_is_open(day)
  planned = plan.for_day(db, viewer, clock, day)
  order = try arranging.best(planned.lineup.jobs, planned.started(), planned.pinned_places())
  after = planned.rearranged(order)
  rows = own_rows(db, viewer, after)
  ids = after.loads[after.started()..].map(load => load.id)
  SuggestedOrder {
    proposal: Proposal { day, queue: queue_of(planned), ids },
    asked_at: clock.reading.minute,
    dial: clock.dial(day),
    effect: what_if.effect_of(planned, after),
    trucks: changed_trucks(own_rows(db, viewer, planned), rows),
    rows,
  }
}

// The clock or the setup may have changed since it was suggested, so this weighs it again.
export mutation follow(staff: Staff, now: Now, edit db: State, edit tx: Tx, proposal: Proposal) {
  claim if succeeds { saves_just_the_proposal(old db, db, proposal) }

  // What it replaced is kept, so that it can be undone.
  claim if succeeds {
    db.used_orders.row(proposal.day) is some(used)
      and used.used_at == now
      and used.replaced == (old db).order_on(proposal.day).waiting
  }

  // The day was open and its waiting loads as they had been seen, and the new order is better.
  spec laundry_clock = wall_clock.read(old db, now)
  claim if succeeds
      and plan.for_day(old db, access.lead(staff), laundry_clock, proposal.day) returns was
      and plan.for_day(db, access.lead(staff), laundry_clock, proposal.day) returns is_now {
    laundry_clock.is_open(proposal.day)
      and queue_of(was) == proposal.queue
      and arranging.is_better(is_now.lineup.jobs, was.lineup.jobs)
  }

  (viewer, clock, day) = (access.lead(staff), wall_clock.read(db, now), proposal.day)
  clock.check_is_open(day)
  (before, saved) = (plan.for_day(db, viewer, clock, day), db.order_on(day))
  if what_changed(proposal.queue, queue_of(before)) is some(change) {
    fail calls.invalid("Since that order was suggested, {change}.")
  }

  if not only_moves_unpinned_loads(saved, proposal.ids) {
    fail calls.invalid("An order has to list each waiting load once, and leave pinned ones alone.")
  }

  db.orders.put(day, Order { ..saved, waiting: proposal.ids })
  after = plan.for_day(db, viewer, clock, day)
  if arranging.cost(after.lineup.jobs) >= arranging.cost(before.lineup.jobs) {
    fail calls.invalid(
      "The time or the washer's setup has changed, and that order is no longer better."
    )
  }

  db.used_orders.put(day, UsedOrder { id: tx.new_id(), used_at: now, replaced: saved.waiting })
}

// The day has just the order that was proposed, with the same loads, and the started and pinned
// ones where they were. Nothing else has changed, but the record of that day's latest order.
spec fn saves_just_the_proposal(before: State, after: State, proposal: Proposal) -> Bool {
  (was, is_now) = (before.order_on(proposal.day), after.order_on(proposal.day))
  identical(after, State { ..before, orders: after.orders, used_orders: after.used_orders })
    and after.used_orders.differs_only_at(before.used_orders, proposal.day)
    and after.orders.differs_only_at(before.orders, proposal.day)
    and is_now == Order { ..was, waiting: proposal.ids }
    and keeps_loads_and_pins(was, is_now.waiting)
}

spec fn keeps_loads_and_pins(was: Order, ids: [Text]) -> Bool {
  is_permutation(ids, was.waiting)
    and every i, id in was.waiting { not was.pinned.has(id) or ids.get(i) == id }
}

fn what_changed(seen: [Queued], current: [Queued]) -> Str? {
  if seen == current { return none }
  (seen_ids, ids) = (seen.map(it => it.load.id), current.map(it => it.load.id))
  if seen_ids.sorted() != ids.sorted() {
    return "a load has been added, started or taken out of the day"
  }

  if seen_ids != ids { return "a load has been moved" }
  if seen.map(it => it.load) != current.map(it => it.load) { return "a load has been edited" }
  "a load has been pinned or unpinned"
}

fn only_moves_unpinned_loads(saved: Order, ids: [Text]) -> Bool {
  claim if result { keeps_loads_and_pins(saved, ids) }

  if ids.sorted() != saved.waiting.sorted() { return false }
  for i, id in saved.waiting {
    if saved.pinned.has(id) and ids[i] != id { return false }
  }

  true
}

fn queue_of(planned: Plan) -> List<Queued> {
  planned.loads[planned.started()..].map(load => Queued {
    load,
    is_pinned: planned.pinned.has(load.id),
  })
}

// Those that lose come first, and then the earliest.
fn changed_trucks(present: [Row], suggested: [Row]) -> List<Truck> {
  var trucks = Map<(Text, Int), Truck>()
  for row in suggested {
    (hospital, departs) = (row.card.hospital, row.card.departs)
    edit truck = trucks.get_or_insert((row.card.load.details.hospital_id, departs), Truck {
      hospital,
      departs,
    })

    truck.loads += 1
    if present[row.number - 1].minutes_late == 0 { truck.before += 1 }
    if row.minutes_late == 0 { truck.after += 1 }
  }

  changed = trucks.values().filter(truck => truck.after != truck.before)
  changed.sorted_by(truck => (truck.after > truck.before, truck.departs, truck.hospital[..]))
}
