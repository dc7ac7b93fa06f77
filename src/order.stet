// What a shift lead does to a day's order.
import calls { Seen }
import time { Date }
import server/backend { Now, Staff }
import ../share/reorder
import ./access
import ./leftovers
import ./loads
import ./loads { BookedLoad }
import ./state { Order, Start, State }
import ./wall_clock
import ./washer

// Puts a load just ahead of another, or at the end. It goes by ids, so it means the same thing if
// other loads have come or gone since the page was drawn.
export mutation move(_: Staff, now: Now, edit db: State, day: Date, id: Text, before: Text?) {
  claim if succeeds {
    db.order_on(day).waiting == reorder.moved((old db).order_on(day).waiting, id, before)
  }

  wall_clock.read(db, now).check_is_open(day)
  var order = db.order_on(day)
  _ = place_in_queue(order, id)
  if before is some(other) and not order.waiting.has(other) {
    fail calls.invalid("The load that it was to go ahead of has been started or removed.")
  }

  order.waiting = reorder.moved(order.waiting, id, before)
  db.orders.put(day, order)
}

export mutation set_pinned(
  _: Staff,
  now: Now,
  edit db: State,
  day: Date,
  id: Text,
  is_pinned: Bool,
) {
  // Just this load's pin changes, and no load moves.
  spec was = (old db).order_on(day)
  claim if succeeds {
    is_now = db.order_on(day)
    is_now == Order { ..was, pinned: is_now.pinned }
      and is_now.pinned.has(id) == is_pinned
      and every other: Text {
        other == id or is_now.pinned.has(other) == was.pinned.has(other)
      }
  }

  wall_clock.read(db, now).check_is_open(day)
  var order = db.order_on(day)
  _ = place_in_queue(order, id)
  order.pinned.retain(other => other != id)
  if is_pinned { order.pinned.push(id) }
  db.orders.put(day, order)
}

// Marks the next load as having gone into the washer now.
export mutation start(staff: Staff, now: Now, edit db: State, seen: Seen<BookedLoad>) {
  // The load that was confirmed is the one that's marked, at this minute, and it was next.
  spec present = wall_clock.read(old db, now)
  spec was = (old db).order_on(present.today)
  claim if succeeds {
    is_now = db.order_on(present.today)
    was.waiting == [seen.value.id] + is_now.waiting
      and is_now.started.size == was.started.size + 1
      and is_now.started[was.started.size].load_id == seen.value.id
      and is_now.started[was.started.size].reading() == present.reading
  }

  (clock, day, id) = (wall_clock.read(db, now), seen.value.details.day, seen.value.id)
  if day != clock.today { fail calls.invalid("Only today's loads can be started.") }

  var order = db.order_on(day)
  if place_in_queue(order, id) > 0 {
    fail calls.invalid("That load isn't next. Move it to the front of the queue first.")
  }

  seen.check_unchanged(loads.booked(db.loads, access.lead(staff), day, id))
  load_id = order.waiting.remove(0)
  order.pinned.retain(other => other != id)
  order.started.push(Start {
    load_id,
    minute: clock.reading.minute,
    is_repeat: clock.reading.is_repeat,
    washer: washer.setup_on(db.setups, day).washer,
  })

  db.orders.put(day, order)
  leftovers.save(edit db, access.lead(staff), clock)
}

// Returns how many waiting loads are ahead of this one, and refuses a load that isn't waiting.
pub fn place_in_queue(order: Order, id: Str) -> Size {
  claim succeeds
    == ((every start in order.started { start.load_id != id })
      and any other in order.waiting { other == id })
  claim if succeeds { result < order.waiting.size and order.waiting[result] == id }

  if order.has_started(id) {
    fail calls.invalid("That load has already been started, so it keeps its place.")
  }

  order.waiting.find_where(other => other == id)
    else fail calls.not_found("That load has been removed, or moved to another day.")
}
