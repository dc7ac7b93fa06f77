// The swap that's suggested to a shift lead, and what it would do.
part proofs/suggested_swap

import calls { Seen }
import time { Date }
import server/backend { Now, Staff }
import ./access
import ./access { Viewer }
import ./arranging
import ./forecast { lateness }
import ./leftovers
import ./lineup { Lineup, Queue }
import ./loads { BookedLoad }
import ./order
import ./plan
import ./plan { Plan }
import ./rows { Row, describe_the_day, own_rows }
import ./state { LoadTable, Order, State }
import ./swaps
import ./swaps { swapped }
import ./totals { totals_of }
import ./wall_clock
import ./wall_clock { WallClock }
import ./what_if { Effect }

pub data Pair { first: BookedLoad, second: BookedLoad }

// `rows` are the day as it would be, each with the number that it has now.
pub data SuggestedSwap { pair: Pair, rows: List<Row>, effect: Effect }

pub fn for_plan(db: State, viewer: Viewer, planned: Plan) -> SuggestedSwap? {
  proved require plan.is_in_saved_order(planned)
  spec best = swaps.best(planned.lineup.jobs, planned.started(), planned.pinned_places())
  claim (result is none) == (best is none)
  claim if result is some(suggested) and best is some(swap) {
    previews(suggested, planned, swap.first, swap.second)
  }

  swaps.Swap { first, second } =
    try swaps.best(planned.lineup.jobs, planned.started(), planned.pinned_places())
  after = with_swap(planned, first, second)
  SuggestedSwap {
    pair: Pair { first: planned.loads[first], second: planned.loads[second] },
    rows: own_rows(db, viewer, after),
    effect: what_if.effect_of(planned, after),
  }
}

fn with_swap(planned: Plan, first: Size, second: Size) -> Plan {
  proved require planned.started() <= first < second < planned.loads.size
  claim result.leftovers == planned.leftovers
    and result.loads == planned.loads.swapped(first, second)
  claim result.numbers == planned.numbers.swapped(first, second)
  claim is_swapped(result.lineup, planned.lineup, first, second)

  planned.rearranged(swapped(arranging.present_order(planned.loads.size), first, second))
}

// It names the loads at these two places, and shows the day with them swapped.
spec fn previews(suggested: SuggestedSwap, planned: Plan, first: Size, second: Size) -> Bool {
  require planned.started() <= first < second < planned.loads.size

  (after, ahead) = (with_swap(planned, first, second), planned.leftovers.size)
  suggested.pair == Pair { first: planned.loads[first], second: planned.loads[second] }
    and suggested.effect.after == totals_of(after.lineup)
    and describe_the_day(suggested.rows, after)
    and every row in suggested.rows { planned.loads.get(ahead + row.number - 1) == row.card.load }
}

// The order may have changed since the swap was suggested, so this works out its effect again.
export mutation follow(staff: Staff, now: Now, edit db: State, seen: Seen<Pair>) {
  claim if succeeds { trades_places(old db, db, seen.value) }

  // On an open day, it's accepted just when both loads are waiting as they were seen, neither is
  // pinned, and it helps.
  spec laundry_clock = wall_clock.read(old db, now)
  spec seen_day = seen.value.first.details.day
  claim if plan.for_day(old db, access.lead(staff), laundry_clock, seen_day) returns planned {
    if lists_no_load_twice((old db).order_on(seen_day)) {
      succeeds == (laundry_clock.is_open(seen_day) and still_helps(planned, seen.value))
    }
  }

  (clock, day) = (wall_clock.read(db, now), seen.value.first.details.day)
  clock.check_is_open(day)
  var changed = db.order_on(day)
  (i, j) = places_if_it_helps(plan.for_day(db, access.lead(staff), clock, day), changed, seen)
  changed.waiting.swap(i, j)
  db.orders.put(day, changed)
}

// Returns the two loads' places among those that are waiting.
fn places_if_it_helps(planned: Plan, saved: Order, seen: Seen<Pair>) -> (Size, Size) {
  proved require plan.lays_out(planned, saved, is_over: false)
  claim if lists_no_load_twice(saved) { succeeds == still_helps(planned, seen.value) }
  claim if succeeds {
    saved.waiting.get(result.0) == seen.value.first.id
      and saved.waiting.get(result.1) == seen.value.second.id
      and not saved.pinned.has(seen.value.first.id)
      and not saved.pinned.has(seen.value.second.id)
  }

  prove every place in planned.started()..planned.loads.size {
    planned.loads[place].id == saved.waiting[place - planned.started()]
  }

  (i, j) = (
    order.place_in_queue(saved, seen.value.first.id),
    order.place_in_queue(saved, seen.value.second.id),
  )
  (first, second) = (planned.started() + i, planned.started() + j)
  seen.check_unchanged(Pair { first: planned.loads[first], second: planned.loads[second] })
  if planned.is_pinned(first) or planned.is_pinned(second) {
    fail calls.invalid("One of those loads has been pinned, so it keeps its place.")
  }

  if lateness(swapped(planned.lineup.jobs, first, second)) >= lateness(planned.lineup.jobs) {
    fail calls.invalid("Things have changed, and that swap no longer reduces lateness.")
  }

  (i, j)
}

// The two loads, which were both waiting and unpinned, have each other's places, and nothing else
// has changed.
spec fn trades_places(before: State, after: State, pair: Pair) -> Bool {
  day = pair.first.details.day
  (was, is_now) = (before.order_on(day), after.order_on(day))
  identical(after, State { ..before, orders: after.orders })
    and after.orders.differs_only_at(before.orders, day)
    and is_now.started == was.started
    and is_now.pinned == was.pinned
    and not was.pinned.has(pair.first.id)
    and not was.pinned.has(pair.second.id)
    and any i in 0..was.waiting.size {
      any j in 0..was.waiting.size {
        was.waiting[i] == pair.first.id
          and was.waiting[j] == pair.second.id
          and is_now.waiting == was.waiting.swapped(i, j)
      }
    }
}

spec fn still_helps(planned: Plan, pair: Pair) -> Bool {
  any first in planned.started()..planned.loads.size {
    any second in planned.started()..planned.loads.size {
      pair == Pair { first: planned.loads[first], second: planned.loads[second] }
        and not planned.pinned.has(pair.first.id)
        and not planned.pinned.has(pair.second.id)
        and lateness(swapped(planned.lineup.jobs, first, second)) < lateness(planned.lineup.jobs)
    }
  }
}

spec fn lists_no_load_twice(saved: Order) -> Bool {
  every i, id in saved.waiting {
    (every start in saved.started { start.load_id != id })
      and every k in 0..i { saved.waiting[k] != id }
  }
}
