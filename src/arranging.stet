// Finds a better order for a day's waiting loads. An order lists the loads by their present places,
// counted from 0.
import ./forecast { Job, forecast, lateness }
import ./order_search
import ./swaps
import ./swaps { swapped }

// With up to this many loads free to move, every order is tried.
const most_tried_in_full = 7

// The day's own minutes of lateness and of stall. Less is better, and lateness comes first.
pub data Cost { lateness: Int, stalled: Int }

pub Cost is Ordered

pub fn cost(jobs: [Job]) -> Cost {
  var stalled = 0
  for i, timing in forecast(jobs) {
    if jobs[i].origin is :own { stalled += timing.stall() }
  }

  Cost { lateness: lateness(jobs), stalled }
}

pub fn arranged<T: Copy + Owned>(items: [T], order: [Size]) -> List<T> {
  order.map(place => items[place])
}

// Leaves the first `started` loads alone, and those at the `pinned` places.
pub fn best(jobs: [Job], started: Size, pinned: [Size]) -> List<Size>? {
  present = List.filled_by(jobs.size, place => Size(place))
  free = present.filter(place => place >= started and not pinned.has(place))
  var order = if free.size <= most_tried_in_full {
    best_of_all(jobs, present, free).order
  } else {
    order_search.improve(jobs, started, by_truck(jobs, present, free), free)
  }

  // The search mightn't have come across the suggested swap.
  if swaps.best(jobs, started, pinned) is some(swap) {
    with_swap = swapped(present, swap.first, swap.second)
    if cost(arranged(jobs, with_swap)) < cost(arranged(jobs, order)) { order = with_swap }
  }

  keep_turns(jobs, edit order, free)
  if cost(arranged(jobs, order)) < cost(jobs) { order } else { none }
}

// Of orders that cost the same, the one that has `moved` the loads least is preferred.
data Trial { cost: Cost, moved: Int, order: List<Size> }

// Tries every way to share the `free` places among the loads that have them.
// allow(may-not-terminate): each call has one place fewer, and the first has at most seven.
fn best_of_all(jobs: [Job], order: [Size], free: [Size]) -> Trial {
  if free.is_empty() {
    var moved = 0
    for place, was in order { moved += (Int(place) - was).abs() }
    return Trial { cost: cost(arranged(jobs, order)), moved, order: order.list() }
  }

  var found = best_of_all(jobs, order, free[1..])
  for other in free[1..] {
    tried = best_of_all(jobs, swapped(order, free[0], other), free[1..])
    if (tried.cost, tried.moved) < (found.cost, found.moved) { found = tried }
  }

  found
}

// Puts the earliest trucks first, unless the order is better as it is.
fn by_truck(jobs: [Job], order: [Size], free: [Size]) -> List<Size> {
  var sorted = order.list()
  for i, place in free {
    for later in free[i + 1..] {
      if jobs[sorted[later]].departs < jobs[sorted[place]].departs { sorted.swap(place, later) }
    }
  }

  if cost(arranged(jobs, sorted)) < cost(arranged(jobs, order)) { sorted } else { order.list() }
}

// Puts loads that the forecast can't tell apart back in their present order, which changes no time.
fn keep_turns(jobs: [Job], edit order: List<Size>, free: [Size]) {
  for i, place in free {
    for later in free[i + 1..] {
      if order[later] < order[place] and jobs[order[later]] == jobs[order[place]] {
        order.swap(place, later)
      }
    }
  }
}
