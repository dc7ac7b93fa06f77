// Finds a better order for a day's waiting loads. An order lists the loads by their present places,
// counted from 0.
part proofs/arranging

import ./forecast { Job, forecast, lateness, minutes_stalled }
import ./order_search
import ./order_search { reshuffles }
import ./swaps
import ./swaps { swapped }

// With up to this many loads free to move, every order is tried.
const most_tried_in_full = 7

// The day's own minutes of lateness and of stall. Less is better, and lateness comes first.
pub data Cost { lateness: Int, stalled: Int }

pub Cost is Ordered

pub fn cost(jobs: [Job]) -> Cost {
  claim result.lateness == lateness(jobs)
  claim result.stalled == range_list(0, jobs.size).sum(i => if jobs[i].origin is :own {
    forecast(jobs)[i].leaves - forecast(jobs)[i].washed
  } else {
    0
  })

  Cost { lateness: lateness(jobs), stalled: minutes_stalled(jobs, forecast(jobs)) }
}

pub spec fn is_better(jobs: [Job], others: [Job]) -> Bool {
  lateness(jobs) < lateness(others)
    or (lateness(jobs) == lateness(others) and cost(jobs).stalled < cost(others).stalled)
}

pub fn arranged<T: Copy + Owned>(items: [T], order: [Size]) -> List<T> {
  claim result.size == order.size
  claim every i in 0..order.size { identical(result[i], items[order[i]]) }

  order.map(place => items[place])
}

// Leaves the first `started` loads alone, and those at the `pinned` places.
pub fn best(jobs: [Job], started: Size, pinned: [Size]) -> List<Size>? {
  claim if result is some(order) {
    is_allowed(order, jobs.size, started, pinned) and is_better(arranged(jobs, order), jobs)
  }

  // It never leaves more lateness than the suggested swap.
  claim if swaps.best(jobs, started, pinned) is some(swap) {
    result is some(order)
      and lateness(arranged(jobs, order)) <= lateness(swapped(jobs, swap.first, swap.second))
  }

  // Loads that are alike, and free to move, keep their order among themselves.
  claim if result is some(order) {
    every first in started..order.size {
      every second in first + 1..order.size {
        pinned.has(first)
          or pinned.has(second)
          or jobs[order[first]] != jobs[order[second]]
          or order[first] <= order[second]
      }
    }
  }

  // With up to seven loads free to move, no order is better.
  claim if free_places(jobs.size, started, pinned).size <= 7 {
    every other: List<Size> {
      if is_allowed(other, jobs.size, started, pinned) {
        cost(arranged(jobs, result else present_order(jobs.size))) <= cost(arranged(jobs, other))
      }
    }
  }

  (present, free) = (present_order(jobs.size), free_places(jobs.size, started, pinned))
  found = if free.size <= most_tried_in_full {
    best_of_all(jobs, present, free).order
  } else {
    order_search.improve(jobs, started, by_truck(jobs, present, free), free)
  }

  // The search mightn't have come across the suggested swap.
  var order = better_of(jobs, found, after_the_swap(jobs, started, pinned))
  proof allowed_orders_reshuffle(jobs.size, started, pinned)
  prove reshuffles(order, present, free)
  spec unsorted = order
  put_alike_in_order(jobs, edit order, free)
  prove if arranged(jobs, order) returns a and arranged(jobs, unsorted) returns b { a == b }
  prove if arranged(jobs, present) returns same { same == jobs }
  prove reshuffles(order, present, free)
  if cost(arranged(jobs, order)) < cost(jobs) { order } else { none }
}

pub fn present_order(count: Size) -> List<Size> {
  claim result.size == count and every place in 0..count { result[place] == place }

  List.filled_by(count, place => Size(place))
}

fn free_places(count: Size, started: Size, pinned: [Size]) -> List<Size> {
  claim result.strictly_sorted((a, b) => a < b)
  claim every place: Size {
    result.has(place) == (started <= place < count and not pinned.has(place))
  }

  present_order(count).filter(place => place >= started and not pinned.has(place))
}

fn after_the_swap(jobs: [Job], started: Size, pinned: [Size]) -> List<Size> {
  claim is_allowed(result, jobs.size, started, pinned)
  claim if swaps.best(jobs, started, pinned) is some(swap)
      and arranged(jobs, result) returns moved {
    moved == swapped(jobs, swap.first, swap.second)
  }

  var order = present_order(jobs.size)
  if swaps.best(jobs, started, pinned) is some(swap) { order.swap(swap.first, swap.second) }
  order
}

// If they cost the same, it's the first.
fn better_of(jobs: [Job], order: [Size], other: [Size]) -> List<Size> {
  if cost(arranged(jobs, other)) < cost(arranged(jobs, order)) {
    other.list()
  } else {
    order.list()
  }
}

// Every load has one place, and those that are started or pinned have the ones that they had.
pub spec fn is_allowed(order: [Size], count: Size, started: Size, pinned: [Size]) -> Bool {
  order.size == count and is_permutation(order, present_order(count)) and every place in 0..count {
    if place < started or pinned.has(place) { order[place] == place }
  }
}

// Of orders that cost the same, the one that has `moved` the loads least is preferred.
data Trial { cost: Cost, moved: Int, order: List<Size> }

// Tries every way to share the `free` places among the loads that have them.
// allow(may-not-terminate): each call has one place fewer, and the first has at most seven.
fn best_of_all(jobs: [Job], order: [Size], free: [Size]) -> Trial {
  proved require can_be_reshuffled(order, free)
  claim reshuffles(result.order, order, free) and result.cost == cost(arranged(jobs, result.order))
  claim none_beats(result.cost, jobs, order, free)

  if free.is_empty() {
    var moved = 0
    for place, was in order { moved += (Int(place) - was).abs() }
    return Trial { cost: cost(arranged(jobs, order)), moved, order: order.list() }
  }

  var found = best_of_all(jobs, order, free[1..])
  for i in 1..free.size {
    invariant reshuffles(found.order, order, free)
      and found.cost == cost(arranged(jobs, found.order))
    invariant none_beats(found.cost, jobs, order, free[1..])
    invariant every k in 1..i {
      none_beats(found.cost, jobs, swapped(order, free[0], free[k]), free[1..])
    }

    tried = best_of_all(jobs, swapped(order, free[0], free[i]), free[1..])
    if (tried.cost, tried.moved) < (found.cost, found.moved) { found = tried }
  }

  proof some_load_comes_first(found.cost, jobs, order, free)
  found
}

// Puts the earliest trucks first, unless the order is better as it is.
fn by_truck(jobs: [Job], order: [Size], free: [Size]) -> List<Size> {
  claim reshuffles(result, order, free)

  var sorted = order.list()
  for i, place in free {
    for later in free[i + 1..] {
      if jobs[sorted[later]].departs < jobs[sorted[place]].departs { sorted.swap(place, later) }
    }
  }

  better_of(jobs, order, sorted)
}

// Puts loads that the forecast can't tell apart back in their present order, which changes no time.
fn put_alike_in_order(jobs: [Job], edit order: List<Size>, free: [Size]) {
  proved require free.strictly_sorted((a, b) => a < b)
  proved require free.all(place => place < order.size) and order.all(load => load < jobs.size)
  claim keeps_times(jobs, order, old order, free)
    and has_alike_in_order(jobs, order, free, free.size)

  spec before = order
  for i, place in free {
    invariant keeps_times(jobs, order, before, free) and has_alike_in_order(jobs, order, free, i)

    for k in i + 1..free.size {
      invariant keeps_times(jobs, order, before, free) and has_alike_in_order(jobs, order, free, i)
      invariant every j in i + 1..k { are_in_order_if_alike(jobs, order, place, free[j]) }

      later = free[k]
      if order[later] < order[place] and jobs[order[later]] == jobs[order[place]] {
        order.swap(place, later)
      }
    }
  }
}
