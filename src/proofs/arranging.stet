// Shows that trying each load at each free place misses no order, and that putting loads that are
// alike back in order changes no time.
part of arranging

spec fn can_be_reshuffled(order: [Size], free: [Size]) -> Bool {
  order.all_distinct(load => load)
    and free.strictly_sorted((a, b) => a < b)
    and free.all(place => place < order.size)
}

// No way to share out the free places costs less than `least`.
spec fn none_beats(least: Cost, jobs: [Job], order: [Size], free: [Size]) -> Bool {
  every other: List<Size> {
    if reshuffles(other, order, free) { least <= cost(arranged(jobs, other)) }
  }
}

proof fn allowed_orders_reshuffle(count: Size, started: Size, pinned: [Size]) {
  claim every order: List<Size> {
    is_allowed(order, count, started, pinned)
      == reshuffles(order, present_order(count), free_places(count, started, pinned))
  }
}

proof fn some_load_comes_first(least: Cost, jobs: [Job], order: [Size], free: [Size]) {
  require can_be_reshuffled(order, free) and free.size > 0
  require none_beats(least, jobs, order, free[1..])
  require every k in 1..free.size {
    none_beats(least, jobs, swapped(order, free[0], free[k]), free[1..])
  }

  claim none_beats(least, jobs, order, free)

  prove every other: List<Size> {
    if reshuffles(other, order, free) { least <= cost(arranged(jobs, other)) }
  } by {
    begins_with_a_swap(other, order, free)
  }
}

proof fn begins_with_a_swap(other: [Size], order: [Size], free: [Size]) {
  require can_be_reshuffled(order, free) and free.size > 0 and reshuffles(other, order, free)

  claim reshuffles(other, order, free[1..]) or any k in 1..free.size {
    reshuffles(other, swapped(order, free[0], free[k]), free[1..])
  }

  permutation_distinct(other, order, load => load)
  permutation_has_same_items(other, order)
  place = order.find(other[free[0]]) else never
  prove free.has(place)
  k = free.find(place) else never
  if k == 0 {
    prove reshuffles(other, order, free[1..])
  } else {
    prove is_permutation(swapped(order, free[0], free[k]), order)
    prove reshuffles(other, swapped(order, free[0], free[k]), free[1..])
  }
}

spec fn keeps_times(jobs: [Job], order: [Size], before: [Size], free: [Size]) -> Bool {
  reshuffles(order, before, free) and every place in 0..order.size {
    order[place] < jobs.size and jobs.get(order[place]) == jobs.get(before[place])
  }
}

// None of the first `count` free places has a load that's ahead of an earlier one like it.
spec fn has_alike_in_order(jobs: [Job], order: [Size], free: [Size], count: Int) -> Bool {
  every i in 0..count {
    every k in i + 1..free.size { are_in_order_if_alike(jobs, order, free[i], free[k]) }
  }
}

spec fn are_in_order_if_alike(jobs: [Job], order: [Size], first: Size, second: Size) -> Bool {
  jobs[order[first]] != jobs[order[second]] or order[first] <= order[second]
}
