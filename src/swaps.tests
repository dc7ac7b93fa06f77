import ./forecast { DryerCount, DryingTime }
import ./sums { queue }

expect best([], 0) is none and best(queue(1, [(30, 0)]), 0) is none

test "an urgent load is swapped with the slow one in front, unless that has been started" {
  jobs = queue(1, [(30, 100), (5, 15), (5, 100)])
  expect best(jobs, 0) == Swap { first: 0, second: 1 }
  expect best(jobs, 1) is none
}

test "of swaps that do equally well, the closest is taken" {
  expect best(queue(3, [(5, 99), (5, 99), (5, 20)]), 0) == Swap { first: 1, second: 2 }
}

test "a pinned load isn't swapped, though others may pass it" {
  jobs = queue(3, [(5, 99), (5, 99), (5, 20)])
  expect best(jobs, 0, pinned: [1]) == Swap { first: 0, second: 2 }
  expect best(jobs, 0, pinned: [2]) is none
}

test "no swap does better than the one that's suggested" (
  dryers: DryerCount,
  started: u8,
  loads: List<(DryingTime, u8)>,
  pins: List<u8>?,
) {
  jobs = queue(
    dryers,
    loads[..min(loads.size, 12)].map(((drying, departs)) => (Int(drying), Int(departs))),
  )
  fixed = min(Int(started) % 4, jobs.size)
  pinned = (pins else []).map(place => Size(place % 12))
  var outcomes: List<Int> = [lateness(jobs)]
  for i in fixed..jobs.size {
    for j in fixed..jobs.size {
      if not pinned.has(i) and not pinned.has(j) { outcomes.push(lateness(swapped(jobs, i, j))) }
    }
  }

  if best(jobs, fixed, pinned) is some(swap) {
    after = lateness(swapped(jobs, swap.first, swap.second))
    expect swap.first >= fixed and outcomes.min() == after and after < outcomes[0]
    expect not pinned.has(swap.first) and not pinned.has(swap.second)
  } else {
    expect outcomes.min() == outcomes[0]
  }
}
