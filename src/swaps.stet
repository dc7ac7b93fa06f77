// Finds the one swap of two waiting loads that most reduces lateness.
import ./forecast { Job, lateness }

// Two places in the order, counted from 0.
pub data Swap { first: Size, second: Size }

pub fn swapped<T: Copy + Owned>(items: [T], first: Size, second: Size) -> List<T> {
  require first < items.size and second < items.size
  claim result.size == items.size
  claim identical(result[first], items[second]) and identical(result[second], items[first])
  claim every i in 0..items.size { i == first or i == second or identical(result[i], items[i]) }

  var changed = items.list()
  changed.swap(first, second)
  changed
}

// Leaves the first `started` loads alone, and those at the `pinned` places. Of swaps that do
// equally well, it takes the two loads that are closest together, since that disturbs the queue
// least.
pub fn best(jobs: [Job], started: Size, pinned: [Size] = []) -> Swap? {
  // A swap that's suggested is of two waiting loads that aren't pinned, and reduces lateness.
  claim if result is some(swap) {
    started <= swap.first < swap.second < jobs.size
      and not pinned.has(swap.first)
      and not pinned.has(swap.second)
      and lateness_with(jobs, swap) < lateness(jobs)
  }

  // No other such swap does better, and if none is suggested, none would help.
  claim every first in started..jobs.size {
    every second in first + 1..jobs.size {
      pinned.has(first)
        or pinned.has(second)
        or lateness(swapped(jobs, first, second)) >= lateness_with(jobs, result)
    }
  }

  var least = lateness(jobs), found: Swap? = none
  for gap in 1..jobs.size {
    invariant may_end_with(jobs, started, pinned, found, least)
    invariant every a in started..jobs.size {
      every b in a + 1..min(jobs.size, a + gap) { is_no_gain(jobs, pinned, a, b, least) }
    }

    if least == 0 { break }
    for first in started..jobs.size - gap {
      invariant may_end_with(jobs, started, pinned, found, least)
      invariant every a in started..jobs.size {
        every b in a + 1..min(jobs.size, a + gap) { is_no_gain(jobs, pinned, a, b, least) }
      }

      invariant every a in started..first { is_no_gain(jobs, pinned, a, a + gap, least) }

      if pinned.has(first) or pinned.has(first + gap) { continue }
      after = lateness(swapped(jobs, first, first + gap))
      if after < least {
        (least, found) = (after, Swap { first, second: first + gap })
      }
    }
  }

  found
}

spec fn lateness_with(jobs: [Job], choice: Swap?) -> Int {
  match choice {
    some(swap) => lateness(swapped(jobs, swap.first, swap.second))
    none => lateness(jobs)
  }
}

spec fn is_no_gain(jobs: [Job], pinned: [Size], first: Size, second: Size, least: Int) -> Bool {
  pinned.has(first) or pinned.has(second) or lateness(swapped(jobs, first, second)) >= least
}

// Whether the search may end with this choice, and `least` is the lateness that it leaves.
spec fn may_end_with(
  jobs: [Job],
  started: Size,
  pinned: [Size],
  choice: Swap?,
  least: Int,
) -> Bool {
  match choice {
    some(swap) => started <= swap.first < swap.second < jobs.size
      and not pinned.has(swap.first)
      and not pinned.has(swap.second)
      and least == lateness_with(jobs, choice)
      and least < lateness(jobs)
    none => least == lateness(jobs)
  }
}
