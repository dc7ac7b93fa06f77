// Finds the one swap of two waiting loads that most reduces lateness.
import ./forecast { Job, lateness }

// Two places in the order, counted from 0.
pub data Swap { first: Size, second: Size }

pub fn swapped<T: Copy + Owned>(items: [T], first: Size, second: Size) -> List<T> {
  require first < items.size and second < items.size

  var changed = items.list()
  changed.swap(first, second)
  changed
}

// Leaves the first `started` loads alone. Of swaps that do equally well, it takes the two loads
// that are closest together, since that disturbs the queue least.
pub fn best(jobs: [Job], started: Size) -> Swap? {
  var least = lateness(jobs), found: Swap? = none
  for gap in 1..jobs.size {
    if least == 0 { break }
    for first in started..jobs.size - gap {
      after = lateness(swapped(jobs, first, first + gap))
      if after < least {
        (least, found) = (after, Swap { first, second: first + gap })
      }
    }
  }

  found
}
