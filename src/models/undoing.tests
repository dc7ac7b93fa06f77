// A slow model of restoring.stet, which swaps any two loads that are free to move and the wrong way
// round.
pub fn put_back_by_swaps<T: Equal + Copy + Owned>(
  waiting: [T],
  pinned: [T],
  earlier: [T],
) -> List<T> {
  var loads = waiting.list()
  for first in 0..loads.size {
    for second in first + 1..loads.size {
      if pinned.has(loads[first]) or pinned.has(loads[second]) { continue }
      one = earlier.find_where(load => load == loads[first]) else continue
      other = earlier.find_where(load => load == loads[second]) else continue
      if other < one { loads.swap(first, second) }
    }
  }

  loads
}
