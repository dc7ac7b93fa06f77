// Puts a day's waiting loads back in an order that they once had.

// A load that's pinned, or wasn't in the `earlier` order, keeps its place. The others share the
// remaining places, in the order that they had. Neither list may have a load twice.
pub fn restored(waiting: [Text], pinned: [Text], earlier: [Text]) -> List<Text> {
  returning = earlier.filter(id => waiting.has(id) and not pinned.has(id))
  var ids = List<Text>(), next = 0
  for id in waiting {
    if returning.has(id) {
      ids.push(returning[next])
      next += 1
    } else {
      ids.push(id)
    }
  }

  ids
}
