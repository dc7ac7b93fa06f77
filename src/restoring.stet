// Puts a day's waiting loads back in an order that they once had.
part proofs/restoring

// A load that's pinned, or wasn't in the `earlier` order, keeps its place. The others share the
// remaining places, in the order that they had. Neither list may have a load twice.
pub fn restored(waiting: [Text], pinned: [Text], earlier: [Text]) -> List<Text> {
  claim goes_around(result, waiting, pinned, earlier)
  claim if are_distinct(waiting) and are_distinct(earlier) {
    is_permutation(result, waiting) and goes_back(result, waiting, pinned, earlier)
  }

  claim if is_only_rearranged(waiting, pinned, earlier) { result == earlier }

  returning = earlier.filter(id => waiting.has(id) and not pinned.has(id))
  ids = share_places(waiting, returning)
  proof keeps_the_loads(ids, waiting, pinned, earlier, returning)
  proof gives_back_exactly(ids, waiting, pinned, earlier, returning)
  ids
}

// Hands the places that the `returning` loads have to those loads, one after another.
fn share_places(waiting: [Text], returning: [Text]) -> List<Text> {
  claim shares_places(result, waiting, returning)

  var ids = List<Text>(), next = 0
  for i, id in waiting {
    invariant 0 <= next <= returning.size and next == among(waiting[..i], returning).size
    invariant shares_places(ids, waiting[..i], returning)

    if returning.has(id) {
      ids.push(returning[next])
      next += 1
    } else {
      ids.push(id)
    }
  }

  ids
}

pub spec fn are_distinct(ids: [Text]) -> Bool {
  every i, id in ids {
    every k in 0..i { ids[k] != id }
  }
}

// Each load that's pinned or new has the place that it had.
pub spec fn goes_around(ids: [Text], waiting: [Text], pinned: [Text], earlier: [Text]) -> Bool {
  ids.size == waiting.size and every i, id in waiting {
    if pinned.has(id) or not earlier.has(id) { ids[i] == id }
  }
}

// The rest are in the order that they had among themselves.
pub spec fn goes_back(ids: [Text], waiting: [Text], pinned: [Text], earlier: [Text]) -> Bool {
  ids.filter(id => earlier.has(id) and not pinned.has(id))
    == earlier.filter(id => waiting.has(id) and not pinned.has(id))
}

// They're the same loads, and the pinned ones haven't moved.
pub spec fn is_only_rearranged(waiting: [Text], pinned: [Text], earlier: [Text]) -> Bool {
  is_permutation(waiting, earlier) and every i, id in earlier {
    pinned.has(id) == pinned.has(waiting[i]) and (not pinned.has(id) or waiting[i] == id)
  }
}
