// Proves that putting loads back loses none, and is exact if they had only been rearranged.
part of restoring

spec fn among(ids: [Text], returning: [Text]) -> [Text] { ids.filter(id => returning.has(id)) }

spec fn besides(ids: [Text], returning: [Text]) -> [Text] {
  ids.filter(id => not returning.has(id))
}

// The two orders only differ in which of the returning loads has which of their places.
spec fn are_alike(one: [Text], other: [Text], returning: [Text]) -> Bool {
  one.size == other.size and every i, id in other {
    if returning.has(id) { returning.has(one[i]) } else { one[i] == id }
  }
}

spec fn shares_places(ids: [Text], waiting: [Text], returning: [Text]) -> Bool {
  taken = among(waiting, returning).size
  are_alike(ids, waiting, returning)
    and besides(ids, returning) == besides(waiting, returning)
    and taken <= returning.size
    and among(ids, returning) == returning[..taken]
}

proof fn keeps_the_loads(
  ids: [Text],
  waiting: [Text],
  pinned: [Text],
  earlier: [Text],
  returning: [Text],
) {
  require returning == earlier.filter(id => waiting.has(id) and not pinned.has(id))
  require shares_places(ids, waiting, returning)
  claim if are_distinct(waiting) and are_distinct(earlier) {
    is_permutation(ids, waiting) and goes_back(ids, waiting, pinned, earlier)
  }

  if are_distinct(waiting) and are_distinct(earlier) {
    // There's one place for each returning load, so all of them get one.
    prove every id: Text {
      among(waiting, returning).count_of(id) == returning.count_of(id)
    } by {
      counts_once(waiting, id)
    }

    prove is_permutation(among(waiting, returning), returning)
    prove among(ids, returning) == returning

    // Each order is made of those loads and the ones that stay.
    permutation_partition(ids, id => returning.has(id), id => not returning.has(id))
    permutation_partition(waiting, id => returning.has(id), id => not returning.has(id))
    filter_same(ids, id => earlier.has(id) and not pinned.has(id), id => returning.has(id))
  }
}

proof fn counts_once(ids: [Text], id: Text) {
  require are_distinct(ids)
  claim ids.count_of(id) == if ids.has(id) { 1 } else { 0 }

  if ids.size > 0 { counts_once(ids[..ids.size - 1], id) }
}

proof fn gives_back_exactly(
  ids: [Text],
  waiting: [Text],
  pinned: [Text],
  earlier: [Text],
  returning: [Text],
) {
  require returning == earlier.filter(id => waiting.has(id) and not pinned.has(id))
  require shares_places(ids, waiting, returning)
  claim if is_only_rearranged(waiting, pinned, earlier) { ids == earlier }

  if is_only_rearranged(waiting, pinned, earlier) {
    prove every id in earlier { returning.has(id) == not pinned.has(id) }
    prove every id in waiting { returning.has(id) == not pinned.has(id) }
    permutation_filter(waiting, earlier, id => returning.has(id))

    // Both orders have the unpinned loads in the same order, and in the same places.
    prove among(ids, returning) == among(earlier, returning)
    alike_in_turn_are_equal(ids, earlier, returning)
  }
}

proof fn alike_in_turn_are_equal(one: [Text], other: [Text], returning: [Text]) {
  require are_alike(one, other, returning) and among(one, returning) == among(other, returning)
  claim one == other

  if one.size > 0 {
    alike_in_turn_are_equal(one[..one.size - 1], other[..other.size - 1], returning)
  }
}
