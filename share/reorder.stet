// Moves `id` to just ahead of `before`, or to the end if that's none or isn't there. The page uses
// this too, to show a move before the server has answered.
pub fn moved(ids: [Text], id: Str, before: Text?) -> List<Text> {
  claim is_permutation(result, ids)

  // It lands where it was asked to, and the others stay in their order.
  claim if ids.find_where(other => other == id) is some(was) and before != id {
    any place in 0..result.size {
      result[place] == id
        and result.without(place) == ids.without(was)
        and result.get(place + 1) == ids.first_where(other => other == before)
    }
  }

  var order = ids.list()
  from = ids.find_where(other => other == id) else return order
  if before == id { return order }
  taken = order.remove(from)
  order.insert(order.find_where(other => other == before) else order.size, taken)
  order
}

const abc: List<Text> = ["a", "b", "c"]

expect moved(abc, "c", "a") == ["c", "a", "b"] and moved(abc, "a", "c") == ["b", "a", "c"]
expect moved(abc, "a", none) == ["b", "c", "a"]
expect moved(abc, "b", "b") == abc and moved(abc, "z", "a") == abc
