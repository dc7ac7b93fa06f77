import ./models/undoing { put_back_by_swaps }

// Each letter is a load.
fn letters(word: Str) -> List<Text> { List.filled_by(word.size, i => "{Char(word[i])}") }

fn put_back(waiting: Str, earlier: Str, pinned: Str = "") -> Text {
  restored(letters(waiting), letters(pinned), letters(earlier)).join("")
}

expect put_back("", "") == "" and put_back("", "ab") == "" and put_back("yx", "ab") == "yx"

test "the loads go back, without those that have left" {
  expect put_back("dcab", earlier: "abcd") == "abcd"
  expect put_back("dca", earlier: "abcd") == "acd"
}

test "they go around a load that's pinned or new" {
  expect put_back("dcab", earlier: "abcd", pinned: "c") == "acbd"
  expect put_back("dxcyba", earlier: "abcd") == "axbycd"
  expect put_back("dxcba", earlier: "abcd", pinned: "xd") == "dxabc"
  expect put_back("dcba", earlier: "abcd", pinned: "abcd") == "dcba"
}

fn some_of_twelve(numbers: [u8]) -> List<Text> {
  var ids = List<Text>()
  for id in numbers.map(number => "{number % 12}") {
    if not ids.has(id) { ids.push(id) }
  }

  ids
}

test "it does what swapping the loads back would" (now: List<u8>, pins: List<u8>?, then: List<u8>) {
  (waiting, earlier) = (some_of_twelve(now), some_of_twelve(then))
  pinned = some_of_twelve(pins else [])
  expect restored(waiting, pinned, earlier) == put_back_by_swaps(waiting, pinned, earlier)
}
