// Keys whose values are large in themselves, and not through what they own.

import multisort { Ordering, Tie }

fn copies(number: Int) -> [Int; 16384] { [number; 16384] }

test "a key may return an array of 16,384 numbers" {
  var ordering = Ordering<Int>([3, 1, 2])
  ordering.then_by("copies", copies)
  expect ordering.sorted() == [1, 2, 3]
  expect ordering.insert(2) == 2 and ordering.ties() == [Tie { start: 1, end: 3 }]
  ordering.reverse(0)
  expect ordering.sorted() == [3, 2, 2, 1]
  expect List.filled_by(4, at => ordering.input_index(at)) == [0, 2, 3, 1]
}
