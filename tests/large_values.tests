// Keys whose values are large in themselves, and not through what they own.

import multisort { Ordering, Tie }
import ./helpers { input_indexes }

fn copies(number: Int) -> [Int; 16384] { [number; 16384] }

test "a key may return an array of 16,384 numbers" {
  var ordering = Ordering<Int>([3, 1, 2])
  ordering.then_by("copies", copies)
  expect ordering.sorted() == [1, 2, 3]
  expect ordering.insert(2) == 2 and ordering.ties() == [Tie { start: 1, end: 3 }]
  ordering.reverse(0)
  expect ordering.sorted() == [3, 2, 2, 1]
  expect input_indexes(ordering) == [0, 2, 3, 1]
}

type Call =
  | insert(u8)
  | insert_all([u8; 9])
  | remove(u8)
  | remove_most
  | replace(u8, u8)
  | replace_ends(u8, u8)
  | reverse(Bool)

fn make(edit ordering: Ordering<Int>, call: Call) {
  size = ordering.size()
  match call {
    :insert(number) => ordering.insert(number)
    :insert_all(numbers) => ordering.insert_all(numbers.map(number => Int(number)))
    :remove(at) => if size > 0 { ordering.remove(Int(at) % size) }
    :remove_most => ordering.remove_all(List.filled_by(size * 2 / 3, at => at))
    :replace(at, number) => if size > 0 { ordering.replace(Int(at) % size, number) }
    :replace_ends(a, b) => if size > 1 { ordering.replace_all([(0, Int(a)), (size - 1, Int(b))]) }
    :reverse(is_second) => ordering.reverse(Int(is_second))
  }
}

fn group(number: Int) -> Int { number % 3 }

fn rank(number: Int) -> Int? {
  if number % 5 == 0 { none } else { number % 7 }
}

fn large_group(number: Int) -> [Int; 16384] { copies(group(number)) }
fn large_rank(number: Int) -> [Int; 16384]? { copies(try rank(number)) }

test "every call answers with large values as it does with small ones" (calls: [Call; 6]) {
  set_time_limit(120s)
  var small = Ordering<Int>([4, 10, 1, 3]), large = Ordering<Int>([4, 10, 1, 3])
  small.then_by("group", group)
  small.then_by_optional("rank", rank)
  large.then_by("group", large_group)
  large.then_by_optional("rank", large_rank)
  for call in calls {
    make(edit small, call)
    make(edit large, call)
    expect large.sorted() == small.sorted() and large.ties() == small.ties()
    for at in 0..small.size() {
      expect large.find(small.input_index(at)) == at
      expect large.deciding_key(0, at) == small.deciding_key(0, at)
    }
  }
}
