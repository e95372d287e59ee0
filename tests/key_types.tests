// The proofs only cover a few types of key. These tests try the other kinds that have `<`.

import multisort { Direction, Missing, Ordering, Tie }
import ./helpers { input_indexes }

data Measure { unit: Text, amount: F64 }
Measure is Ordered

fn narrow(reading: F64) -> F32 { F32(reading) }
fn in_tuple(reading: F64) -> (Int, F64) { (1, reading) }
fn in_list(reading: F64) -> List<F64> { [reading] }
fn in_array(reading: F64) -> [F64; 2] { [1.0, reading] }
fn in_record(reading: F64) -> Measure { Measure { unit: "m", amount: reading } }
fn in_box(reading: F64) -> Box<F64> { Box.of(reading) }
fn in_frozen(reading: F64) -> Frozen<F64> { Frozen.of(reading) }

fn expect_like_floats<K: Ordered + Copy + Owned>(
  take key: fn(F64) -> K,
  direction: Direction,
  missing: Missing,
) {
  nan = 0.0 / 0.0
  var ordering = Ordering<F64>([5.0, nan, 0.0, -0.0])
  ordering.then_by("key", key, direction, missing)
  ordering.insert_all([nan, -1.0])

  numbers: List<Int> = if direction == :ascending { [5, 2, 3, 0] } else { [0, 2, 3, 5] }
  nans: List<Int> = [1, 4]
  order = input_indexes(ordering)
  if missing == :first {
    expect order == nans + numbers
    expect ordering.ties() == [Tie { start: 0, end: 2 }, Tie { start: 3, end: 5 }]
  } else {
    expect order == numbers + nans
    expect ordering.ties() == [Tie { start: 1, end: 3 }, Tie { start: 4, end: 6 }]
  }
}

test "whatever holds a float, its zeros tie and its NaNs are missing" {
  direction = each(Direction.all)
  missing = each(Missing.all)
  expect_like_floats(narrow, direction, missing)
  expect_like_floats(in_tuple, direction, missing)
  expect_like_floats(in_list, direction, missing)
  expect_like_floats(in_array, direction, missing)
  expect_like_floats(in_record, direction, missing)
  expect_like_floats(in_box, direction, missing)
  expect_like_floats(in_frozen, direction, missing)
}
