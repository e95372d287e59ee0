// Small helpers for tests of any table.

import multisort { Ordering }

// The key that sorts records by their own values.
pub fn itself<T: Copy + Owned>(record: T) -> T { record }

// The numbers in `0..count`.
pub fn numbers(count: Size) -> List<Int> { List.filled_by(count, number => number) }

// The input index at each position.
pub fn input_indexes<T>(ordering: Ordering<T>) -> List<Int> {
  List.filled_by(ordering.size(), position => ordering.input_index(position))
}
