// A table's memory follows its size. It's at most what was allocated while the table was made,
// which is several times what the table keeps.

import multisort { Ordering }
import sim
import ./helpers { numbers }

type RowCount = Int where 0 <= it <= 700

// Large enough that room for values that aren't there would outweigh everything else.
type Value = [Int; 128]

fn value_of(number: Int) -> Value { [number * 7 % 100; 128] }

fn allowance(size: RowCount) -> Int { 5000 + 8000 * size }

test "a table that's sorted takes room only for the rows that it has" (size: RowCount) {
  var ordering = Ordering(numbers(size))
  expect sim.bytes_allocated(() => ordering.then_by("value", value_of)) <= allowance(size)
}

test "so does one that gets its rows after its key" (size: RowCount) {
  var ordering = Ordering<Int>([])
  ordering.then_by("value", value_of)
  expect sim.bytes_allocated(() => { ordering.insert_all(numbers(size)) }) <= allowance(size)
}

test "so does one that's rebuilt when most of its rows are removed" (size: RowCount) {
  var ordering = Ordering(numbers(2 * size + 1))
  ordering.then_by("value", value_of)
  expect sim.bytes_allocated(() => { ordering.remove_all(numbers(size + 1)) }) <= allowance(size)
}
