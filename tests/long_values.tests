// Editing one row shouldn't copy the other rows' key values. That's measured in bytes allocated,
// which unlike time is the same on every run.

import multisort { Ordering }
import sim
import ./helpers { numbers }

fn padded(number: Int, size: Size) -> Text { "{10_000_000 + number}".pad_end(size) }

fn empty_table(value_size: Size) -> Ordering<Int> {
  var ordering = Ordering<Int>([])
  ordering.then_by("padded", padded(_, value_size))
  ordering
}

test "with values of 100 KB, 2,000 single edits cost about what inserting 2,000 at once does" {
  set_time_limit(120s)
  var ordering = empty_table(100_000)
  at_once = sim.bytes_allocated(() => { ordering.insert_all(numbers(2000)) })

  ordering = empty_table(100_000)
  inserting = sim.bytes_allocated(() => {
    for number in 0..2000 { expect ordering.insert(number) == number }
  })

  replacing = sim.bytes_allocated(() => {
    for _ in 0..2000 { expect ordering.replace(1999, 1999) == 1999 }
  })

  expect inserting <= 5 * at_once and replacing <= 5 * at_once
}

type Edit = insert(u16) | replace(u16, u16) | remove(u16)

fn make(edit ordering: Ordering<Int>, change: Edit) {
  match change {
    :insert(number) => ordering.insert(number)
    :replace(at, number) => ordering.replace(Int(at) % ordering.size(), number)
    :remove(at) => ordering.remove(Int(at) % ordering.size())
  }
}

// What one edit may allocate, as a number of values of 10 KB.
const per_edit = 3

test "any single edits cost what their own values do, and one copy of the table's" (
  edits: [Edit; 40],
) {
  set_time_limit(120s)
  var ordering = empty_table(10_000)
  ordering.insert_all(numbers(600))
  bytes = sim.bytes_allocated(() => {
    for change in edits { make(edit ordering, change) }
  })

  expect bytes <= (600 + per_edit * edits.size) * 10_000
}

// Just one in 16 of the newest rows has a long value, to keep the test small.
fn sometimes_long(number: Int) -> Text {
  padded(number, if number >= 68_000 and number % 16 == 0 { 10_000 } else { 8 })
}

test "in a large table, that goes for the newest 32,000 rows, whatever else was edited" {
  set_time_limit(120s)
  var ordering = Ordering(numbers(100_000))
  ordering.then_by("sometimes long", sometimes_long)
  for at in 0..100_000 by 100 { ordering.replace(at, at) }
  for at in 68_000..100_000 by 96 {
    expect sim.bytes_allocated(() => { ordering.replace(at, at) }) <= per_edit * 10_000
  }
}
