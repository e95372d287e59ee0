// Editing one row shouldn't copy the other rows' key values. That's measured in bytes allocated,
// which unlike time is the same on every run.

import multisort { Ordering }
import sim

fn padded(number: Int, size: Size) -> Text { "{10_000_000 + number}".pad_end(size) }

fn numbers(count: Size) -> List<Int> { List.filled_by(count, number => number) }

fn empty_table(value_size: Size) -> Ordering<Int> {
  var ordering = Ordering<Int>([])
  ordering.then_by("padded", padded(_, value_size))
  ordering
}

test "with values of 100 KB, 2,000 single edits cost about what inserting 2,000 at once does" {
  set_time_limit(120s)
  var ordering = empty_table(100_000)
  at_once = sim.bytes_allocated(() => { ordering.insert_all(numbers(2000)) })

  ordering = empty_table(100_000)
  inserting = sim.bytes_allocated(() => {
    for number in 0..2000 { expect ordering.insert(number) == number }
  })

  replacing = sim.bytes_allocated(() => {
    for _ in 0..2000 { expect ordering.replace(1999, 1999) == 1999 }
  })

  expect inserting <= 5 * at_once and replacing <= 5 * at_once
}
