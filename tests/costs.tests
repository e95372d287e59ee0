// What calls cost. It's measured in bytes allocated, which unlike time is the same on every run.

import multisort { Ordering }
import sim

fn itself(number: Int) -> Int { number }

fn cost_of_appending(count: Size) -> Int {
  var ordering = Ordering(List.filled_by(count, number => number))
  ordering.then_by("number", itself)
  ordering.insert(count)  // The lists grow here, which they seldom have to.
  sim.bytes_allocated(() => { ordering.insert(count + 1) })
}

test "adding a row at the end costs about the same in a long table as in a short one" {
  expect cost_of_appending(1_000_000) <= 2 * cost_of_appending(1000)
}
