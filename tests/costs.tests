// What calls cost. It's measured in bytes allocated, which unlike time is the same on every run.

import multisort { Ordering }
import sim
import ./helpers { itself, numbers }

fn cost_of_appending(count: Size) -> Int {
  var ordering = Ordering(numbers(count))
  ordering.then_by("number", itself)
  ordering.insert(count)  // The lists grow here, which they seldom have to.
  sim.bytes_allocated(() => { ordering.insert(count + 1) })
}

test "adding a row at the end costs about the same in a long table as in a short one" {
  expect cost_of_appending(1_000_000) <= 2 * cost_of_appending(1000)
}

// Every call that neither moves nor returns more than a few rows.
type Call =
  | insert_alone
  | insert_tied
  | insert_batch
  | insert_none
  | read
  | find
  | replace
  | replace_batch
  | remove
  | remove_batch

// The ordering has the numbers below `count`.
fn make(edit ordering: Ordering<Int>, call: Call, count: Size) {
  last = count - 1
  match call {
    :insert_alone => ordering.insert(count + 100)
    :insert_tied => ordering.insert(last)
    :insert_batch => ordering.insert_all([count + 200, last - 1, count + 200])
    :insert_none => ordering.insert_all([])
    :read => _ = (ordering.at(last), ordering.input_index(last), ordering.deciding_key(0, last))
    :find => _ = (ordering.find(0), ordering.find(last))
    :replace => ordering.replace(last, last - 1)
    :replace_batch => ordering.replace_all([(last, last), (last - 1, last)])
    :remove => ordering.remove(last)
    :remove_batch => ordering.remove_all([last, last - 1])
  }
}

fn bucket(number: Int, width: Int) -> Int { number / width }

// Returns the cost of each call, in a table with a key for each of these sizes of group.
fn costs(count: Size, widths: [Int]) -> List<Int> {
  var ordering = Ordering(numbers(count - 1))
  for width in widths { ordering.then_by("bucket", bucket(_, width)) }
  ordering.insert(count - 1)  // The lists grow here.
  Call.all.map(call => sim.bytes_allocated(() => make(edit ordering, call, count)))
}

// There may be no key, keys that every row needs, or one that none needs until an insert.
const chains: List<List<Int>> = [[], [Int.max_value()], [10, 1], [1, 1]]

test "no call that's about a few rows costs much more in a long table" {
  set_time_limit(120s)
  widths = chains[each(0..chains.size)]
  short = costs(1000, widths)
  for index, cost in costs(1_000_000, widths) { expect cost <= 2 * short[index] }
}

// Returns what it costs to copy a table of 1,000 rows, and to give it a key, once it has lost all
// the others of `count` rows.
fn costs_after_losing(count: Size) -> List<Int> {
  var ordering = Ordering(numbers(count)), copies = List<Ordering<Int>>()
  ordering.then_by("bucket", bucket(_, count))
  _ = ordering.remove_all(numbers(count).filter(number => number % (count / 1000) != 0))
  expect ordering.size() == 1000
  [
    sim.bytes_allocated(() => copies.push(ordering)),
    sim.bytes_allocated(() => ordering.then_by("number", itself)),
  ]
}

test "a small table costs about the same however many rows have passed through it" {
  fresh = costs_after_losing(1000)
  for index, cost in costs_after_losing(200_000) { expect cost <= 2 * fresh[index] }
}
