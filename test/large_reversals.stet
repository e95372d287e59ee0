// Reverses each key of some large tables, and checks the results. It prints how long each reversal
// took, and how long the table took to sort.

import multisort { Direction, Ordering }
import random

const count = 1_000_000

data Employee { id: Int, department: Text, hired: Int?, name: Text }

fn department(employee: Employee) -> Text { employee.department }
fn hired(employee: Employee) -> Int? { employee.hired }
fn name(employee: Employee) -> Text { employee.name }
fn thousands(number: Int) -> Int { number / 1000 }
fn itself(number: Int) -> Int { number }

fn timed(label: Str, work: fn()) {
  start = Clock.monotonic()
  work()
  Console.print("{label}: {Clock.monotonic() - start}")
}

fn check(is_right: Bool) {
  if not is_right { panic("the ordering is wrong") }
}

fn reverse_numbers() {
  numbers = List.filled_by(count, number => number)
  var ordering = Ordering(numbers)
  timed("sort {count} numbers that are in order", () => {
    ordering.then_by("thousands", thousands)
    ordering.then_by("number", itself)
  })

  timed("reverse key 0", () => check(ordering.reverse(0) == :descending))
  check([0, 999, 1000, count - 1].map(at => ordering.at(at)) == [999_000, 999_999, 998_000, 999])
  timed("reverse key 1", () => check(ordering.reverse(1) == :descending))
  check(ordering.sorted() == numbers.reversed())
}

// The keys before `reversed` are descending.
fn table_of(staff: [Employee], reversed: Int) -> Ordering<Employee> {
  directions: List<Direction> =
    List.filled_by(3, key => if key < reversed { :descending } else { :ascending })
  var ordering = Ordering(copy staff)
  timed("sort {count} rows by three keys", () => {
    ordering.then_by("department", department, directions[0])
    ordering.then_by_optional("hired", hired, directions[1])
    ordering.then_by("name", name, directions[2])
  })

  ordering
}

fn reverse_staff() {
  var rng = random.new(1)
  staff = List.filled_by(count, id => Employee {
    id,
    department: "department {rng.below(50)}",
    hired: if rng.below(10) == 0 { none } else { rng.below(10_000) },
    name: "name {rng.below(1000)}",
  })

  var ordering = table_of(staff, 0)
  for key in 0..3 {
    timed("reverse key {key}", () => { ordering.reverse(key) })
    fresh = table_of(staff, key + 1)
    check(ordering.ties() == fresh.ties())
    for at in 0..count { check(ordering.input_index(at) == fresh.input_index(at)) }
  }
}

fn main() {
  reverse_numbers()
  reverse_staff()
}
