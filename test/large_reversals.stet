// Reverses each key of some large tables, and checks the results. It prints how long each reversal
// took, and how long the table took to sort.

import multisort { Direction, Ordering }
import ./support/measure { check, timed }
import ./support/staff { Employee, department, hired, make_staff, name }

const count = 1_000_000

fn thousands(number: Int) -> Int { number / 1000 }
fn itself(number: Int) -> Int { number }

fn reverse_numbers() {
  numbers = List.filled_by(count, number => number)
  var ordering = Ordering(numbers)
  timed("sort {count} numbers that are in order", () => {
    ordering.then_by("thousands", thousands)
    ordering.then_by("number", itself)
  })

  timed("reverse key 0", () => check(ordering.reverse(0) == :descending))
  check([0, 999, 1000, count - 1].map(at => ordering.at(at)) == [999_000, 999_999, 998_000, 999])
  timed("reverse key 1", () => check(ordering.reverse(1) == :descending))
  check(ordering.sorted() == numbers.reversed())
}

// The keys before `reversed` are descending.
fn table_of(staff: [Employee], reversed: Int) -> Ordering<Employee> {
  directions: List<Direction> =
    List.filled_by(3, key => if key < reversed { :descending } else { :ascending })
  var ordering = Ordering(copy staff)
  timed("sort {count} rows by three keys", () => {
    ordering.then_by("department", department, directions[0])
    ordering.then_by_optional("hired", hired, directions[1])
    ordering.then_by("name", name, directions[2])
  })

  ordering
}

fn reverse_staff() {
  staff = make_staff(count)
  var ordering = table_of(staff, 0)
  for key in 0..3 {
    timed("reverse key {key}", () => { ordering.reverse(key) })
    fresh = table_of(staff, key + 1)
    check(ordering.ties() == fresh.ties())
    for at in 0..count { check(ordering.input_index(at) == fresh.input_index(at)) }
  }
}

fn main() {
  reverse_numbers()
  reverse_staff()
}
