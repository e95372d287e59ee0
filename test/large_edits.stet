// Removes, replaces and finds rows in large tables, and checks the results. It prints how long each
// part took.

import multisort { Ordering, Tie }
import random
import ./support/measure { check, timed }
import ./support/staff { Hire, hire }

const count = 1_000_000
const singles = 1000

fn department(employee: Hire) -> Text { employee.department }
fn hired(employee: Hire) -> Int { employee.day }
fn constant(_number: Int) -> Int { 0 }

fn table_of(take staff: List<Hire>) -> Ordering<Hire> {
  var ordering = Ordering(staff)
  ordering.then_by("department", department)
  ordering.then_by("hired", hired, :descending)
  ordering
}

fn halve_one_tie() {
  var ordering = Ordering(List.filled_by(count, number => number))
  ordering.then_by("constant", constant)
  evens = List.filled_by(count / 2, half => 2 * half)
  timed("remove half of {count} tied rows", () => check(ordering.remove_all(evens) == evens))
  check(ordering.ties() == [Tie { start: 0, end: count / 2 }])
  timed("find each of them", () => {
    for index in 0..count {
      check(ordering.find(index) == if index % 2 == 1 { (index - 1) / 2 } else { none })
    }
  })
}

// `staff` has the record that each input index should lead to.
fn edit_staff() {
  var rng = random.new(1)
  var staff: List<Hire?> = List.filled_by(count, id => some(hire(id, edit rng)))
  var ordering = table_of(staff.filter_map(employee => employee))

  timed("replace {singles} one by one", () => {
    for _ in 0..singles {
      position = rng.below(ordering.size())
      employee = hire(ordering.input_index(position), edit rng)
      staff[employee.id] = employee
      moved_to = ordering.replace(position, employee)
      check(ordering.at(moved_to) == employee)
    }
  })

  timed("remove {singles} one by one", () => {
    for _ in 0..singles {
      employee = ordering.remove(rng.below(ordering.size()))
      staff[employee.id] = none
    }
  })

  var positions = List.filled_by(ordering.size(), position => position)
  rng.shuffle(edit positions)
  changes = positions[..count / 10].map(at => (at, hire(ordering.input_index(at), edit rng)))
  for (_, employee) in changes { staff[employee.id] = employee }
  timed("replace {changes.size} at once", () => {
    moved_to = ordering.replace_all(changes)
    for at, position in moved_to { check(ordering.at(position) == changes[at].1) }
  })

  rng.shuffle(edit positions)
  leaving = positions[..count * 6 / 10]
  timed("remove {leaving.size} at once", () => {
    for employee in ordering.remove_all(leaving) { staff[employee.id] = none }
  })

  var expected = staff.filter_map(employee => employee)
  check(ordering.ties() == table_of(expected).ties())
  expected.sort_by(it => (it.department[..], -it.day))
  check(ordering.sorted() == expected)
  timed("find {count / 10} input indexes", () => {
    for id in 0..count by 10 {
      check(ordering.find(id).map(at => expected[at].id) == staff[id]?.id)
    }
  })
}

// A tenth of the rows is enough here, since each has its own calls.
fn pass_through_small_table() {
  var rng = random.new(2)
  var ordering = table_of(List.filled_by(10, id => hire(id, edit rng)))
  timed("pass {count / 10} rows through a table of 10", () => {
    for id in 0..count / 10 {
      ordering.insert(hire(id + 10, edit rng))
      check(ordering.remove(ordering.find(id) else panic("a row was lost")).id == id)
    }
  })
}

fn main() {
  halve_one_tie()
  edit_staff()
  pass_through_small_table()
}
