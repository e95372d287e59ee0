// Sorts a large table, inserts into it, and checks the result against std's sort. It prints how
// long each part took. An argument sets the number of rows.

import multisort { Ordering }
import random

data Employee { id: Int, department: Text, hired: Int?, name: Text }

fn department(employee: Employee) -> Text { employee.department }
fn hired(employee: Employee) -> Int? { employee.hired }
fn name(employee: Employee) -> Text { employee.name }

fn make_staff(count: Size) -> List<Employee> {
  var rng = random.new(1)
  List.filled_by(count, id => Employee {
    id,
    department: "department {rng.below(50)}",
    hired: if rng.below(10) == 0 { none } else { rng.below(10_000) },
    name: "name {rng.below(1000)}",
  })
}

fn timed(label: Str, work: fn()) {
  start = Clock.monotonic()
  work()
  Console.print("{label}: {Clock.monotonic() - start}")
}

fn main() -> u8 {
  count = if Env.args() is [arg] {
    arg.to_int() else panic("expected a number of rows")
  } else {
    1_000_000
  }

  singles = 1000
  staff = make_staff(count + count / 10 + singles)

  var ordering = Ordering(copy staff[..count])
  timed("sort {count} rows by three keys", () => {
    ordering.then_by("department", department)
    ordering.then_by_optional("hired", hired, :descending)
    ordering.then_by("name", name)
  })

  timed("insert {count / 10} at once", () => {
    ordering.insert_all(copy staff[count..staff.size - singles])
  })

  timed("insert {singles} one by one", () => {
    for employee in staff.last_items(singles) { ordering.insert(employee) }
  })

  var tied_pairs = 0
  timed("find the deciding key of all neighbors", () => {
    for at in 1..staff.size { tied_pairs += Int(ordering.deciding_key(at - 1, at) is none) }
  })

  var expected = copy staff
  timed("std's sort of them all", () => {
    expected.sort_by(it => (it.department[..], it.hired is none, -(it.hired else 0), it.name[..]))
  })

  is_right = ordering.sorted() == expected
    and ordering.ties().sum(tie => tie.end - tie.start - 1) == tied_pairs
  if not is_right { Log.line("the ordering is wrong") }
  if is_right { 0 } else { 1 }
}
