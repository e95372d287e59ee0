// Sorts a large table, inserts into it, and checks the result against std's sort. It prints how
// long each part took. An argument sets the number of rows.

import multisort { Ordering }
import ./support/measure { check, timed }
import ./support/staff { department, hired, make_staff, name }

fn main() {
  count = if Env.args() is [arg] {
    arg.to_int() else panic("expected a number of rows")
  } else {
    1_000_000
  }

  singles = 1000
  staff = make_staff(count + count / 10 + singles)

  var ordering = Ordering(copy staff[..count])
  timed("sort {count} rows by three keys", () => {
    ordering.then_by("department", department)
    ordering.then_by_optional("hired", hired, :descending)
    ordering.then_by("name", name)
  })

  timed("insert {count / 10} at once", () => {
    ordering.insert_all(copy staff[count..staff.size - singles])
  })

  timed("insert {singles} one by one", () => {
    for employee in staff.last_items(singles) { ordering.insert(employee) }
  })

  var tied_pairs = 0
  timed("find the deciding key of all neighbors", () => {
    for at in 1..staff.size { tied_pairs += Int(ordering.deciding_key(at - 1, at) is none) }
  })

  var expected = copy staff
  timed("std's sort of them all", () => {
    expected.sort_by(it => (it.department[..], it.hired is none, -(it.hired else 0), it.name[..]))
  })

  check(ordering.sorted() == expected)
  check(ordering.ties().sum(tie => tie.end - tie.start - 1) == tied_pairs)
}
