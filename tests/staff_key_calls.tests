// Names the calls that some changes to the staff table make of its keys. key_calls.tests says how
// they're seen.

import multisort { Ordering }
import time { Date }
import ./staff { Employee, staff }

fn note(_call: Text) {}

fn department(employee: Employee) -> Text {
  note("department of {employee.name}")
  employee.department
}

fn hired(employee: Employee) -> Date? {
  note("hired of {employee.name}")
  employee.hired
}

fn name(employee: Employee) -> Text {
  note("name of {employee.name}")
  employee.name
}

// The calls that it takes to sort the table.
fn first_calls() -> List<Text> {
  ["Ann", "Bo", "Cy", "Di", "Ed", "Flo"].map(who => "department of {who}")
    + ["Ann", "Bo", "Cy", "Di", "Ed"].map(who => "hired of {who}")
}

fn expect_all_calls(_calls: List<Text>) {}

type Step = then_by_name | remove(Int) | find_all

fn expect_calls(steps: List<Step>, calls: List<Text>) {
  tested claim before expect_all_calls(all) {
    note.calls.size == all.size
      and every call in all { note(call).calls.size == all.count(other => other == call) }
  }

  var ordering = Ordering(copy staff()[..6])
  ordering.then_by("department", department)
  ordering.then_by_optional("hired", hired, :descending)  // Di Bo | Flo | Cy Ann Ed
  for step in steps {
    match step {
      :then_by_name => ordering.then_by("name", name)
      :remove(position) => ordering.remove(position)
      :find_all => for index in -1..=6 { _ = ordering.find(index) }
    }
  }

  expect_all_calls(first_calls() + calls)
}

test "removing and finding compute no key" { expect_calls([:remove(4), :find_all], []) }

test "a tie with a record that has gone needs no more keys" {
  expect_calls([:remove(5), :then_by_name], [])
  expect_calls([:remove(3), :then_by_name], ["name of Ann", "name of Ed"])
}
