// Names the calls that some changes to the staff table make of its keys. key_calls.tests says how
// they're seen.

import multisort { Ordering }
import time { Date }
import ./staff { Employee, employee, hires, staff }

fn note(_call: Text) {}

fn department(employee: Employee) -> Text {
  note("department of {employee.name}")
  employee.department
}

fn hired(employee: Employee) -> Date? {
  note("hired of {employee.name}")
  employee.hired
}

fn name(employee: Employee) -> Text {
  note("name of {employee.name}")
  employee.name
}

// The calls that it takes to sort the table.
fn first_calls() -> List<Text> {
  ["Ann", "Bo", "Cy", "Di", "Ed", "Flo"].map(who => "department of {who}")
    + ["Ann", "Bo", "Cy", "Di", "Ed"].map(who => "hired of {who}")
}

fn expect_counts(_counts: Map<Text, Int>) {}

type Step =
  | then_by_name
  | reverse(Int)
  | insert(Employee)
  | remove(Int)
  | replace(Int, Employee)
  | replace_all(List<(Int, Employee)>)
  | find_all

fn expect_calls(steps: List<Step>, calls: List<Text>, first: [Employee] = staff()) {
  tested claim before expect_counts(counts) {
    note.calls.size == counts.values().sum()
      and every call, count in counts { note(call).calls.size == count }
  }

  var ordering = Ordering(copy first[..6])
  ordering.then_by("department", department)
  ordering.then_by_optional("hired", hired, :descending)  // `staff` is Di Bo | Flo | Cy Ann Ed
  for step in steps {
    match step {
      :then_by_name => ordering.then_by("name", name)
      :reverse(index) => ordering.reverse(index)
      :insert(record) => ordering.insert(record)
      :remove(position) => ordering.remove(position)
      :replace(position, record) => ordering.replace(position, record)
      :replace_all(changes) => ordering.replace_all(changes)
      :find_all => for index in -1..=6 { _ = ordering.find(index) }
    }
  }

  var expected = Map<Text, Int>()
  for call in first_calls() + calls { expected.increment(call) }
  expect_counts(expected)
}

test "removing and finding compute no key" { expect_calls([:remove(4), :find_all], []) }

test "a tie with a record that has gone needs no more keys" {
  expect_calls([:remove(5), :then_by_name], [])
  expect_calls([:remove(3), :then_by_name], ["name of Ann", "name of Ed"])
}

test "a replacement is a new record" {
  cy = employee("new Cy", "Sales", "2021-03-01")
  expect_calls([:replace(3, cy)], ["department of new Cy", "hired of new Cy"])
}

test "a record that's left alone keeps its values for the next tie" {
  bo = employee("new Bo", "Legal", "")
  hal = employee("Hal", "Design", "2022-01-01")
  calls: List<Text> = ["department of new Bo", "hired of new Bo", "hired of Flo"]
  expect_calls([:replace(1, bo)], calls)
  expect_calls([:replace(1, bo), :insert(hal)], calls + ["department of Hal", "hired of Hal"])
}

test "a replacement doesn't tie with the record that it replaces" {
  flo = employee("new Flo", "Legal", "2025-01-01")
  expect_calls([:replace(2, flo)], ["department of new Flo"])
}

test "nor does it tie with one that the same call replaces" {
  di = employee("new Di", "Legal", "2019-11-30")
  flo = employee("new Flo", "Design", "")
  expect_calls(
    [:replace_all([(0, di), (2, flo)])],
    ["department of new Di", "department of new Flo", "hired of new Flo"],
  )
}

test "reversing computes no key" {
  expect_calls([:reverse(0)], [], hires())
  expect_calls([:reverse(1), :reverse(1)], [], hires())
  expect_calls([:then_by_name, :reverse(2)], [], hires())
}

test "a reversed key keeps its values for later inserts" {
  expect_calls(
    [:reverse(0), :reverse(1), :insert(employee("Gus", "Legal", "2022-01-01"))],
    ["department of Gus", "hired of Gus", "hired of Flo"],
    hires(),
  )
}
