import multisort { Ordering, Tie }
import ./staff { Employee, department, employee, names, staff_table }

test "a new record goes after those that it ties with" {
  var ordering = staff_table()
  expect ordering.insert(employee("Hal", "Design", "")) == 3
  expect names(ordering) == "Di Bo Gus Hal Flo Cy Ann Ed"
  expect ordering.ties() == [Tie { start: 1, end: 4 }, Tie { start: 6, end: 8 }]
}

test "a record that stood alone gets its next key when another joins it" {
  var ordering = staff_table()
  expect ordering.insert(employee("Ivy", "Legal", "2026-02-01")) == 3
  expect ordering.at(4).name == "Flo" and ordering.deciding_key(3, 4)?.name == "hired"
}

test "a batch's positions are in the order that it was given" {
  var ordering = staff_table()
  batch: List<Employee> = [
    employee("Jo", "Support", ""),
    employee("Kit", "Accounts", ""),
    employee("Lu", "Support", ""),
  ]

  expect ordering.insert_all(batch) == [8, 0, 9]
  expect names(ordering) == "Kit Di Bo Gus Flo Cy Ann Ed Jo Lu"
  expect ordering.insert_all([]).is_empty() and ordering.size() == 10
}

test "an ordering may get its keys before any records" {
  var ordering = Ordering<Employee>([])
  ordering.then_by("department", department)
  expect ordering.insert(employee("Ann", "Sales", "")) == 0
  expect ordering.insert(employee("Bo", "Design", "")) == 0
  expect names(ordering) == "Bo Ann"
}

test "inserting into a copy leaves the original as it was" {
  var original = staff_table(), other = copy original
  other.insert(employee("Ivy", "Legal", "2026-02-01"))
  original.insert(employee("Max", "Legal", "2001-01-01"))
  expect names(other) == "Di Bo Gus Ivy Flo Cy Ann Ed"
  expect names(original) == "Di Bo Gus Flo Max Cy Ann Ed"
}
