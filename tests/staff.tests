// The table that the examples share.

import multisort { Ordering }
import time { Date }

pub data Employee { name: Text, department: Text, hired: Date? }

pub fn name(employee: Employee) -> Text { employee.name }
pub fn department(employee: Employee) -> Text { employee.department }
pub fn hired(employee: Employee) -> Date? { employee.hired }

// An empty date is a missing one.
pub fn employee(name: Str, department: Str, hired: Str) -> Employee {
  Employee { name, department, hired: Date.parse(hired) }
}

pub fn staff() -> List<Employee> {
  [
    employee("Ann", "Sales", "2021-03-01"),
    employee("Bo", "Design", ""),
    employee("Cy", "Sales", "2024-06-15"),
    employee("Di", "Design", "2019-11-30"),
    employee("Ed", "Sales", "2021-03-01"),
    employee("Flo", "Legal", "2020-01-06"),
    employee("Gus", "Design", ""),
  ]
}

// Other dates for the first six, which are all there and all different.
pub fn hires() -> List<Employee> {
  [
    employee("Ann", "Sales", "2021-01-01"),
    employee("Bo", "Design", "2023-01-01"),
    employee("Cy", "Sales", "2024-01-01"),
    employee("Di", "Design", "2019-01-01"),
    employee("Ed", "Sales", "2018-01-01"),
    employee("Flo", "Legal", "2020-01-01"),
  ]
}

// By department, and then by newest hire, with blank dates last.
pub fn table_of(take employees: List<Employee>) -> Ordering<Employee> {
  var ordering = Ordering(employees)
  ordering.then_by("department", department)
  ordering.then_by_optional("hired", hired, :descending, missing: :last)
  ordering
}

pub fn staff_table() -> Ordering<Employee> { table_of(staff()) }

// Everyone but Gus: Di Bo | Flo | Cy Ann Ed
pub fn table_of_six() -> Ordering<Employee> { table_of(copy staff()[..6]) }

pub fn names(ordering: Ordering<Employee>) -> Text { ordering.sorted().map(name).join(" ") }
