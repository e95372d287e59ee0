// Shows a staff table by department and then by newest hire, with blank dates last, and says which
// key put each row below the one above it. Then it adds a new hire.

import multisort { Ordering }
import time { Date }

data Employee { name: Text, department: Text, hired: Date? }

fn department(employee: Employee) -> Text { employee.department }
fn hired(employee: Employee) -> Date? { employee.hired }

fn print_table(table: Ordering<Employee>) {
  for position, employee in table.sorted() {
    date = if employee.hired is some(day) { "{day}" } else { "" }
    reason = if position == 0 {
      ""
    } else {
      table.deciding_key(position - 1, position)?.name else "(tied)"
    }

    line = "{position}  {employee.name.pad_end(5)}{employee.department.pad_end(8)}{date.pad_end(12)}{reason}"
    Console.print(line.trim_end())
  }
}

fn main() {
  var table = Ordering<Employee>([
    Employee { name: "Ann", department: "Sales", hired: Date.parse("2021-03-01") },
    Employee { name: "Bo", department: "Design", hired: none },
    Employee { name: "Cy", department: "Sales", hired: Date.parse("2024-06-15") },
    Employee { name: "Di", department: "Design", hired: Date.parse("2019-11-30") },
    Employee { name: "Ed", department: "Sales", hired: Date.parse("2021-03-01") },
  ])

  table.then_by("department", department)
  table.then_by_optional("hired", hired, :descending, missing: :last)
  print_table(table)
  for tie in table.ties() { Console.print("Rows {tie.start} to {tie.end - 1} are tied.") }

  position =
    table.insert(Employee { name: "Flo", department: "Design", hired: Date.parse("2026-09-01") })
  Console.print("\nFlo goes in row {position}.")
  print_table(table)
}
