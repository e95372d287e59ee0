// The rows that the large programs time. Times can be compared with earlier ones only while the
// records' fields, and the numbers that are drawn for them, stay as they are.

import random

// A row for three keys, one of which may be missing.
pub data Employee { id: Int, department: Text, hired: Int?, name: Text }

pub fn department(employee: Employee) -> Text { employee.department }
pub fn hired(employee: Employee) -> Int? { employee.hired }
pub fn name(employee: Employee) -> Text { employee.name }

pub fn make_staff(count: Size) -> List<Employee> {
  var rng = random.new(1)
  List.filled_by(count, id => Employee {
    id,
    department: draw_department(edit rng),
    hired: if rng.below(10) == 0 { none } else { draw_day(edit rng) },
    name: "name {rng.below(1000)}",
  })
}

// A smaller row for two keys, which leave many ties. large_edits.stet times these.
pub data Hire { id: Int, department: Text, day: Int }

pub fn hire(id: Int, edit rng: random.Rng) -> Hire {
  Hire { id, department: draw_department(edit rng), day: draw_day(edit rng) }
}

fn draw_department(edit rng: random.Rng) -> Text { "department {rng.below(50)}" }
fn draw_day(edit rng: random.Rng) -> Int { rng.below(10_000) }
