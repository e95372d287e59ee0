import multisort { Missing, Ordering, Tie }
import ./helpers { input_indexes, itself }
import ./staff { Employee, employee, hired, hires, name, names, staff, table_of }

// Bo Di | Flo | Cy Ann Ed. Nobody ties, and no date is missing.
fn table_of_hires() -> Ordering<Employee> { table_of(hires()) }

test "reversing the first key moves whole groups" {
  var ordering = table_of_hires()
  expect ordering.reverse(0) == :descending
  expect names(ordering) == "Cy Ann Ed Flo Bo Di" and input_indexes(ordering) == [2, 0, 4, 5, 1, 3]
  expect ordering.find(1) == 4
  expect ordering.deciding_key(0, 1)?.name == "hired"
  expect ordering.deciding_key(2, 3)?.name == "department"
}

test "reversing a later key turns each group round, and a second time turns it back" {
  var ordering = table_of_hires()
  expect ordering.reverse(1) == :ascending and names(ordering) == "Di Bo Flo Ed Ann Cy"
  expect ordering.reverse(1) == :descending and names(ordering) == "Bo Di Flo Cy Ann Ed"
}

test "inserts and replacements follow the new directions" {
  var ordering = table_of_hires()
  ordering.reverse(0)
  ordering.reverse(1)
  expect names(ordering) == "Ed Ann Cy Flo Di Bo"
  expect ordering.insert(employee("Gus", "Legal", "2022-01-01")) == 4
  expect ordering.replace(0, employee("Ed", "Design", "2020-01-01")) == 5
  expect names(ordering) == "Ann Cy Flo Gus Di Ed Bo"
}

test "reversing keeps the input indexes after rows were removed" {
  var ordering = table_of_hires()
  ordering.remove_all([0, 2, 3, 5])
  expect names(ordering) == "Di Ann"
  ordering.reverse(0)
  expect names(ordering) == "Ann Di" and input_indexes(ordering) == [0, 3]
  expect ordering.find(3) == 1 and ordering.find(1) is none
}

test "a key of an empty table can be reversed" {
  var ordering = Ordering<Int>([])
  ordering.then_by("number", itself)
  expect ordering.reverse(0) == :descending
  expect ordering.insert_all([10, 30, 20]) == [2, 0, 1]
  expect ordering.reverse(0) == :ascending and ordering.sorted() == [10, 20, 30]
}

test "a key that has been computed for nobody can be reversed" {
  var ordering = table_of_hires()
  ordering.then_by("name", name)
  expect ordering.reverse(2) == :descending and names(ordering) == "Bo Di Flo Cy Ann Ed"
  expect ordering.insert(employee("Gus", "Legal", "2020-01-01")) == 2
}

test "even with one key, ties keep their order and missing values their end" {
  var ordering = Ordering(staff())
  missing = each(Missing.all)
  ordering.then_by_optional("hired", hired, :ascending, missing)
  ordering.reverse(0)
  if missing == :first {
    expect names(ordering) == "Bo Gus Cy Ann Ed Flo Di"
    expect ordering.ties() == [Tie { start: 0, end: 2 }, Tie { start: 3, end: 5 }]
  } else {
    expect names(ordering) == "Cy Ann Ed Flo Di Bo Gus"
    expect ordering.ties() == [Tie { start: 1, end: 3 }, Tie { start: 5, end: 7 }]
  }
}

test "reversing a copy leaves the original as it was" {
  var original = table_of_hires()
  var other = copy original
  other.reverse(0)
  original.insert(employee("Gus", "Art", ""))
  expect names(other) == "Cy Ann Ed Flo Bo Di" and names(original) == "Gus Bo Di Flo Cy Ann Ed"
}

unique type Ticket { seat: Int }

fn seat(ticket: Ticket) -> Int { ticket.seat }

test "records that can't be copied can be reversed" {
  var ordering = Ordering<Ticket>([Ticket { seat: 1 }, Ticket { seat: 2 }])
  ordering.then_by("seat", seat)
  ordering.reverse(0)
  expect ordering.at(0).seat == 2 and ordering.at(1).seat == 1
}

fn grade(pupil: (Text, Int?)) -> Int? { pupil.1 }

test "reversing the only key leaves tied rows in input order, and missing values at their end" {
  var ordering = Ordering<(Text, Int?)>([("Ann", 1), ("Bo", 1), ("Cy", 2), ("Di", none)])
  ordering.then_by_optional("grade", grade, missing: :last)
  ordering.reverse(0)
  expect ordering.sorted().map(pupil => pupil.0) == ["Cy", "Ann", "Bo", "Di"]
}

test "reversing a key that's missing for everyone leaves the next key's order" {
  var ordering = Ordering(["Cy", "Ann", "Bo"].map(who => employee(who, "Sales", "")))
  ordering.then_by_optional("hired", hired)
  ordering.then_by("name", name)
  expect ordering.reverse(0) == :descending and names(ordering) == "Ann Bo Cy"
  expect ordering.deciding_key(0, 2)?.index == 1
}
