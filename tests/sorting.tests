import multisort { DecidingKey, Direction, Missing, Ordering, Tie }
import unicode
import ./helpers { input_indexes, itself }
import ./staff { Employee, department, hired, name, names, staff, staff_table }

test "by department, then by newest hire, with blank dates last" {
  ordering = staff_table()
  expect names(ordering) == "Di Bo Gus Flo Cy Ann Ed"
  expect ordering.ties() == [Tie { start: 1, end: 3 }, Tie { start: 5, end: 7 }]
  expect ordering.at(3).name == "Flo" and ordering.input_index(3) == 5
}

test "each key refines only the groups that are still tied" {
  var ordering = Ordering(staff())
  expect names(ordering) == "Ann Bo Cy Di Ed Flo Gus"
  expect ordering.ties() == [Tie { start: 0, end: 7 }]

  ordering.then_by("department", department, :descending)
  expect names(ordering) == "Ann Cy Ed Flo Bo Di Gus"
  expect ordering.ties() == [Tie { start: 0, end: 3 }, Tie { start: 4, end: 7 }]

  ordering.then_by("name", name, :descending)
  expect names(ordering) == "Ed Cy Ann Flo Gus Di Bo"
  expect ordering.ties().is_empty()
}

test "the deciding key is the first one on which two rows differ" {
  ordering = staff_table()  // Di Bo Gus | Flo | Cy Ann Ed
  expect ordering.deciding_key(0, 6) == DecidingKey { index: 0, name: "department" }
  expect ordering.deciding_key(0, 2) == DecidingKey { index: 1, name: "hired" }
  expect ordering.deciding_key(6, 4) == DecidingKey { index: 1, name: "hired" }
  expect ordering.deciding_key(1, 2) is none

  // Flo's date was never computed, since nobody else is in Legal.
  expect ordering.deciding_key(3, 4)?.name == "department"
  expect ordering.deciding_key(3, 3) is none
}

test "an input index leads to its record's position, if it was ever given out" {
  ordering = staff_table()  // Di Bo Gus | Flo | Cy Ann Ed
  expect List.filled_by(7, index => ordering.find(index) else -1) == [5, 1, 4, 0, 6, 3, 2]
  expect ordering.find(each(Int.min_value(), -1, 7, Int.max_value())) is none
}

fn by_date(direction: Direction, missing: Missing) -> Text {
  var ordering = Ordering(staff())
  ordering.then_by_optional("hired", hired, direction, missing)
  names(ordering)
}

// Ann and Ed tie, as do Bo and Gus, whose dates are missing.
test by_date {
  :ascending, :first  => "Bo Gus Di Flo Ann Ed Cy"
  :ascending, :last   => "Di Flo Ann Ed Cy Bo Gus"
  :descending, :first => "Bo Gus Cy Ann Ed Flo Di"
  :descending, :last  => "Cy Ann Ed Flo Di Bo Gus"
}

fn forbidden(_employee: Employee) -> Int { panic("this key isn't needed") }

test "no key is computed for one record or none" {
  count = each(0, 1)
  var ordering = Ordering(copy staff()[..count])
  ordering.then_by("forbidden", forbidden)
  expect ordering.size() == count and ordering.ties().is_empty()
}

test "a NaN goes with the missing values, and leaves the numbers in order" {
  nan = 0.0 / 0.0
  var ordering = Ordering<F64>([2.0, nan, -0.0, F64.infinity(), nan, 0.0, 1.0])
  ordering.then_by("reading", itself, :descending, missing: :first)
  expect input_indexes(ordering) == [1, 4, 3, 0, 6, 2, 5]
  expect ordering.ties() == [Tie { start: 0, end: 2 }, Tie { start: 5, end: 7 }]
}

fn if_positive(reading: F64) -> F64? {
  if reading > 0.0 { reading } else { none }
}

test "by default a key ascends, with missing values last" {
  var ordering = Ordering<F64>([2.0, 0.0 / 0.0, 1.0])
  if each(false, true) {
    ordering.then_by("reading", itself)
  } else {
    ordering.then_by_optional("reading", if_positive)
  }

  expect input_indexes(ordering) == [2, 0, 1]
}

unique type Word { text: Str }

fn shape(word: Word) -> (Int, Text) { (word.text.size, word.text.lower_ascii()) }

test "records may borrow and needn't be copied, and a key may be a tuple" {
  line = "pear Fig apple date"
  var ordering = Ordering(line.words().map(text => Word { text }))
  ordering.then_by("shape", shape)
  expect List.filled_by(4, at => ordering.at(at).text) == ["Fig", "date", "pear", "apple"]
}

fn distance(number: Int, origin: Int) -> Int { (number - origin).abs() }

test "two keys may have the same name, and their indexes tell them apart" {
  var ordering = Ordering<Int>([7, 13, 9, 11, 10])
  ordering.then_by("distance", distance(_, 10))
  ordering.then_by("distance", distance(_, 20))
  expect ordering.sorted() == [10, 11, 9, 13, 7] and ordering.ties().is_empty()
  expect ordering.deciding_key(0, 1) == DecidingKey { index: 0, name: "distance" }
  expect ordering.deciding_key(1, 2) == DecidingKey { index: 1, name: "distance" }
  ordering.reverse(1)
  expect ordering.sorted() == [10, 9, 11, 7, 13]
}

fn lower_case(text: Text) -> Text { unicode.lower(text) }

test "texts compare by their bytes, unless the key puts them in lower case" {
  texts: List<Text> = ["bob", "Émile", "Zoe", "adam", "Bob"]
  var by_bytes = Ordering(texts), by_letters = Ordering(texts)
  by_bytes.then_by("text", itself)
  expect by_bytes.sorted() == ["Bob", "Zoe", "adam", "bob", "Émile"] and by_bytes.ties().is_empty()
  by_letters.then_by("text", lower_case)
  expect by_letters.sorted() == ["adam", "bob", "Bob", "Zoe", "Émile"]
  expect by_letters.ties() == [Tie { start: 1, end: 3 }]
}
