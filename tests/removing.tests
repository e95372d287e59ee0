import multisort { Ordering, Tie }
import ./helpers { input_indexes, itself, numbers }
import ./staff { employee, name, names, table_of_six }

test "a removed row's input index is never given out again" {
  var ordering = table_of_six()
  expect ordering.remove(4).name == "Ann"
  expect names(ordering) == "Di Bo Flo Cy Ed" and input_indexes(ordering) == [3, 1, 5, 2, 4]
  expect ordering.ties().is_empty() and ordering.deciding_key(3, 4)?.name == "hired"
  expect ordering.find(4) == 4 and ordering.find(each(0, 6, -1)) is none

  expect ordering.insert(employee("Gus", "Sales", "2021-03-01")) == 5
  expect ordering.input_index(5) == 6 and ordering.ties() == [Tie { start: 4, end: 6 }]
  expect ordering.find(0) is none
}

test "many removed records come back in the order asked" {
  var ordering = table_of_six()
  expect ordering.remove_all([]).is_empty() and names(ordering) == "Di Bo Flo Cy Ann Ed"
  expect ordering.remove_all([5, 0, 2]).map(name) == ["Ed", "Di", "Flo"]
  expect names(ordering) == "Bo Cy Ann" and ordering.deciding_key(0, 1)?.name == "department"
}

test "an emptied table keeps its keys" {
  var ordering = table_of_six()
  ordering.remove(5)
  ordering.then_by("name", name)
  ordering.remove_all([0, 1, 2, 3, 4])
  expect ordering.size() == 0 and ordering.ties().is_empty()

  positions =
    ordering.insert_all([employee("Jo", "Sales", ""), employee("Kit", "Sales", "2020-01-01")])
  expect positions == [1, 0] and input_indexes(ordering) == [7, 6]
  expect ordering.deciding_key(0, 1)?.name == "hired"
}

test "removing from a copy leaves the original as it was" {
  original = table_of_six()
  var other = copy original
  other.remove_all([0, 1, 2, 4])
  expect names(other) == "Cy Ed" and names(original) == "Di Bo Flo Cy Ann Ed"
  expect original.find(0) == 4 and original.deciding_key(0, 1)?.name == "hired"
}

test "a record that's none isn't taken for a removed one" {
  var ordering = Ordering<Int?>([none, 2, none])
  ordering.then_by_optional("number", itself)
  expect ordering.remove(1) is none
  expect ordering.sorted() == [2, none] and ordering.find(0) is none and ordering.find(2) == 1
}

test "a table that grew one row at a time can be cut to five, and grow again" {
  set_time_limit(120s)
  var ordering = Ordering<Int>([])
  ordering.then_by("number", itself)
  for number in 0..70_000 { expect ordering.insert(number) == number }
  ordering.remove_all(numbers(69_995))
  expect ordering.find(69_997) == 2
  expect ordering.insert(0) == 0 and ordering.input_index(0) == 70_000
}

test "a table with no keys can be edited, and stays in the order of its input indexes" {
  var ordering = Ordering<Int>([5, 3, 8])
  expect ordering.remove(1) == 3
  expect ordering.replace(0, 9) == 0
  expect ordering.insert(1) == 2
  expect ordering.sorted() == [9, 8, 1] and input_indexes(ordering) == [0, 2, 3]
  expect ordering.ties() == [Tie { start: 0, end: 3 }] and ordering.deciding_key(0, 2) is none
  ordering.then_by("number", itself)
  expect input_indexes(ordering) == [3, 2, 0]
}
