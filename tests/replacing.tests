import multisort { Ordering, Tie }
import ./helpers { input_indexes, itself, numbers }
import ./staff { employee, names, table_of_six }

test "a replacement stands by the old record's input index among those that it ties with" {
  var ordering = table_of_six()
  expect ordering.replace(3, employee("Cy", "Sales", "2021-03-01")) == 4
  expect names(ordering) == "Di Bo Flo Ann Cy Ed"
  expect ordering.ties() == [Tie { start: 3, end: 6 }]
  expect ordering.input_index(4) == 2 and ordering.find(2) == 4
}

test "a replacement may start a tie" {
  var ordering = table_of_six()
  expect ordering.replace(4, employee("Ann", "Design", "2019-11-30")) == 0
  expect names(ordering) == "Ann Di Bo Flo Cy Ed"
  expect ordering.ties() == [Tie { start: 0, end: 2 }]
}

test "a replacement goes where the keys now put it" {
  var ordering = table_of_six()
  expect ordering.replace(1, employee("Bo", "Legal", "")) == 2
  expect names(ordering) == "Di Flo Bo Cy Ann Ed"
  expect ordering.insert(employee("Hal", "Design", "2022-01-01")) == 0
}

test "a replacement may stay where it is" {
  var ordering = table_of_six()
  flo = employee("Flo", "Legal", "2025-01-01")
  expect ordering.replace(2, flo) == 2 and ordering.at(2) == flo
}

test "many replacements are one change, and their positions come back in the order asked" {
  var ordering = table_of_six()
  expect ordering.replace_all([]).is_empty() and names(ordering) == "Di Bo Flo Cy Ann Ed"

  di = employee("Di", "Legal", "2019-11-30")
  expect ordering.replace_all([(0, di), (2, employee("Flo", "Design", ""))]) == [2, 1]
  expect names(ordering) == "Bo Flo Di Cy Ann Ed" and input_indexes(ordering) == [1, 5, 3, 2, 0, 4]
  expect ordering.ties() == [Tie { start: 0, end: 2 }, Tie { start: 4, end: 6 }]
}

unique type Badge { holder: Str }

fn holder(badge: Badge) -> Text { badge.holder }

test "records that borrow, and can't be copied, can be replaced and removed" {
  line: Text = "Bo Cy Ann"
  var ordering = Ordering(line[..5].words().map(word => Badge { holder: word }))
  ordering.then_by("holder", holder)
  ordering.insert(Badge { holder: "Di" })
  expect ordering.replace(2, Badge { holder: line[6..] }) == 0
  expect ordering.replace_all([(1, Badge { holder: "Ed" })]) == [2]
  expect ordering.remove(0).holder == "Ann" and ordering.find(0) == 1
  expect ordering.remove_all([1, 0]).map(holder) == ["Ed", "Cy"]
}

fn last_digit(number: Int) -> Int { number % 10 }

test "replacing a row of a copy, and giving the copy a key, leaves the original as it was" {
  var original = Ordering<Int>([21, 12, 11, 22])
  original.then_by("last digit", last_digit)
  var other = copy original
  expect other.replace(0, 32) == 1 and other.sorted() == [11, 32, 12, 22]
  other.then_by("number", itself)
  expect other.sorted() == [11, 12, 22, 32] and other.ties().is_empty()
  expect original.sorted() == [21, 11, 12, 22]
  expect original.ties() == [Tie { start: 0, end: 2 }, Tie { start: 2, end: 4 }]
}

// Rows 0, 32,768 and 65,536 are in pages that are rivals to be boxed (see cache.stet).
test "replacing rows that are far apart in a large table leaves its copy as it was" {
  set_time_limit(120s)
  var original = Ordering(numbers(70_000))
  original.then_by("number", itself)
  expect original.replace(0, 40_000) == 39_999
  other = copy original

  expect original.replace(32_767, 5) == 5
  expect original.replace(65_536, 5) == 6
  expect original.ties() == [Tie { start: 4, end: 7 }, Tie { start: 40_000, end: 40_002 }]
  expect input_indexes(original)[4..7] == [5, 32_768, 65_536] and original.find(0) == 40_000

  expect other.find(32_768) == 32_767 and other.ties() == [Tie { start: 39_999, end: 40_001 }]
}
