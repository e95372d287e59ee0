import multisort { Ordering, Tie }
import ./helpers { input_indexes }
import ./staff { employee, names, table_of_six }

test "a replacement stands by the old record's input index among those that it ties with" {
  var ordering = table_of_six()
  expect ordering.replace(3, employee("Cy", "Sales", "2021-03-01")) == 4
  expect names(ordering) == "Di Bo Flo Ann Cy Ed"
  expect ordering.ties() == [Tie { start: 3, end: 6 }]
  expect ordering.input_index(4) == 2 and ordering.find(2) == 4
}

test "a replacement may start a tie" {
  var ordering = table_of_six()
  expect ordering.replace(4, employee("Ann", "Design", "2019-11-30")) == 0
  expect names(ordering) == "Ann Di Bo Flo Cy Ed"
  expect ordering.ties() == [Tie { start: 0, end: 2 }]
}

test "a replacement goes where the keys now put it" {
  var ordering = table_of_six()
  expect ordering.replace(1, employee("Bo", "Legal", "")) == 2
  expect names(ordering) == "Di Flo Bo Cy Ann Ed"
  expect ordering.insert(employee("Hal", "Design", "2022-01-01")) == 0
}

test "a replacement may stay where it is" {
  var ordering = table_of_six()
  flo = employee("Flo", "Legal", "2025-01-01")
  expect ordering.replace(2, flo) == 2 and ordering.at(2) == flo
}

test "many replacements are one change, and their positions come back in the order asked" {
  var ordering = table_of_six()
  expect ordering.replace_all([]).is_empty() and names(ordering) == "Di Bo Flo Cy Ann Ed"

  di = employee("Di", "Legal", "2019-11-30")
  expect ordering.replace_all([(0, di), (2, employee("Flo", "Design", ""))]) == [2, 1]
  expect names(ordering) == "Bo Flo Di Cy Ann Ed" and input_indexes(ordering) == [1, 5, 3, 2, 0, 4]
  expect ordering.ties() == [Tie { start: 0, end: 2 }, Tie { start: 4, end: 6 }]
}

unique type Badge { holder: Str }

fn holder(badge: Badge) -> Text { badge.holder }

test "records that borrow, and can't be copied, can be replaced and removed" {
  line: Text = "Bo Cy Ann"
  var ordering = Ordering(line[..5].words().map(word => Badge { holder: word }))
  ordering.then_by("holder", holder)
  ordering.insert(Badge { holder: "Di" })
  expect ordering.replace(2, Badge { holder: line[6..] }) == 0
  expect ordering.replace_all([(1, Badge { holder: "Ed" })]) == [2]
  expect ordering.remove(0).holder == "Ann" and ordering.find(0) == 1
  expect ordering.remove_all([1, 0]).map(holder) == ["Ed", "Cy"]
}
