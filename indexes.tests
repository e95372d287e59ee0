test "an input index follows its row through each renumbering, and isn't given out again" {
  var indexes = Indexes()
  indexes.renumber([1, 3], 5)
  indexes.renumber([1, 3], 4)
  expect List.filled_by(4, row => indexes.index_of(row)) == [3, 6, 7, 8]
  for index in -1..=8 { expect indexes.row_of(index) == [3, 6, 7, 8].find(index) }
}
