data Bird { name: Text, grams: Int? }

fn name(bird: Bird) -> Text? { bird.name }
fn grams(bird: Bird) -> Int? { bird.grams }

const birds: List<Bird?> = [
  Bird { name: "wren", grams: 9 },
  Bird { name: "heron", grams: 1500 },
  Bird { name: "dodo", grams: none },
]

const rising = Rule { direction: :ascending, missing: :last }

test "columns with values of different types share a list" {
  var columns: List<Column<Bird>> = [Column.new(name, rising), Column.new(grams, rising)]
  for edit column in columns { column.fill(birds, [0, 1, 2]) }
  expect columns.map(column => column.compare(0, 1)) == [:after, :before]
  expect columns.map(column => column.compare(2, 1)) == [:before, :after]
}

test "a column keeps the values that it had" {
  var column = Column.new(name, rising)
  column.fill(birds, [0, 1])

  // If row 0 were read again, it would now be the dodo.
  column.fill(birds.reversed(), [0, 2])
  expect column.compare(0, 2) == :tied
}

test "a row that's forgotten is filled from the record that's there now" {
  var column = Column.new(name, rising)
  column.fill(birds, [0, 1, 2])
  column.forget([0])
  column.fill(birds.reversed(), [0, 2])
  expect column.compare(0, 2) == :tied and column.compare(0, 1) == :before
}

test "a reversed column orders its values the other way, and leaves missing ones where they were" {
  var column = Column.new(grams, rising)
  column.fill(birds, [0, 1, 2])
  column.reverse()
  expect column.compare(0, 1) == :after and column.compare(0, 2) == :before
  expect column.is_missing(2) and not column.is_missing(0)
  column.reverse()
  expect column.compare(0, 1) == :before and column.compare(0, 2) == :before
}

test "a column stays reversed when it's filled" {
  var column = Column.new(name, rising)
  column.reverse()
  column.fill(birds, [0, 1])
  expect column.compare(0, 1) == :before
}

test "a column marks the rows that it and the earlier keys both tie with the one before" {
  var column = Column.new(grams, rising)
  column.fill(birds + birds, [0, 1, 2, 3, 5])

  // Row 4 has no value, and nothing needs it to.
  rows: List<Row> = [0, 3, 1, 4, 2, 5]
  expect column.narrow_ties(rows, [false, true, true, false, false, true])
    == [false, true, false, false, false, true]
  expect column.narrow_ties([0, 3], [false, false]) == [false, false]
}
