// Says which input index each row has. A row's number is its input index until the empty rows are
// dropped, and after that the two are still in the same order.

import ./rows { Row, rise_below }

pub type Indexes {
  // The input index of each row that was there when empty ones were last dropped.
  kept: List<Int> = [],
  // How many have ever been dropped. A later row's input index is higher by this much.
  dropped: Int = 0,
}
  claim @dropped >= 0 and rise_below(@kept, @kept.size + @dropped)

pub fn Indexes.new() -> Indexes {
  claim every row: Row { result.at(row) == row }
  claim result.counts_on_from(0)

  Indexes {}
}

// What `index_of` returns, for a row of any size.
pub spec fn Indexes.at(self, row: Row) -> Int {
  if 0 <= row < @kept.size { @kept[row] } else { row + @dropped }
}

// True if each row after this one has the next input index.
pub spec fn Indexes.counts_on_from(self, row: Row) -> Bool { row >= @kept.size }

// The inverse of `at`.
pub spec fn Indexes.find(self, index: Int) -> Row? {
  claim if result is some(row) { row >= 0 and @at(row) == index }
  claim every row: Row {
    if row >= 0 and @at(row) == index { result == row }
  }

  if index >= @kept.size + @dropped { index - @dropped } else { @kept.find(index) }
}

pub fn Indexes.index_of(self, row: Row) -> Int {
  claim result == @at(row)

  @kept.get(row) else (row + @dropped)
}

// Returns the row that has an input index, or that will have it. It's none if the row was dropped.
pub fn Indexes.row_of(self, index: Int) -> Row? {
  claim result == @find(index)

  if index >= @kept.size + @dropped { return index - @dropped }
  row = @kept.partition_point(other => other < index)
  if @kept.get(row) == index { row } else { none }
}

// Drops all of the `count` rows but these, which are numbered again from 0.
internal fn Indexes.renumber(edit self, rows: [Row], count: Size) {
  proved require rise_below(rows, count), rows.size <= count, @counts_on_from(count)
  claim every at, row in rows { @at(at) == (old self).at(row) }
  claim @counts_on_from(rows.size) and @at(rows.size) == (old self).at(count)

  self = Indexes { kept: rows.map(row => @index_of(row)), dropped: @dropped + count - rows.size }
}

// After `renumber`, an input index leads to the same row by its new number, unless that was
// dropped.
pub proof fn indexes_follow_rows(
  after: Indexes,
  before: Indexes,
  rows: [Row],
  count: Int,
  index: Int,
) {
  require rise_below(rows, count)
  require every at, row in rows { after.at(at) == before.at(row) }
  require after.counts_on_from(rows.size), before.counts_on_from(count)
  require after.at(rows.size) == before.at(count)
  claim if after.find(index) is some(at) and at < rows.size {
    before.find(index) == rows[at]
  } else {
    every row in rows { before.find(index) != row }
  }
}
