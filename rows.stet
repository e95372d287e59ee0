// Rows, and the terms in which every module's claims speak of them. Nothing here runs.

// A row is where a record is kept. Rows are in input order, and sorting doesn't change them.
pub type Row = Int

// The record in a row, or none if the row is empty or there's no such row.
pub spec fn record_in<T>(records: [T?], row: Row) -> T? {
  if 0 <= row < records.size { records[row] } else { none }
}

// The rows that hold a record, in input order.
pub spec fn held_rows<T>(records: [T?]) -> [Row] {
  claim identical(
    result.map(row => record_in(records, row)),
    records.filter(held => held is not none),
  )
  claim every row in result { record_in(records, row) is not none }
  claim every row, held in records { held is none or result.has(row) }
  claim every later, row in result {
    every earlier in 0..later { result[earlier] < row }
  }

  if records.size == 0 { return [] }
  last = records.size - 1
  held_rows(records[..last]) + if records[last] is none { [] } else { [last] }
}

// True if each record in `first` is in the same row of `records`.
pub spec fn extends<T>(records: [T?], first: [T?]) -> Bool {
  first.size <= records.size
    and every row, record in first { record is none or identical(records[row], record) }
}

// True if `after` is `before`, with no record in these rows.
pub spec fn are_emptied<T>(after: [T?], before: [T?], rows: [Row]) -> Bool {
  after.size == before.size and every row, held in after {
    identical(held, if rows.has(row) { none } else { before[row] })
  }
}

// True if the numbers are in `0..limit`, and each is higher than the last.
pub spec fn rise_below(numbers: [Int], limit: Int) -> Bool {
  every later, number in numbers {
    0 <= number < limit and every earlier in 0..later { numbers[earlier] < number }
  }
}

// True if `part` is the items that `whole` has at these indexes.
pub spec fn picks<Item: Exact>(part: [Item], whole: [Item], indexes: [Int]) -> Bool {
  part.size == indexes.size and every at, index in indexes {
    0 <= index < whole.size and identical(part[at], whole[index])
  }
}
