// Takes rows out of a sorted list, and closes the gaps.

import ./criterion { Criterion }
import ./ranks { Ranks, more_records_keep_ranks, ranks_by }
import ./rows { Row, are_emptied, held_rows, picks, record_in, rise_below }

// Removes the rows at the positions in `gone`, along with whether each tied with the one before it.
internal fn remove_rows<T>(
  edit rows: List<Row>,
  edit is_tied: List<Bool>,
  gone: [Int],
  ranks: ProofOnly<Ranks<T>>,
) {
  proved require ranks.orders(rows), ranks.marks_ties(rows, is_tied), rise_below(gone, rows.size)
  claim rows.size == old rows.size - gone.size
  claim every row in rows { (old rows).has(row) }
  claim every at, row in old rows { rows.has(row) == not gone.has(at) }
  claim ranks.orders(rows) and ranks.marks_ties(rows, is_tied)

  spec kept = others(gone, rows.size)
  untie_followers<T>(edit is_tied, gone, proof_only(rows), ranks)
  spec marked = is_tied
  close_gaps(edit rows, gone)
  close_gaps(edit is_tied, gone)
  proof picked_rows_keep_order(old rows, rows, kept, ranks)
  prove every at in 0..rows.size {
    is_tied[at] == (at > 0 and ranks.at(rows[at - 1]) == ranks.at(rows[at]))
  } by {
    prove is_tied[at] == ties_earlier(old rows, gone, ranks, kept[at])
    nearest_row_decides_tie(old rows, gone, kept, ranks, at)
  }
}

// A row ties with its new neighbor just if the tie ran through all the rows between them.
fn untie_followers<T>(
  edit is_tied: [Bool],
  gone: [Int],
  rows: ProofOnly<List<Row>>,
  ranks: ProofOnly<Ranks<T>>,
) {
  proved require ranks.orders(rows), ranks.marks_ties(rows, is_tied), rise_below(gone, rows.size)
  claim every at in 0..rows.size { is_tied[at] == ties_earlier(rows, gone, ranks, at) }

  for done, position in gone {
    invariant every at in 0..rows.size {
      is_tied[at] == ((old is_tied)[at] and (not gone[..done].has(at - 1) or is_tied[at - 1]))
    }

    if position + 1 < is_tied.size and not is_tied[position] { is_tied[position + 1] = false }
  }

  prove every at in 0..rows.size { is_tied[at] == ties_earlier(rows, gone, ranks, at) } by {
    tie_runs_through(rows, old is_tied, is_tied, gone, ranks, at)
  }
}

// True if the row at a position ties with an earlier one that isn't going.
spec fn ties_earlier<T>(rows: [Row], gone: [Int], ranks: Ranks<T>, at: Int) -> Bool {
  at < rows.size and any earlier in 0..at {
    not gone.has(earlier) and ranks.at(rows[earlier]) == ranks.at(rows[at])
  }
}

// Takes the records out of these rows.
internal fn take_records<T>(edit records: [T?], rows: [Row]) -> List<T> {
  proved require rows.all_distinct(row => row)
  claim are_emptied(records, old records, rows) and result.size == rows.size
  claim every at, record in result { identical(some(record), record_in(old records, rows[at])) }

  var taken = List<T>()
  for done, row in rows {
    invariant are_emptied(records, old records, rows[..done]) and taken.size == done
    invariant every at, record in taken {
      identical(some(record), record_in(old records, rows[at]))
    }

    taken.push(records[row].take() else panic("a row that has a position holds a record"))
  }

  taken
}

// Closes up the records, and gives `rows` their new numbers. Returns the old number of each new
// row.
internal fn drop_empty_rows<T>(edit records: List<T?>, edit rows: List<Row>) -> List<Row> {
  proved require every row in rows { record_in(records, row) is not none }
  claim result == held_rows(old records) and picks(records, old records, result)
  claim picks(old rows, result, rows)

  var kept = List<Row>(), new_rows = List<Row>()
  for row, record in records {
    invariant kept == held_rows(records[..row]) and new_rows.size == row
    invariant every earlier in 0..row {
      records[earlier] is none or kept.get(new_rows[earlier]) == earlier
    }

    new_rows.push(kept.size)
    if record is not none { kept.push(row) }
  }

  rows = rows.map(row => new_rows[row])
  records.retain(record => record is not none)
  records.shrink_to_fit()
  kept
}

// The rows that are left when some are emptied are still in order, with the same ties.
pub proof fn emptying_keeps_order<T>(
  chain: [Criterion<T>],
  records: [T?],
  old_records: [T?],
  leaving: [Row],
  rows: [Row],
  old_rows: [Row],
  is_tied: [Bool],
) {
  spec before = ranks_by(chain, old_records)
  spec after = ranks_by(chain, records)

  require are_emptied(records, old_records, leaving), before.has_just(old_rows)
  require every row in rows { old_rows.has(row) }
  require every row in old_rows { rows.has(row) != leaving.has(row) }
  require before.orders(rows), before.marks_ties(rows, is_tied)

  claim after.has_just(rows) and after.orders(rows) and after.marks_ties(rows, is_tied)

  prove after.has_just(rows)
  more_records_keep_ranks(chain, records, old_records)
  prove every a in rows {
    every b in rows { after.compare(a, b) == before.compare(a, b) }
  }
}

// The same, when just the rows in `kept` are left, and are numbered again from 0.
pub proof fn renumbering_keeps_order<T>(
  chain: [Criterion<T>],
  records: [T?],
  old_records: [T?],
  kept: [Row],
  rows: [Row],
  old_rows: [Row],
  is_tied: [Bool],
) {
  spec before = ranks_by(chain, old_records)
  spec after = ranks_by(chain, records)

  require picks(records, old_records, kept), picks(old_rows, kept, rows)
  require rise_below(kept, old_records.size), before.has_just(old_rows)
  require before.orders(old_rows), before.marks_ties(old_rows, is_tied)

  claim after.has_just(rows) and after.orders(rows) and after.marks_ties(rows, is_tied)

  renumbering_keeps_comparisons(chain, records, old_records, kept, rows, old_rows)
}

// The converse: rows that are in order by their new numbers are in order by their old ones.
pub proof fn old_numbers_keep_order<T>(
  chain: [Criterion<T>],
  records: [T?],
  old_records: [T?],
  kept: [Row],
  rows: [Row],
  old_rows: [Row],
  is_tied: [Bool],
) {
  spec before = ranks_by(chain, old_records)
  spec after = ranks_by(chain, records)

  require picks(records, old_records, kept), picks(old_rows, kept, rows)
  require rise_below(kept, old_records.size)
  require every row, held in old_records { held is none or kept.has(row) }
  require after.has_just(rows), after.orders(rows), after.marks_ties(rows, is_tied)

  claim before.has_just(old_rows)
    and before.orders(old_rows)
    and before.marks_ties(old_rows, is_tied)

  renumbering_keeps_comparisons(chain, records, old_records, kept, rows, old_rows)
}

proof fn renumbering_keeps_comparisons<T>(
  chain: [Criterion<T>],
  records: [T?],
  old_records: [T?],
  kept: [Row],
  rows: [Row],
  old_rows: [Row],
) {
  spec before = ranks_by(chain, old_records)
  spec after = ranks_by(chain, records)

  require picks(records, old_records, kept), picks(old_rows, kept, rows)
  require rise_below(kept, old_records.size), after.has_rows(rows)

  claim every a in 0..rows.size {
    every b in 0..rows.size {
      after.compare(rows[a], rows[b]) == before.compare(old_rows[a], old_rows[b])
        and (rows[a] < rows[b]) == (old_rows[a] < old_rows[b])
    }
  }
}

// Removes the item at each of these positions. No other item moves twice.
fn close_gaps<Item: Plain>(edit items: List<Item>, gone: [Int]) {
  proved require rise_below(gone, items.size)
  claim picks(items, old items, others(gone, old items.size))

  for earlier, position in gone {
    spec next = gone.get(earlier) else items.size

    invariant items.size == old items.size and earlier <= next
    invariant rise_below(gone[..earlier], next)
    invariant picks(items[..next - earlier], old items, others(gone[..earlier], next))
    invariant every at in next..items.size { identical(items[at], (old items)[at]) }

    end = gone.get(earlier + 1) else items.size
    items.copy_items(position + 1, position - earlier, end - position - 1)
    prove others(gone[..earlier + 1], end)
      == others(gone[..earlier], position) + range_list(position + 1, end)
  }

  items.truncate(items.size - gone.size)
}

// The numbers in `0..limit` that aren't in `gone`.
spec fn others(gone: [Int], limit: Int) -> [Int] {
  require limit >= 0, rise_below(gone, limit)
  claim result.size == limit - gone.size and rise_below(result, limit)
  claim every number in 0..limit { result.has(number) != gone.has(number) }

  last = gone.last() else return range_list(0, limit)
  others(gone[..gone.size - 1], last) + range_list(last + 1, limit)
}

proof fn picked_rows_keep_order<T>(before: [Row], rows: [Row], kept: [Int], ranks: Ranks<T>) {
  require ranks.orders(before), rise_below(kept, before.size), picks(rows, before, kept)
  claim ranks.orders(rows)
  claim every row in rows { before.has(row) }
  claim every at, row in before { rows.has(row) == kept.has(at) }
}

proof fn tie_runs_through<T>(
  rows: [Row],
  was_tied: [Bool],
  is_tied: [Bool],
  gone: [Int],
  ranks: Ranks<T>,
  at: Int,
) {
  require ranks.orders(rows), ranks.marks_ties(rows, was_tied)
  require is_tied.size == rows.size, 0 <= at < rows.size
  require every each in 0..rows.size {
    is_tied[each] == (was_tied[each] and (not gone.has(each - 1) or is_tied[each - 1]))
  }

  claim is_tied[at] == ties_earlier(rows, gone, ranks, at)
  decreases at

  if at > 0 {
    tie_runs_through(rows, was_tied, is_tied, gone, ranks, at - 1)
  }
}

proof fn nearest_row_decides_tie<T>(
  rows: [Row],
  gone: [Int],
  kept: [Int],
  ranks: Ranks<T>,
  at: Int,
) {
  require ranks.orders(rows), rise_below(kept, rows.size), 0 <= at < kept.size
  require every number in 0..rows.size { kept.has(number) != gone.has(number) }
  claim ties_earlier(rows, gone, ranks, kept[at])
    == (at > 0 and ranks.at(rows[kept[at - 1]]) == ranks.at(rows[kept[at]]))
}
