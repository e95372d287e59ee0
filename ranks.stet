// Stands a number in for each record, so that the proofs about sorting and inserting are just about
// numbers. Nothing here runs.

import ./cache { Row }
import ./criterion { Criterion, compare_by, later_keys_never_overrule }
import ./rule { Comparison }

// A rank for each row. A lower one goes first, and equal ones tie. It holds what the ranks are
// worked out from, because a proof-only value can't be made by calling a key, which might panic.
pub spec type Ranks<T> { chain: List<Criterion<T>>, records: List<T> }

pub spec fn Ranks.size(self) -> Int { @records.size }

pub spec fn Ranks.at(self, row: Row) -> Int {
  opaque

  record = @records.get(row) else return 0
  rank(@chain, @records, record)
}

pub spec fn Ranks.compare(self, a: Row, b: Row) -> Comparison {
  if @at(a) < @at(b) { :before } else if @at(a) == @at(b) { :tied } else { :after }
}

// The order of a stable sort: by rank, and then in input order.
pub spec fn Ranks.precedes(self, a: Row, b: Row) -> Bool {
  @at(a) < @at(b) or (@at(a) == @at(b) and a < b)
}

pub spec fn Ranks.orders(self, rows: [Row]) -> Bool { @orders_part(rows, 0, rows.size) }

pub spec fn Ranks.orders_part(self, rows: [Row], start: Int, end: Int) -> Bool {
  0 <= start <= end <= rows.size and every later in start..end {
    every earlier in start..later { @precedes(rows[earlier], rows[later]) }
  }
}

// True if the ranks never fall. Rows that tie may be in any order.
pub spec fn Ranks.rise(self, rows: [Row]) -> Bool {
  every later in 0..rows.size {
    every earlier in 0..later { @at(rows[earlier]) <= @at(rows[later]) }
  }
}

// True if `is_tied` says which rows have the same rank as the one before them.
pub spec fn Ranks.marks_ties(self, rows: [Row], is_tied: [Bool]) -> Bool {
  is_tied.size == rows.size and every at in 0..rows.size {
    is_tied[at] == (at > 0 and @at(rows[at - 1]) == @at(rows[at]))
  }
}

// True if the row at a position belongs after the one before it, and is rightly marked.
pub spec fn Ranks.is_in_place(self, rows: [Row], is_tied: [Bool], at: Int) -> Bool {
  0 < at < rows.size
    and at < is_tied.size
    and @precedes(rows[at - 1], rows[at])
    and is_tied[at] == (@at(rows[at - 1]) == @at(rows[at]))
}

pub spec fn Ranks.has_rows(self, rows: [Row]) -> Bool {
  every row in rows { 0 <= row < @size() }
}

// True if some other row has the same rank.
pub spec fn Ranks.is_tied(self, row: Row) -> Bool { @is_tied_among(row, @size()) }

// The same, counting only the first `count` rows of the input.
pub spec fn Ranks.is_tied_among(self, row: Row, count: Int) -> Bool {
  0 <= row < count and any other in 0..count { other != row and @at(other) == @at(row) }
}

// Returns a row that this one ties with.
pub spec fn Ranks.partner(self, row: Row) -> Row {
  require @is_tied(row)
  claim 0 <= result < @size() and result != row and @at(result) == @at(row)

  range_list(0, @size()).first_where(other => other != row and @at(other) == @at(row)) else row
}

// The ranks before and after one more key.
pub spec data Refinement<T> { coarse: Ranks<T>, fine: Ranks<T> }

// True if the key overrules none of the earlier ones.
pub spec fn Refinement.keeps_order(self) -> Bool {
  @fine.size() == @coarse.size() and every a in 0..@coarse.size() {
    every b in 0..@coarse.size() {
      if @coarse.at(a) < @coarse.at(b) { @fine.at(a) < @fine.at(b) }
    }
  }
}

pub proof fn has_each_row(rows: [Row], start: Int, end: Int) {
  require is_permutation(rows, range_list(start, end))
  claim every row in start..end { rows.has(row) } by {
    prove range_list(start, end)[row - start] == row
  }
}

pub proof fn neighbors_give_order<T>(ranks: Ranks<T>, rows: [Row]) {
  require every at in 1..rows.size { ranks.precedes(rows[at - 1], rows[at]) }
  claim ranks.orders(rows)
}

pub proof fn ties_are_neighbors<T>(ranks: Ranks<T>, rows: [Row], is_tied: [Bool], at: Int) {
  require is_permutation(rows, range_list(0, ranks.size())), 0 <= at < rows.size
  require ranks.orders(rows), ranks.marks_ties(rows, is_tied)
  claim ranks.is_tied(rows[at]) == (is_tied[at] or (at + 1 < rows.size and is_tied[at + 1]))
}

// A record's rank is the number of records that the chain puts before it.
pub spec fn ranks_by<T>(chain: [Criterion<T>], records: [T]) -> Ranks<T> {
  opaque

  claim result.size() == records.size
  claim every a in 0..records.size {
    every b in 0..records.size {
      result.compare(a, b) == compare_by(chain, records[a], records[b])
    }
  }

  prove every a in 0..records.size {
    every b in 0..records.size {
      (rank(chain, records, records[a]) < rank(chain, records, records[b]))
          == (compare_by(chain, records[a], records[b]) == :before)
        and (rank(chain, records, records[a]) == rank(chain, records, records[b]))
          == (compare_by(chain, records[a], records[b]) == :tied)
    }
  } by {
    ranks_follow_chain(chain, records, a, b)
  }

  ranks = Ranks { chain, records }
  prove every row, record in records { ranks.at(row) == rank(chain, records, record) } by {
    unfold ranks.at(row)
  }

  ranks
}

// True if `records` starts with `first`.
pub spec fn extends<T: Exact>(records: [T], first: [T]) -> Bool {
  first.size <= records.size and every row, record in first { identical(records[row], record) }
}

// New records change the old ones' ranks, but not how those compare.
pub proof fn more_records_keep_ranks<T>(chain: [Criterion<T>], first: [T], records: [T]) {
  spec before = ranks_by(chain, first)
  spec after = ranks_by(chain, records)

  require extends(records, first)

  claim every a in 0..first.size {
    every b in 0..first.size { after.compare(a, b) == before.compare(a, b) }
  }

  claim every row: Row { before.is_tied(row) == after.is_tied_among(row, first.size) }
}

// Rows that are sorted by a chain are sorted by its first `count` keys, whatever records are added.
pub proof fn first_keys_keep_order<T>(
  chain: [Criterion<T>],
  count: Int,
  first: [T],
  records: [T],
  rows: [Row],
) {
  require 0 <= count <= chain.size, extends(records, first)
  require ranks_by(chain, first).has_rows(rows), ranks_by(chain, first).orders(rows)
  claim ranks_by(chain[..count], records).rise(rows)

  prove every later in 0..rows.size {
    every earlier in 0..later {
      ranks_by(chain[..count], records).compare(rows[earlier], rows[later]) != :after
    }
  } by {
    later_keys_never_overrule(chain, count, first[rows[earlier]], first[rows[later]])
  }
}

spec fn rank<T>(chain: [Criterion<T>], records: [T], record: T) -> Int {
  records.count(other => compare_by(chain, other, record) == :before)
}

proof fn ranks_follow_chain<T>(chain: [Criterion<T>], records: [T], a: Row, b: Row) {
  require 0 <= a < records.size, 0 <= b < records.size

  spec comparison = compare_by(chain, records[a], records[b])
  claim (rank(chain, records, records[a]) < rank(chain, records, records[b]))
    == (comparison == :before)
  claim (rank(chain, records, records[a]) == rank(chain, records, records[b]))
    == (comparison == :tied)

  chain_is_consistent(chain, records[a], records[b], records[a])
  rank_rises(chain, records, records[a], records[b], a)
  rank_rises(chain, records, records[b], records[a], b)
}

// Whatever is before a is before b too, and a itself counts only for b.
proof fn rank_rises<T>(chain: [Criterion<T>], records: [T], a: T, b: T, row: Row) {
  claim if compare_by(chain, b, a) != :before { rank(chain, records, a) <= rank(chain, records, b) }
  claim if compare_by(chain, a, b) == :before
      and 0 <= row < records.size
      and identical(records[row], a) {
    rank(chain, records, a) < rank(chain, records, b)
  }

  if records.last() is some(last) {
    rank_rises(chain, records[..records.size - 1], a, b, row)
    chain_is_consistent(chain, last, b, a)
    chain_is_consistent(chain, a, b, a)
    chain_is_consistent(chain, a, a, a)
  }
}

proof fn chain_is_consistent<T>(chain: [Criterion<T>], a: T, b: T, c: T) {
  claim (compare_by(chain, a, b) == :before) == (compare_by(chain, b, a) == :after)
  claim (compare_by(chain, a, b) == :tied) == (compare_by(chain, b, a) == :tied)
  claim if compare_by(chain, a, c) == :before {
    compare_by(chain, a, b) == :before or compare_by(chain, b, c) == :before
  }

  if chain.size > 0 {
    earlier = chain[..chain.size - 1]
    chain_is_consistent(earlier, a, b, c)
    chain_is_consistent(earlier, a, c, b)
    chain_is_consistent(earlier, b, a, c)
    chain_is_consistent(earlier, b, c, a)
    chain_is_consistent(earlier, c, a, b)
    chain_is_consistent(earlier, c, b, a)
  }
}
