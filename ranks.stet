// Stands a number in for each record, so that the proofs about sorting and inserting are just about
// numbers. Nothing here runs.

import ./criterion { Criterion, compare_by, later_keys_never_overrule }
import ./rows { Row, extends, held_rows, record_in }
import ./rule { Comparison }

// A rank for each row. A lower one goes first, and equal ones tie. It holds what the ranks are
// worked out from, because a proof-only value can't be made by calling a key, which might panic.
pub spec type Ranks<T> { chain: List<Criterion<T>>, pub readonly records: List<T?> }

pub spec fn Ranks.size(self) -> Int { @records.size }

// True if the row holds a record. Only such a row's rank means anything.
pub spec fn Ranks.has(self, row: Row) -> Bool { record_in(@records, row) is not none }

// Compares the records in two rows, or returns none if either has none.
pub spec fn compare_in<T>(chain: [Criterion<T>], records: [T?], a: Row, b: Row) -> Comparison? {
  compare_by(chain, try record_in(records, a), try record_in(records, b))
}

pub spec fn Ranks.at(self, row: Row) -> Int {
  opaque

  record = record_in(@records, row) else return 0
  rank(@chain, @records, record)
}

pub spec fn Ranks.compare(self, a: Row, b: Row) -> Comparison {
  if @at(a) < @at(b) { :before } else if @at(a) == @at(b) { :tied } else { :after }
}

// The order of a stable sort: by rank, and then in input order.
pub spec fn Ranks.precedes(self, a: Row, b: Row) -> Bool {
  @at(a) < @at(b) or (@at(a) == @at(b) and a < b)
}

pub spec fn Ranks.orders(self, rows: [Row]) -> Bool { @orders_part(rows, 0, rows.size) }

pub spec fn Ranks.orders_part(self, rows: [Row], start: Int, end: Int) -> Bool {
  0 <= start <= end <= rows.size and every later in start..end {
    every earlier in start..later { @precedes(rows[earlier], rows[later]) }
  }
}

// True if the ranks never fall. Rows that tie may be in any order.
pub spec fn Ranks.rise(self, rows: [Row]) -> Bool {
  every later in 0..rows.size {
    every earlier in 0..later { @at(rows[earlier]) <= @at(rows[later]) }
  }
}

// True if `is_tied` says which rows have the same rank as the one before them.
pub spec fn Ranks.marks_ties(self, rows: [Row], is_tied: [Bool]) -> Bool {
  is_tied.size == rows.size and every at in 0..rows.size {
    is_tied[at] == (at > 0 and @at(rows[at - 1]) == @at(rows[at]))
  }
}

// True if the row at a position belongs after the one before it, and is rightly marked.
pub spec fn Ranks.is_in_place(self, rows: [Row], is_tied: [Bool], at: Int) -> Bool {
  0 < at < rows.size
    and at < is_tied.size
    and @precedes(rows[at - 1], rows[at])
    and is_tied[at] == (@at(rows[at - 1]) == @at(rows[at]))
}

pub spec fn Ranks.has_rows(self, rows: [Row]) -> Bool {
  every row in rows { @has(row) }
}

// True if these are all the rows that hold a record, and no others.
pub spec fn Ranks.has_just(self, rows: [Row]) -> Bool {
  @has_rows(rows) and every row in 0..@size() {
    if @has(row) { rows.has(row) }
  }
}

// True if these are two different records with the same rank.
pub spec fn Ranks.ties(self, a: Row, b: Row) -> Bool {
  a != b and @has(a) and @has(b) and @at(a) == @at(b)
}

pub spec fn Ranks.is_tied(self, row: Row) -> Bool {
  any other in 0..@size() { @ties(row, other) }
}

// The same, counting only these rows.
pub spec fn Ranks.is_tied_among(self, row: Row, rows: [Row]) -> Bool {
  rows.has(row) and any other in rows { @ties(row, other) }
}

// Returns a row that this one ties with.
pub spec fn Ranks.partner(self, row: Row) -> Row {
  require @is_tied(row)
  claim @ties(row, result)

  range_list(0, @size()).first_where(other => @ties(row, other)) else row
}

// The ranks before and after one more key.
pub spec data Refinement<T> { coarse: Ranks<T>, fine: Ranks<T> }

// True if the key overrules none of the earlier ones.
pub spec fn Refinement.keeps_order(self) -> Bool {
  identical(@fine.records, @coarse.records) and every a in 0..@coarse.size() {
    every b in 0..@coarse.size() {
      if @coarse.has(a) and @coarse.has(b) and @coarse.at(a) < @coarse.at(b) {
        @fine.at(a) < @fine.at(b)
      }
    }
  }
}

pub proof fn neighbors_give_order<T>(ranks: Ranks<T>, rows: [Row]) {
  require every at in 1..rows.size { ranks.precedes(rows[at - 1], rows[at]) }
  claim ranks.orders(rows)
}

pub proof fn ties_are_neighbors<T>(ranks: Ranks<T>, rows: [Row], is_tied: [Bool], at: Int) {
  require ranks.has_just(rows), 0 <= at < rows.size
  require ranks.orders(rows), ranks.marks_ties(rows, is_tied)
  claim ranks.is_tied(rows[at]) == (is_tied[at] or (at + 1 < rows.size and is_tied[at + 1]))
}

pub proof fn rows_hold_every_record<T>(ranks: Ranks<T>, rows: [Row]) {
  require ranks.has_just(rows), ranks.orders(rows)
  claim is_permutation(rows, held_rows(ranks.records))
  claim is_permutation(
    rows.map(row => record_in(ranks.records, row)),
    ranks.records.filter(held => held is not none),
  )

  held = held_rows(ranks.records)
  prove every row in rows + held { rows.count_of(row) == held.count_of(row) } by {
    // Neither list repeats a row, and they have the same ones.
    counted_once(rows, row)
    counted_once(held, row)
  }
}

proof fn counted_once(rows: [Row], row: Row) {
  require rows.all_distinct(it => it)
  claim rows.count_of(row) == if rows.has(row) { 1 } else { 0 }
}

// A record's rank is the number of records that the chain puts before it.
pub spec fn ranks_by<T>(chain: [Criterion<T>], records: [T?]) -> Ranks<T> {
  opaque

  claim identical(result.records, records)
  claim every a in 0..records.size {
    every b in 0..records.size {
      if result.has(a) and result.has(b) {
        result.compare(a, b) == compare_in(chain, records, a, b)
      }
    }
  }

  ranks = Ranks { chain, records }
  prove every a in 0..records.size {
    every b in 0..records.size {
      if ranks.has(a) and ranks.has(b) { ranks.compare(a, b) == compare_in(chain, records, a, b) }
    }
  } by {
    ranks_follow_chain(ranks, a, b)
  }

  ranks
}

// New records change the old ones' ranks, but not how those compare.
pub proof fn more_records_keep_ranks<T>(chain: [Criterion<T>], first: [T?], records: [T?]) {
  spec before = ranks_by(chain, first)
  spec after = ranks_by(chain, records)

  require extends(records, first)

  claim every a in 0..first.size {
    every b in 0..first.size {
      if before.has(a) and before.has(b) { after.compare(a, b) == before.compare(a, b) }
    }
  }
}

// Rows that are sorted by a chain are sorted by its first `count` keys, whatever records are added.
pub proof fn first_keys_keep_order<T>(
  chain: [Criterion<T>],
  count: Int,
  first: [T?],
  records: [T?],
  rows: [Row],
) {
  require 0 <= count <= chain.size, extends(records, first)
  require ranks_by(chain, first).has_rows(rows), ranks_by(chain, first).orders(rows)
  claim ranks_by(chain[..count], records).rise(rows)

  prove every later in 0..rows.size {
    every earlier in 0..later {
      ranks_by(chain[..count], records).compare(rows[earlier], rows[later]) != :after
    }
  } by {
    first_keys_decide(chain, count, first, rows[earlier], rows[later])
  }
}

pub proof fn no_keys_tie_all<T>(chain: [Criterion<T>], records: [T?]) {
  spec ranks = ranks_by(chain, records)

  require chain.is_empty()

  claim every a in 0..records.size {
    every b in 0..records.size {
      if ranks.has(a) and ranks.has(b) { ranks.at(a) == ranks.at(b) }
    }
  }
}

// One more key decides between two records just if the earlier ones tie them.
pub proof fn next_key_decides<T>(
  earlier: [Criterion<T>],
  next: Criterion<T>,
  records: [T?],
  a: Row,
  b: Row,
) {
  spec was = ranks_by(earlier, records).compare(a, b)
  claim if record_in(records, a) is some(x) and record_in(records, b) is some(y) {
    ranks_by(earlier + [next], records).compare(a, b)
      == if was == :tied { next.compare(x, y) } else { was }
  }
}

// `later_keys_never_overrule`, for the records in two rows.
pub proof fn first_keys_decide<T>(
  chain: [Criterion<T>],
  count: Int,
  records: [T?],
  a: Row,
  b: Row,
) {
  require 0 <= count <= chain.size
  claim compare_in(chain[..count], records, a, b) == :tied
    or compare_in(chain, records, a, b) == compare_in(chain[..count], records, a, b)

  // If either row is empty, both comparisons are none.
  if record_in(records, a) is some(x) and record_in(records, b) is some(y) {
    later_keys_never_overrule(chain, count, x, y)
  }
}

spec fn rank<T>(chain: [Criterion<T>], records: [T?], record: T) -> Int {
  records.count(held => held is some(other) and compare_by(chain, other, record) == :before)
}

proof fn ranks_follow_chain<T>(ranks: Ranks<T>, a: Row, b: Row) {
  require ranks.has(a), ranks.has(b)
  claim ranks.compare(a, b) == compare_in(ranks.chain, ranks.records, a, b)

  if ranks.records[a] is some(x) and ranks.records[b] is some(y) {
    chain_is_consistent(ranks.chain, x, y, x)
    rank_rises(ranks.chain, ranks.records, x, y, a)
    rank_rises(ranks.chain, ranks.records, y, x, b)
  }
}

// Whatever is before a is before b too, and a itself counts only for b.
proof fn rank_rises<T>(chain: [Criterion<T>], records: [T?], a: T, b: T, row: Row) {
  claim if compare_by(chain, b, a) != :before { rank(chain, records, a) <= rank(chain, records, b) }
  claim if compare_by(chain, a, b) == :before and identical(record_in(records, row), some(a)) {
    rank(chain, records, a) < rank(chain, records, b)
  }

  if records.size > 0 {
    rank_rises(chain, records[..records.size - 1], a, b, row)
    if records[records.size - 1] is some(last) { chain_is_consistent(chain, last, b, a) }
    chain_is_consistent(chain, a, b, a)
    chain_is_consistent(chain, a, a, a)
  }
}

proof fn chain_is_consistent<T>(chain: [Criterion<T>], a: T, b: T, c: T) {
  claim (compare_by(chain, a, b) == :before) == (compare_by(chain, b, a) == :after)
  claim (compare_by(chain, a, b) == :tied) == (compare_by(chain, b, a) == :tied)
  claim if compare_by(chain, a, c) == :before {
    compare_by(chain, a, b) == :before or compare_by(chain, b, c) == :before
  }

  if chain.size > 0 {
    earlier = chain[..chain.size - 1]
    chain_is_consistent(earlier, a, b, c)
    chain_is_consistent(earlier, a, c, b)
    chain_is_consistent(earlier, b, a, c)
    chain_is_consistent(earlier, b, c, a)
    chain_is_consistent(earlier, c, a, b)
    chain_is_consistent(earlier, c, b, a)
  }
}
