// Stable sorting by a chain of typed keys, each with its own direction and place for missing
// values.
//
// A position is a place in the sorted list, and an input index is a place in the order that the
// records were given. Both count from 0.
//
// This file has the public calls and their claims: first those that sort a table, then those that
// read it, and then those that change it. Their helpers are in the parts in ordering/.

pub module

part ordering/terms, ordering/sorting, ordering/comparing, ordering/editing, ordering/lemmas

import ./ask { ask_key }
import ./column { Column, drops_rows, filled_column_breaks_ties }
import ./criterion { Criterion, compare_by }
import ./indexes { Indexes, indexes_follow_rows }
import ./keys {
  NamedKey, adds_key, are_filled, are_same_keys, chain_of, follow_rows, have_same_values,
  last_is_lazy, names_of, reverse_key, stay_lazy,
}
import ./merge { merge_rows, positions_from, positions_of }
import ./placement { Place, Placement }
import ./ranks {
  Ranks, Refinement, compare_in, first_keys_decide, first_keys_keep_order, more_records_keep_ranks,
  neighbors_give_order, no_keys_tie_all, ranks_by, rows_hold_every_record, ties_are_neighbors,
}
import ./removal {
  drop_empty_rows, emptying_keeps_order, old_numbers_keep_order, remove_rows,
  renumbering_keeps_order, take_records,
}
import ./reversal { reversal_is_sound, reversal_of, reverse_groups, reverses }
import ./rows { Row, are_emptied, picks, record_in, rise_below }
import ./rule { Comparison, Rule }

pub type Direction = rule.Direction
pub type Missing = rule.Missing

// The positions from `start` up to but not including `end`, whose records tie on every key.
pub data Tie { start: Int, end: Int }

// One of an ordering's keys. The first one that was applied has the index 0.
pub data DecidingKey { index: Int, name: Text }

// Some records, sorted by the keys that have been applied so far.
pub type Ordering<T> {
  // These stay in input order, so a row is an index into them. A removed record leaves its row
  // empty, until `compact` drops it.
  records: List<T?>,
  indexes: Indexes,
  // The row at each position, and whether it ties with the one before it.
  rows: List<Row>,
  is_tied: List<Bool>,
  internal readonly keys: List<NamedKey<T>>,
}
  claim @is_tied.size == @rows.size and @indexes.counts_on_from(@records.size)
  // Every record is at a position, and by the next claim at only one.
  claim @ranks().has_just(@rows)
  // The rows are in the order of the keys, and those that tie are in input order.
  claim @ranks().orders(@rows)
  claim @ranks().marks_ties(@rows, @is_tied)
  // Each key has a value for the records that the earlier keys leave tied, and none that has gone.
  claim are_filled(@keys, @records)

// With no keys yet, the records are all tied, and so are in input order.
pub fn Ordering.new(take records: List<T>) -> Ordering<T> {
  claim identical(result.records, (old records).map(record => some(record)))
    and result.keys.is_empty()
  claim result.size() == old records.size and result.next_index() == old records.size
  claim every index: Int { identical(result.record_of(index), (old records).get(index)) }
  claim every a: T {
    every b: T { verdict(chain_of(result.keys), a, b) == :tied }
  }

  rows = List.filled_by(records.size, row => row)
  is_tied = List.filled_by(records.size, position => position > 0)
  var held = List<T?>()
  held.reserve(records.size)
  for record in take records { held.push(some(record)) }
  Ordering { records: held, indexes: Indexes(), rows, is_tied, keys: [] }
}

// Sorts each group of tied records by another key. `key` is called once for each record in such a
// group, and not for the others. A value that is or holds a NaN counts as missing.
pub fn Ordering.then_by<T, K: Ordered + Copy + Owned>(
  edit self,
  take name: Text,
  take key: fn(T) -> K,
  direction: Direction = :ascending,
  missing: Missing = :last,
) {
  spec rule = Rule { direction, missing }
  claim identical(@records, old @records) and adds_key(@keys, old @keys, name)
  claim @indexes == old @indexes and @size() == (old self).size() and last_is_lazy(@keys, @records)
  claim @keys.last() is some(added)
    and added.column.criterion.is_for(record => some(key(record)), rule)
  claim refines(chain_of(@keys), chain_of(old @keys), record => some(key(record)), rule)

  @then_by_optional(name, always_present(_, key), direction, missing)
}

// The same as `then_by`, for a key that returns none if a record's value is missing. Records whose
// values are missing tie with each other.
pub fn Ordering.then_by_optional<T, K: Ordered + Copy + Owned>(
  edit self,
  take name: Text,
  take key: fn(T) -> K?,
  direction: Direction = :ascending,
  missing: Missing = :last,
) {
  spec rule = Rule { direction, missing }
  claim identical(@records, old @records) and adds_key(@keys, old @keys, name)
  claim @indexes == old @indexes and @size() == (old self).size() and last_is_lazy(@keys, @records)
  claim @keys.last() is some(added) and added.column.criterion.is_for(key, rule)
  claim refines(chain_of(@keys), chain_of(old @keys), key, rule)

  @refine(name, Column.new(key, Rule { direction, missing }))
}

// Returns a copy of the records, in sorted order.
pub fn Ordering.sorted<T: Copy>(self) -> List<T> {
  claim is_permutation(
    result.map(record => some(record)),
    @records.filter(held => held is not none),
  )
  claim result.size == @size() and every position, record in result {
    identical(record, @at(position)) and identical(some(record), @record_of(@index_at(position)))
  }

  claim every b in 0..result.size {
    every a in 0..b {
      match verdict(chain_of(@keys), result[a], result[b]) {
        :before => true
        :tied => @index_at(a) < @index_at(b)
        :after => false
      }
    }
  }

  proof positions_follow_keys(self)
  proof rows_hold_every_record(@ranks(), @rows)
  sorted: List<T> = List.filled_by(@size(), position => @at(position))
  prove identical(sorted.map(record => some(record)), @rows.map(row => record_in(@records, row)))
  sorted
}

// Returns how many records it has now.
pub fn Ordering.size(self) -> Size { @rows.size }

// Returns the record at a position, without copying it.
pub fn Ordering.at(self, position: Int) -> read T {
  require 0 <= position < @size()

  @records[@rows[position]] else panic("a row that has a position holds a record")
}

// Says which of the records that were given is at a position. A record keeps its index for life.
pub fn Ordering.input_index(self, position: Int) -> Int {
  require 0 <= position < @size()
  claim result == @index_at(position)

  @indexes.index_of(@rows[position])
}

// Returns the position that the record with an input index is now at, or none if it was removed
// or the index was never given out. No key is computed.
pub fn Ordering.find(self, index: Int) -> Int? {
  claim (result is not none) == (@record_of(index) is not none)
  claim if result is some(position) { 0 <= position < @size() and @index_at(position) == index }

  row = try @indexes.row_of(index)
  if row >= @records.size or @records[row] is none { return none }
  spec ranks = @ranks()
  position = @rows.partition_point(other => @precedes(other, row))
  prove position == 0 or ranks.precedes(@rows[position - 1], row)
  prove position == @rows.size or not ranks.precedes(@rows[position], row)
  prove @rows.get(position) == row
  position
}

// Returns each group of two or more records that no key has separated, from first to last.
pub fn Ordering.ties(self) -> List<Tie> {
  claim every tie in result { 0 <= tie.start and tie.start + 2 <= tie.end <= @size() }
  claim every tie in result {
    every at in tie.start + 1..tie.end { @is_tied[at] }
  }

  // No group is cut short, left out or repeated.
  claim every tie in result {
    (tie.start == 0 or not @is_tied[tie.start]) and (tie.end == @size() or not @is_tied[tie.end])
  }

  claim every at in 1..@size() {
    if @is_tied[at] {
      any tie in result { tie.start < at < tie.end }
    }
  }

  claim every later in 0..result.size {
    every earlier in 0..later { result[earlier].end <= result[later].start }
  }

  // Two records are in the same group just if they tie on every key.
  claim every b in 0..@size() {
    every a in 0..b {
      (@compare(a, b, @keys.size) == :tied) == any tie in result { tie.start <= a and b < tie.end }
    }
  }

  var ties = List<Tie>(), start = 0
  for end in 1..@is_tied.size + 1 {
    invariant 0 <= start < end and (start == 0 or start == @size() or not @is_tied[start])
    invariant end <= @size() or start == @size()

    // Each tie so far is whole, and ends before the one that's being read.
    invariant every tie in ties {
      0 <= tie.start < tie.end <= start
        and (tie.start == 0 or not @is_tied[tie.start])
        and (tie.end == @size() or not @is_tied[tie.end])
    }

    if end < @is_tied.size and @is_tied[end] { continue }
    if end - start > 1 { ties.push(Tie { start, end }) }
    start = end
  }

  spec ranks = @ranks()

  prove every b in 0..@size() {
    every a in 0..b {
      (@compare(a, b, @keys.size) == :tied) == (ranks.at(@rows[a]) == ranks.at(@rows[b]))
    }
  }

  prove every b in 0..@size() {
    every a in 0..b {
      if ranks.at(@rows[a]) == ranks.at(@rows[b]) {
        any tie in ties { tie.start <= a and b < tie.end }
      }
    }
  } by {
    // The rows between them have that rank too.
    prove @is_tied[b]
  }

  ties
}

// Returns the first key on which the records at two positions differ, or none if they tie on every
// key. The positions may be in either order, and needn't be next to each other. No key is computed.
pub fn Ordering.deciding_key(self, a: Int, b: Int) -> DecidingKey? {
  require 0 <= a < @size(), 0 <= b < @size()
  claim (result is none) == (@compare(a, b, @keys.size) == :tied)
  claim if result is some(key) {
    0 <= key.index < @keys.size
      and key.name == @keys[key.index].name
      and @compare(a, b, key.index) == :tied
      and @compare(a, b, key.index + 1) != :tied
  }

  index = (try @first_difference(@rows[a], @rows[b])).key
  DecidingKey { index, name: @keys[index].name }
}

// Adds a record where the keys put it, after any that it ties with, and returns its position. The
// records after it move down, so use `insert_all` to add many.
pub fn Ordering.insert(edit self, take record: T) -> ignorable Int {
  claim identical(@records, old @records + [some(record)])
  claim @has_keys_of(old self)
  claim stay_lazy(@keys, old @keys, @records)
  claim @adds(old self, [record])
  claim 0 <= result < @size() and @index_at(result) == (old self).next_index()

  @insert_all([record])[0]
}

// Adds records as if they had been at the end of the input, and returns the position of each. No
// key is computed again, and an old record's is only computed if a new one is the first to tie with
// it.
pub fn Ordering.insert_all(edit self, take records: List<T>) -> ignorable List<Int> {
  claim identical(@records, old @records + (old records).map(record => some(record)))
  claim @has_keys_of(old self)
  claim stay_lazy(@keys, old @keys, @records)
  claim @adds(old self, old records) and result.size == old records.size
  claim every index, position in result {
    0 <= position < @size() and @index_at(position) == (old self).next_index() + index
  }

  if records.is_empty() { return [] }
  old_count = @records.size
  rows = List.filled_by(records.size, at => old_count + at)
  @records.reserve(records.size)
  for _ in rows { @records.push(none) }
  positions_from(@admit(rows, records), old_count)
}

// Takes out the record at a position, and returns it. The records after it move up, so use
// `remove_all` to take out many.
pub fn Ordering.remove(edit self, position: Int) -> ignorable T {
  require 0 <= position < @size()
  claim identical(result, (old self).at(position))
  claim @has_keys_of(old self) and @drops(old self, [position]) and @keeps_values_of(old self)

  var removed = @remove_all([position])
  removed.remove(0)
}

// Takes out the records at some positions, which may be in any order, and returns them in that
// order. It panics if a position is out of range or given twice. No key is computed.
pub fn Ordering.remove_all(edit self, positions: [Int]) -> ignorable List<T> {
  claim every position in positions { 0 <= position < (old self).size() }
  claim result.size == positions.size
  claim every at, record in result { identical(record, (old self).at(positions[at])) }
  claim @has_keys_of(old self) and @drops(old self, positions) and @keeps_values_of(old self)

  removed = @vacate(positions)

  // By now there have been more removals than there are rows to renumber, so each one's share of
  // the work is small.
  if @records.size > 2 * @size() { @compact() }
  removed
}

// Puts a record in place of the one at a position, and returns the position where the keys now put
// it. It takes over the old one's input index, and stands by that among any that it ties with.
pub fn Ordering.replace(edit self, position: Int, take record: T) -> ignorable Int {
  require 0 <= position < @size()
  claim 0 <= result < @size() and @index_at(result) == (old self).index_at(position)
  claim identical(@at(result), record)
  claim @has_keys_of(old self) and @renews(old self, [position])

  @replace_all([(position, record)])[0]
}

// Replaces the record at each position, all in one change, and returns the new positions in the
// order asked. It panics if a position is out of range or given twice. Keys are computed as for an
// insert.
pub fn Ordering.replace_all(edit self, take changes: List<(Int, T)>) -> ignorable List<Int> {
  claim every change in old changes { 0 <= change.0 < (old self).size() }
  claim @has_keys_of(old self)
  claim @renews(old self, (old changes).map(change => change.0)) and result.size == old changes.size
  claim every at, position in result {
    0 <= position < @size()
      and @index_at(position) == (old self).index_at((old changes)[at].0)
      and identical(@at(position), (old changes)[at].1)
  }

  if changes.is_empty() { return [] }
  positions = changes.map(change => change.0)
  rows = @rows_at(positions)
  var records = List<T>()
  for (_, record) in take changes { records.push(record) }
  spec arrivals = records
  prove identical(arrivals, (old changes).map(change => change.1))

  // All the old records go first, so that none of them can cause a key to be computed.
  _ = @vacate(positions)
  spec vacated = self
  moved_to = positions_of(@admit(rows, records), rows)
  prove every at, position in moved_to { @rows.get(position) == rows[at] }
  prove every at, row in rows {
    identical(record_in(@records, row), some((old changes)[at].1))
  }

  proof refilling_renews(self, vacated, old self, positions, rows, arrivals)
  moved_to
}

// Gives the key with this index the other direction, moves the rows to match, and returns the new
// direction. Rows that tie keep their order, and missing values stay at their end. No key is
// computed.
pub fn Ordering.reverse(edit self, index: Int) -> ignorable Direction {
  require 0 <= index < @keys.size
  claim reverses(chain_of(@keys), chain_of(old @keys), index) and @has_names_of(old self)
  claim result == chain_of(@keys)[index].rule.direction
  claim identical(@records, old @records)
    and @indexes == old @indexes
    and @size() == (old self).size()
  claim have_same_values(@keys, old @keys)

  in_group = @tie_marks(index)
  in_run = @next_tie_marks(in_group, index)
  reverse_key(edit @keys, index, proof_only(@records))
  proof reversal_is_sound(chain_of(@keys), chain_of(old @keys), index, @records)
  spec step = reversal_of(chain_of(@keys), chain_of(old @keys), index, @records)
  prove identical(chain_of(@keys)[..index], chain_of(old @keys)[..index])
  column = @keys[index].column
  reverse_groups(edit @rows, edit @is_tied, in_group, in_run, column, proof_only(step))
  column.criterion.rule.direction
}
