// How records come and go. An insert admits records to new rows, a removal vacates rows, and a
// replacement vacates rows and then admits its records to the same ones.

part of multisort

// Puts each record in one of these empty rows, and sorts the rows in among the others.
fn Ordering.admit(edit self, rows: [Row], take records: List<T>) -> List<Place> {
  proved require rows.size == records.size, rows.size > 0, rows.all_distinct(row => row)
  proved require every row in rows { 0 <= row < @records.size and @records[row] is none }
  claim are_stored(@records, old @records, rows, old records)
  claim @has_keys_of(old self)
  claim stay_lazy(@keys, old @keys, @records)
  claim @indexes == old @indexes and @rows.size == old @rows.size + rows.size
  claim is_permutation(result.map(place => place.row), rows)
  claim every earlier, place in result { @rows.get(place.gap + earlier) == place.row }

  spec chain = chain_of(@keys)
  store(edit @records, rows, records)
  var placement = Placement(@rows.size, rows.sorted())

  // Before the first key, everything ties, so the placement's one group is right.
  prove placement.is_right(@rows, ranks_by(chain[..0], @records)) by {
    no_keys_tie_all(chain[..0], @records)
  }

  for done, edit key in @keys {
    invariant placement.is_right(@rows, ranks_by(chain[..done], @records))
    invariant @keys.size == chain.size
    invariant every index in 0..done {
      @keys[index].name == (old @keys)[index].name
        and identical(@keys[index].column.criterion, chain[index])
        and @keys[index].column.is_filled_for(@records, ranks_by(chain[..index], @records))
        and @keys[index].column.adds_tied(
          (old @keys)[index].column,
          ranks_by(chain[..index], @records),
        )
    }

    proof first_keys_keep_order(chain, done + 1, old @records, @records, @rows)
    placement.apply(
      edit key.column,
      @records,
      @rows,
      proof_only(chain[..done]),
      proof_only(old @records),
    )
  }

  prove identical(chain_of(@keys), chain)
  spec ranks = ranks_by(chain, @records)
  proof more_records_keep_ranks(chain, old @records, @records)
  places = placement.places<T>(@rows, proof_only(ranks))
  merge_rows<T>(edit @rows, edit @is_tied, places, proof_only(ranks))
  places
}

fn store<T>(edit held: [T?], rows: [Row], take records: List<T>) {
  proved require rows.size == records.size, rows.all_distinct(row => row)
  claim are_stored(held, old held, rows, old records)

  for at, record in take records { held[rows[at]] = some(record) }
}

// True if `after` is `before`, with these records in these rows.
spec fn are_stored<T>(after: [T?], before: [T?], rows: [Row], records: [T]) -> Bool {
  after.size == before.size
    and (every at, row in rows { identical(record_in(after, row), records.get(at)) })
    and every row, held in before { rows.has(row) or identical(after[row], held) }
}

// Empties the rows at these positions, and returns their records.
fn Ordering.vacate(edit self, positions: [Int]) -> List<T> {
  spec leaving = positions.map(position => (old @rows).get(position) else -1)
  claim picks(leaving, old @rows, positions)
  claim result.size == positions.size and leaving.all_distinct(row => row)
  claim every at, record in result {
    identical(some(record), record_in(old @records, leaving[at]))
  }

  claim @indexes == old @indexes and @rows.size == old @rows.size - positions.size
  claim are_emptied(@records, old @records, leaving) and @has_keys_of(old self)
  claim every index, key in @keys {
    drops_rows(key.column.sources, (old @keys)[index].column.sources, leaving)
  }

  rows = @rows_at(positions)
  gone = sorted_without_repeats(positions, @size())
  prove rows == leaving
  spec chain = chain_of(@keys)
  proof positions_name_rows(ranks_by(chain, @records), @rows, positions, gone, rows)
  remove_rows<T>(edit @rows, edit @is_tied, gone, proof_only(ranks_by(chain, @records)))
  removed = take_records(edit @records, rows)
  proof emptying_keeps_order(chain, @records, old @records, rows, @rows, old @rows, @is_tied)
  follow_rows(edit @keys, :emptied, rows, proof_only(@records), proof_only(old @records))
  removed
}

// Returns the row at each position, and panics if one is out of range. A `require` on the calls for
// many would refuse those too, but with a warning in each user's program.
fn Ordering.rows_at(self, positions: [Int]) -> List<Row> {
  claim picks(result, @rows, positions)

  positions.map(position => @rows.get(position) else panic("a position is out of range"))
}

// Sorts the positions, and panics if one is given twice. Both calls for many rely on this check.
fn sorted_without_repeats(positions: [Int], _size: Size) -> List<Int> {
  proved require every position in positions { 0 <= position < _size }
  claim is_permutation(result, positions) and rise_below(result, _size)

  sorted = positions.sorted()
  for at in 1..sorted.size {
    if sorted[at - 1] == sorted[at] { panic("a position was given twice") }
  }

  sorted
}

proof fn positions_name_rows<T>(
  ranks: Ranks<T>,
  sorted: [Row],
  positions: [Int],
  gone: [Int],
  rows: [Row],
) {
  require ranks.orders(sorted), picks(rows, sorted, positions)
  require is_permutation(gone, positions), rise_below(gone, sorted.size)
  claim rows.all_distinct(row => row)
  claim every at, row in sorted { rows.has(row) == gone.has(at) }
}

// Drops the empty rows, and numbers the others again in the same order.
fn Ordering.compact(edit self) {
  claim @has_keys_of(old self) and @drops(old self, []) and @keeps_values_of(old self)

  count = @records.size
  kept = drop_empty_rows(edit @records, edit @rows)
  @is_tied.shrink_to_fit()
  proof renumbering_keeps_order(
    chain_of(@keys),
    @records,
    old @records,
    kept,
    @rows,
    old @rows,
    @is_tied,
  )
  @indexes.renumber(kept, count)
  follow_rows(edit @keys, :renumbered, kept, proof_only(@records), proof_only(old @records))
  prove every index: Int { identical(@record_of(index), (old self).record_of(index)) } by {
    indexes_follow_rows(@indexes, old @indexes, kept, count, index)
  }

  prove every key in 0..@keys.size {
    every index: Int {
      @has_value(key, index) == ((old self).has_value(key, index) and @record_of(index) is not none)
    }
  } by {
    indexes_follow_rows(@indexes, old @indexes, kept, count, index)
  }
}

// Emptying some rows and then filling them again is the change that `renews` describes.
proof fn refilling_renews<T>(
  after: Ordering<T>,
  vacated: Ordering<T>,
  before: Ordering<T>,
  positions: [Int],
  rows: [Row],
  records: [T],
) {
  require picks(rows, before.rows, positions)
  require are_emptied(vacated.records, before.records, rows), vacated.has_keys_of(before)
  require every index, key in vacated.keys {
    drops_rows(key.column.sources, before.keys[index].column.sources, rows)
  }

  require are_stored(after.records, vacated.records, rows, records), after.has_keys_of(vacated)
  require stay_lazy(after.keys, vacated.keys, after.records)
  require after.indexes == before.indexes, after.size() == before.size()
  claim after.renews(before, positions)

  prove every row in 0..after.records.size {
    before.is_at(after.indexes.at(row), positions) == rows.has(row)
  }
}
