// One key of a chain, with the type of its values hidden, so that keys of different types can share
// a list and be chosen while the program runs.
//
// A type is hidden by keeping its values as the stored argument of a stored function. Such an
// argument can't be edited, so changing the values makes a new column that shares the old ones.
// A proof can't see that argument either, so Column's claims say what the functions do.

import ./ask { ask_comparer, ask_key, ask_lacks_value }
import ./cache { Cache }
import ./criterion { Criterion }
import ./ranks { Ranks, Refinement, compare_in, next_key_decides, ranks_by }
import ./rows { Row, are_emptied, picks, record_in, rise_below }
import ./rule { Comparison, Rule }

pub type Column<T> {
  comparer: fn(Row, Row) -> Comparison,
  lacks_value: fn(Row) -> Bool,
  marker: Marker,
  changer: Changer<T>,
  pub readonly criterion: Criterion<T>,
  pub readonly sources: ProofOnly<Sources<T>>,
}
  // Filled rows compare as their records would if the key were called afresh.
  claim every a: Row {
    every b: Row {
      if @sources.get(a) is some(x) and @sources.get(b) is some(y) {
        ask_comparer(@comparer, a, b) returns _
          and ask_comparer(@comparer, a, b) == @criterion.compare(x, y)
      }
    }
  }
  claim every row: Row {
    if @sources.get(row) is some(record) {
      ask_lacks_value(@lacks_value, row) returns _
        and ask_lacks_value(@lacks_value, row) == @criterion.is_missing(record)
    }
  }
  // Its marks agree with those comparisons.
  claim every rows: List<Row> {
    every is_tied: List<Bool> {
      if @marker.ask(rows, is_tied) returns some(marks) {
        narrows_ties(marks, is_tied, rows, @criterion, @sources)
      }
    }
  }
  // Only reversing changes the criterion, and a change affects just the rows that it should.
  claim every change: Change {
    every records: List<T?> {
      every rows: List<Row> {
        if @changer.ask(change, records, rows) returns some(next) {
          identical(next.criterion, criterion_after(change, @criterion))
            and identical(next.sources, sources_after(change, @sources, records, rows))
        }
      }
    }
  }

// Each is named for the method of Column that asks for it.
type Change = fill | forget | renumber | reverse

// This and Marker never really return none. ask.stet says why they have this shape.
type Changer<T> { function: fn(Change, [T?], [Row]) -> Column<T>? }

fn Changer.ask(self, change: Change, records: [T?], rows: [Row]) -> Column<T>? {
  @function(change, records, rows)
}

type Marker { function: fn([Row], [Bool]) -> List<Bool>? }

fn Marker.ask(self, rows: [Row], is_tied: [Bool]) -> List<Bool>? { @function(rows, is_tied) }

// The rows that have been filled, each with the record that its value came from.
pub type Sources<T> = SpecMap<Row, T>

// The key is shared too, since it may have large stored arguments of its own.
type Typed<T, K: Ordered + Copy + Owned> {
  key: Frozen<fn(T) -> K?>,
  cache: Cache<K>,
  criterion: Criterion<T>,
  sources: ProofOnly<Sources<T>>,
}
  claim @criterion.is_for(@key.value, @criterion.rule)
  claim every row: Row { @sources.has(row) == (row >= 0 and @cache.has(row)) }
  claim every row: Row {
    if @sources.get(row) is some(record) {
      ask_key(@key.value, record) returns _
        and ask_key(@key.value, record) is some(given)
        and @cache.holds(row, given.value)
    }
  }

pub fn Column.new<T, K: Ordered + Copy + Owned>(take key: fn(T) -> K?, rule: Rule) -> Column<T> {
  claim result.criterion.is_for(key, rule) and result.sources.is_empty()

  shared_key = Frozen.of(key)
  criterion = Criterion(shared_key, rule)
  hide(Typed { key: shared_key, cache: Cache(), criterion, sources: proof_only(SpecMap<Row, T>()) })
}

// Computes the key for each of these rows that hasn't had it computed.
pub fn Column.fill(edit self, records: [T?], rows: [Row]) {
  claim identical(@criterion, old @criterion) and adds_rows(@sources, old @sources, records, rows)

  @change(:fill, records, rows)
}

// Drops the values that these rows have, so that they can be filled from other records.
pub fn Column.forget(edit self, rows: [Row]) {
  claim identical(@criterion, old @criterion) and drops_rows(@sources, old @sources, rows)

  @change(:forget, [], rows)
}

// Keeps the values of just these rows, which are numbered again from 0.
pub fn Column.renumber(edit self, rows: [Row]) {
  claim identical(@criterion, old @criterion) and moves_rows(@sources, old @sources, rows)

  @change(:renumber, [], rows)
}

// Gives the key the other direction. It keeps its values.
pub fn Column.reverse(edit self) {
  claim identical(@criterion, (old @criterion).reversed()) and identical(@sources, old @sources)

  @change(:reverse, [], [])
}

fn Column.change(edit self, change: Change, records: [T?], rows: [Row]) {
  self = @changer.ask(change, records, rows) else panic("a changer always returns a column")
}

// Says where row a goes in relation to row b. Both have to have been filled.
pub fn Column.compare(self, a: Row, b: Row) -> Comparison {
  claim if @compare_afresh(a, b) is some(afresh) { result == afresh }

  @comparer(a, b)
}

// True if the key has no value for a row, which has to have been filled.
pub fn Column.is_missing(self, row: Row) -> Bool {
  claim if @sources.get(row) is some(record) { result == @criterion.is_missing(record) }

  @lacks_value(row)
}

// `is_tied` says which rows the earlier keys tie with the one before, and this returns which of
// them this key ties too. It's quicker than a call of `compare` for each.
pub fn Column.narrow_ties(self, rows: [Row], is_tied: [Bool]) -> List<Bool> {
  claim narrows_ties(result, is_tied, rows, @criterion, @sources)

  @marker.ask(rows, is_tied) else panic("a marker always returns marks")
}

// Sorts the rows in `start..end`, which the earlier keys left tied. Those that still tie stay in
// input order.
internal fn Column.sort_part(
  self,
  edit rows: [Row],
  start: Int,
  end: Int,
  step: ProofOnly<Refinement<T>>,
) {
  proved require @breaks_ties(step),
    step.coarse.has_rows(rows),
    step.coarse.orders_part(rows, start, end)
  proved require every at in start..end { step.coarse.at(rows[at]) == step.coarse.at(rows[start]) }
  claim is_permutation(rows, old rows) and step.coarse.has_rows(rows)
  claim step.fine.orders_part(rows, start, end)
  claim every at, row in rows { step.coarse.at(row) == step.coarse.at((old rows)[at]) }
  claim every at, row in rows { start <= at < end or row == (old rows)[at] }
  claim every line in 0..rows.size {
    start < line < end or is_permutation(rows[..line], (old rows)[..line])
  }

  @sort(edit rows[start..end], step)
}

// The same, for a whole slice.
fn Column.sort(self, edit rows: [Row], step: ProofOnly<Refinement<T>>) {
  proved require @breaks_ties(step), step.coarse.has_rows(rows), step.coarse.orders(rows)
  proved require every row in rows { step.coarse.at(row) == step.coarse.at(rows[0]) }
  claim is_permutation(rows, old rows) and step.fine.orders(rows)

  prove if rows.size > 1 {
    every a in rows {
      every b in rows { @compare_afresh(a, b) == step.fine.compare(a, b) }
    }
  } by {
    prove rows[0] != rows[1]
  }

  rows.sort_with((a, b) => @compare(a, b) == :before)

  // std's sort is stable, and the rows were in input order.
  prove every later in 0..rows.size {
    every earlier in 0..later {
      if step.fine.at(rows[earlier]) == step.fine.at(rows[later]) { rows[earlier] < rows[later] }
    }
  } by {
    tied_items_kept_order(rows, old rows, earlier, later, (a, b) => @compare(a, b) == :before)
    prove appears_before(old rows, rows[earlier], rows[later])
  }
}

// True if its values are all from these records, and it has one for each row that the ranks leave
// tied.
pub spec fn Column.is_filled_for(self, records: [T?], ranks: Ranks<T>) -> Bool {
  every row: Row {
    if @sources.has(row) or ranks.is_tied(row) {
      identical(@sources.get(row), record_in(records, row))
    }
  }
}

// True if it has values for the rows that `before` had, those that the ranks leave tied, and no
// others.
pub spec fn Column.adds_tied(self, before: Column<T>, ranks: Ranks<T>) -> Bool {
  every row: Row {
    @sources.has(row) == (before.sources.has(row) or ranks.is_tied(row))
  }
}

// True if it can compare any two rows that the coarse ranks tie, and does so as the fine ones do.
pub spec fn Column.breaks_ties(self, step: Refinement<T>) -> Bool {
  step.keeps_order() and every a in 0..step.coarse.size() {
    every b in 0..step.coarse.size() {
      if step.coarse.ties(a, b) {
        @compare_afresh(a, b) == step.fine.compare(a, b) and @compare_afresh(a, a) == :tied
      }
    }
  }
}

// How two rows' records would compare if the key were called afresh, or none if either row hasn't
// been filled.
pub spec fn Column.compare_afresh(self, a: Row, b: Row) -> Comparison? {
  @criterion.compare(try @sources.get(a), try @sources.get(b))
}

pub proof fn filled_column_breaks_ties<T>(
  column: Column<T>,
  earlier: [Criterion<T>],
  records: [T?],
) {
  require records.size <= Size.max_items()
  require column.is_filled_for(records, ranks_by(earlier, records))
  claim column.breaks_ties(Refinement {
    coarse: ranks_by(earlier, records),
    fine: ranks_by(earlier + [column.criterion], records),
  })

  coarse = ranks_by(earlier, records)
  fine = ranks_by(earlier + [column.criterion], records)
  prove every a in 0..records.size {
    every b in 0..records.size {
      if coarse.has(a) and coarse.has(b) and coarse.at(a) < coarse.at(b) { fine.at(a) < fine.at(b) }
    }
  } by {
    // The earlier keys have decided, so this one isn't asked.
    next_key_decides(earlier, column.criterion, records, a, b)
  }

  prove every a in 0..records.size {
    every b in 0..records.size {
      if coarse.ties(a, b) {
        column.compare_afresh(a, b) == fine.compare(a, b) and column.compare_afresh(a, a) == :tied
      }
    }
  } by {
    next_key_decides(earlier, column.criterion, records, a, b)
  }
}

// Taking records away makes no new ties, so the column still has each value that's needed.
pub proof fn forgetting_leaves_enough<T>(
  column: Column<T>,
  before: Column<T>,
  earlier: [Criterion<T>],
  records: [T?],
  old_records: [T?],
  rows: [Row],
) {
  require before.is_filled_for(old_records, ranks_by(earlier, old_records))
  require drops_rows(column.sources, before.sources, rows), are_emptied(records, old_records, rows)
  claim column.is_filled_for(records, ranks_by(earlier, records))

  prove every row: Row {
    if ranks_by(earlier, records).is_tied(row) { ranks_by(earlier, old_records).is_tied(row) }
  }
}

pub proof fn renumbering_leaves_enough<T>(
  column: Column<T>,
  before: Column<T>,
  earlier: [Criterion<T>],
  records: [T?],
  old_records: [T?],
  rows: [Row],
) {
  require records.size <= old_records.size <= Size.max_items()
  require before.is_filled_for(old_records, ranks_by(earlier, old_records))
  require moves_rows(column.sources, before.sources, rows)
  require picks(records, old_records, rows), rise_below(rows, old_records.size)
  claim column.is_filled_for(records, ranks_by(earlier, records))

  prove every row: Row {
    if ranks_by(earlier, records).is_tied(row) {
      0 <= row < rows.size and ranks_by(earlier, old_records).is_tied(rows[row])
    }
  } by {
    other = ranks_by(earlier, records).partner(row)
    prove ranks_by(earlier, records).compare(row, other)
      == compare_in(earlier, old_records, rows[row], rows[other])
  }
}

fn hide<T, K: Ordered + Copy + Owned>(take typed: Typed<T, K>) -> Column<T> {
  claim identical(result.criterion, typed.criterion) and identical(result.sources, typed.sources)

  state = Frozen.of(typed)
  Column {
    comparer: compare_rows(_, _, state),
    lacks_value: lacks_value(_, state),
    marker: Marker { function: narrowed_marks(_, _, state) },
    changer: Changer { function: changed(_, _, _, state) },
    criterion: state.criterion,
    sources: state.sources,
  }
}

fn compare_rows<T, K: Ordered + Copy + Owned>(
  a: Row,
  b: Row,
  typed: Frozen<Typed<T, K>>,
) -> Comparison {
  typed.criterion.rule.compare(typed.cache.value(a), typed.cache.value(b))
}

fn lacks_value<T, K: Ordered + Copy + Owned>(row: Row, typed: Frozen<Typed<T, K>>) -> Bool {
  typed.cache.value(row) is none
}

fn narrowed_marks<T, K: Ordered + Copy + Owned>(
  rows: [Row],
  is_tied: [Bool],
  typed: Frozen<Typed<T, K>>,
) -> List<Bool>? {
  claim result is some(marks) and narrows_ties(marks, is_tied, rows, typed.criterion, typed.sources)

  var marks = List.filled(rows.size, false)
  var previous: read K? = none
  for at in 1..rows.size {
    invariant if at > 1 and is_tied.get(at - 1) == true {
      typed.cache.holds(rows[at - 1], previous)
    }

    if not is_tied[at] { continue }
    if at == 1 or not is_tied[at - 1] { previous = typed.cache.value(rows[at - 1]) }
    value = typed.cache.value(rows[at])
    marks[at] = value == previous
    previous = value
  }

  marks
}

// Column's claim says what this does. If it had a claim of its own, its proof and that of `hide`
// would rest on each other, and Stet would keep the claims of `then_by` from a user's proofs.
fn changed<T, K: Ordered + Copy + Owned>(
  change: Change,
  records: [T?],
  rows: [Row],
  typed: Frozen<Typed<T, K>>,
) -> Column<T>? {
  var next = copy typed.value
  match change {
    :fill => next.cache.fill(rows, row => {
      record = records[row] else panic("only a row that holds a record is filled")
      typed.key.read(key => key(record))
    })
    :forget => next.cache.forget(rows)
    :renumber => next.cache = typed.cache.renumbered(rows)
    :reverse => next.criterion = typed.criterion.reversed()
  }

  next.sources = proof_only(sources_after(change, typed.sources, records, rows))
  hide(next)
}

// True if `after` marks just the rows that `before` does and that the criterion ties with the row
// before. It says nothing of a marked row unless both have been filled.
spec fn narrows_ties<T>(
  after: [Bool],
  before: [Bool],
  rows: [Row],
  criterion: Criterion<T>,
  sources: Sources<T>,
) -> Bool {
  after.size == rows.size and every at in 0..rows.size {
    if before.get(at) != true {
      not after[at]
    } else if at > 0 and sources.get(rows[at - 1]) is some(x) and sources.get(rows[at]) is some(y) {
      after[at] == (criterion.compare(x, y) == :tied)
    }
  }
}

spec fn criterion_after<T>(change: Change, before: Criterion<T>) -> Criterion<T> {
  if change == :reverse { before.reversed() } else { before }
}

spec fn sources_after<T>(
  change: Change,
  before: Sources<T>,
  records: [T?],
  rows: [Row],
) -> Sources<T> {
  match change {
    :fill => with_rows(before, records, rows)
    :forget => without_rows(before, rows)
    :renumber => just_rows(before, rows)
    :reverse => before
  }
}

// True if `after` is `before`, with a record for each of these rows that had none.
spec fn adds_rows<T>(after: Sources<T>, before: Sources<T>, records: [T?], rows: [Row]) -> Bool {
  every row: Row {
    is_added = rows.has(row) and not before.has(row)
    identical(after.get(row), if is_added { record_in(records, row) } else { before.get(row) })
  }
}

spec fn with_rows<T>(before: Sources<T>, records: [T?], rows: [Row]) -> Sources<T> {
  claim adds_rows(result, before, records, rows)

  row = rows.last() else return before
  rest = with_rows(before, records, rows[..rows.size - 1])
  record = record_in(records, row) else return rest
  if rest.has(row) { rest } else { rest.with_entry(row, record) }
}

// True if `after` is `before`, without these rows.
pub spec fn drops_rows<T>(after: Sources<T>, before: Sources<T>, rows: [Row]) -> Bool {
  every row: Row {
    identical(after.get(row), if rows.has(row) { none } else { before.get(row) })
  }
}

spec fn without_rows<T>(before: Sources<T>, rows: [Row]) -> Sources<T> {
  claim drops_rows(result, before, rows)

  row = rows.last() else return before
  without_rows(before, rows[..rows.size - 1]).without(row)
}

// True if `after` has what `before` had for these rows, numbered from 0, and nothing else.
pub spec fn moves_rows<T>(after: Sources<T>, before: Sources<T>, rows: [Row]) -> Bool {
  every at: Row {
    identical(after.get(at), if 0 <= at < rows.size { before.get(rows[at]) } else { none })
  }
}

spec fn just_rows<T>(before: Sources<T>, rows: [Row]) -> Sources<T> {
  claim if rows.size <= Size.max_items() { moves_rows(result, before, rows) }

  if rows.size == 0 or rows.size > Size.max_items() { return SpecMap<Row, T>() }
  last = rows.size - 1
  rest = just_rows(before, rows[..last])
  if before.get(rows[last]) is some(record) { rest.with_entry(last, record) } else { rest }
}
