// One key of a chain, with the type of its values hidden, so that keys of different types can share
// a list and be chosen while the program runs.
//
// A type is hidden by keeping its values as the stored argument of a stored function. Such an
// argument can't be edited, so computing more values makes a new column that shares the old ones.
// A proof can't see that argument either, so Column's claims say what the two functions do.

import ./cache { Cache, Row }
import ./criterion { Criterion }
import ./rule { Comparison, Rule, answer }

pub type Column<T> {
  comparer: fn(Row, Row) -> Comparison,
  // This never returns none. Its result is optional so that a claim can call it (see `answer`).
  filler: fn([T], [Row]) -> Column<T>?,
  pub readonly criterion: Criterion<T>,
  pub readonly sources: ProofOnly<Sources<T>>,
}
  // Filled rows compare as their records would if the key were called afresh.
  claim every a: Row {
    every b: Row {
      if @sources.get(a) is some(x) and @sources.get(b) is some(y) {
        ask(@comparer, a, b) == @criterion.compare(x, y)
      }
    }
  }
  claim every records: List<T> {
    every rows: List<Row> {
      if @filler(records, rows) is some(next) {
        identical(next.criterion, @criterion)
          and identical(next.sources, with_rows(@sources, records, rows))
      }
    }
  }

// The rows that have been filled, each with the record that its value came from.
pub type Sources<T> = SpecMap<Row, T>

// The key is shared too, since it may have large stored arguments of its own.
type Typed<T, K: Ordered + Copy + Owned> {
  key: Frozen<fn(T) -> K?>,
  rule: Rule,
  cache: Cache<K>,
  criterion: Criterion<T>,
  sources: ProofOnly<Sources<T>>,
}
  claim @criterion.is_for(@key.value, @rule)
  claim every row: Row { @sources.has(row) == (row >= 0 and @cache.has(row)) }
  claim every row: Row {
    if @sources.get(row) is some(record) {
      answer(@key.value, record) is some(given) and @cache.holds(row, given.value)
    }
  }

pub fn Column.new<T, K: Ordered + Copy + Owned>(take key: fn(T) -> K?, rule: Rule) -> Column<T> {
  claim result.criterion.is_for(key, rule) and result.sources.is_empty()

  shared_key = Frozen.of(key)
  criterion = Criterion(shared_key, rule)
  hide(Typed {
    key: shared_key,
    rule,
    cache: Cache(),
    criterion,
    sources: proof_only(SpecMap<Row, T>()),
  })
}

// Computes the key for each of these rows that hasn't had it computed.
pub fn Column.fill(edit self, records: [T], rows: [Row]) {
  claim identical(@criterion, old @criterion) and adds_rows(@sources, old @sources, records, rows)

  self = @filler(records, rows) else panic("a filler always returns a column")
}

// Says where row a goes in relation to row b. Both have to have been filled.
pub fn Column.compare(self, a: Row, b: Row) -> Comparison {
  claim if @sources.get(a) is some(x) and @sources.get(b) is some(y) {
    result == @criterion.compare(x, y)
  }

  @comparer(a, b)
}

// Sorts some filled rows, keeping those that tie in the order that they had.
pub fn Column.sort(self, edit rows: [Row]) { rows.sort_with((a, b) => @compare(a, b) == :before) }

fn hide<T, K: Ordered + Copy + Owned>(take typed: Typed<T, K>) -> Column<T> {
  claim identical(result.criterion, typed.criterion) and identical(result.sources, typed.sources)

  state = Frozen.of(typed)
  Column {
    comparer: compare_rows(_, _, state),
    filler: filled(_, _, state),
    criterion: state.criterion,
    sources: state.sources,
  }
}

fn compare_rows<T, K: Ordered + Copy + Owned>(
  a: Row,
  b: Row,
  typed: Frozen<Typed<T, K>>,
) -> Comparison {
  typed.rule.compare(typed.cache.value(a), typed.cache.value(b))
}

fn filled<T, K: Ordered + Copy + Owned>(
  records: [T],
  rows: [Row],
  typed: Frozen<Typed<T, K>>,
) -> Column<T>? {
  claim result is some(column)
    and identical(column.criterion, typed.criterion)
    and identical(column.sources, with_rows(typed.sources, records, rows))

  var next = copy typed.value
  next.cache.fill(rows, row => typed.key.read(key => key(records[row])))
  next.sources = proof_only(with_rows(typed.sources, records, rows))
  hide(next)
}

// To a proof, this is none if the comparison panics.
fn ask(comparer: fn(Row, Row) -> Comparison, a: Row, b: Row) -> Comparison? { comparer(a, b) }

// True if `after` is `before`, with a record for each of these rows that had none.
spec fn adds_rows<T>(after: Sources<T>, before: Sources<T>, records: [T], rows: [Row]) -> Bool {
  every row: Row {
    is_added = rows.has(row) and not before.has(row)
    identical(after.get(row), if is_added { records.get(row) } else { before.get(row) })
  }
}

spec fn with_rows<T>(before: Sources<T>, records: [T], rows: [Row]) -> Sources<T> {
  claim adds_rows(result, before, records, rows)

  row = rows.last() else return before
  rest = with_rows(before, records, rows[..rows.size - 1])
  record = records.get(row) else return rest
  if rest.has(row) { rest } else { rest.with_entry(row, record) }
}
