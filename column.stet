// One key of a chain, with the type of its values hidden, so that keys of different types can share
// a list and be chosen while the program runs.
//
// A type is hidden by keeping its values as the stored argument of a stored function. Such an
// argument can't be edited, so computing more values makes a new column that shares the old ones.

import ./cache { Cache, Row }
import ./rule { Comparison, Rule }

pub type Column<T> { comparer: fn(Row, Row) -> Comparison, filler: fn([T], [Row]) -> Column<T> }

// The key is shared too, since it may have large stored arguments of its own.
type Typed<T, K: Owned> { key: Frozen<fn(T) -> K?>, rule: Rule, cache: Cache<K> }

pub fn Column.new<T, K: Ordered + Copy + Owned>(take key: fn(T) -> K?, rule: Rule) -> Column<T> {
  hide(Typed { key: Frozen.of(key), rule, cache: Cache() })
}

// Computes the key for each of these rows that hasn't had it computed.
pub fn Column.fill(edit self, records: [T], rows: [Row]) { self = @filler(records, rows) }

// Says where row a goes in relation to row b. Both have to have been filled.
pub fn Column.compare(self, a: Row, b: Row) -> Comparison { @comparer(a, b) }

// Sorts some filled rows, keeping those that tie in the order that they had.
pub fn Column.sort(self, edit rows: [Row]) { rows.sort_with((a, b) => @compare(a, b) == :before) }

fn hide<T, K: Ordered + Copy + Owned>(take typed: Typed<T, K>) -> Column<T> {
  state = Frozen.of(typed)
  Column { comparer: compare_rows(_, _, state), filler: filled(_, _, state) }
}

fn compare_rows<T, K: Ordered + Owned>(a: Row, b: Row, typed: Frozen<Typed<T, K>>) -> Comparison {
  typed.rule.compare(typed.cache.value(a), typed.cache.value(b))
}

fn filled<T, K: Ordered + Copy + Owned>(
  records: [T],
  rows: [Row],
  typed: Frozen<Typed<T, K>>,
) -> Column<T> {
  var next = copy typed.value
  next.cache.fill(rows, row => typed.key.read(key => key(records[row])))
  hide(next)
}
