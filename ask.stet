// How a claim speaks of a stored function, such as a user's key.
//
// A stored function might panic or never end, and a proof can't rule that out. But to a proof, a
// call with an optional result is just none in those cases. So a claim never calls a stored
// function itself. It *asks* it, through a function with an optional result, and says what follows
// if there's an answer. When the program runs, a panic is still a panic.
//
// Everything named `ask` is there for that reason, in one of two forms:
// - The functions here add the optional, so the code can call the stored function without one.
// - `Judge.ask`, `Marker.ask` and `Changer.ask` are for stored functions whose own results are
//   optional. Each is a method of a record that holds just the function, because the claims can
//   only be proved of such a method.

import ./rows { Row }
import ./rule { Comparison, comparable }

// A key's own result is already none for a missing value. This tells that from no answer.
pub data Answer<K> { value: K? }

pub fn ask_key<T, K: Ordered + Copy + Owned>(key: fn(T) -> K?, record: T) -> Answer<K>? {
  Answer { value: comparable(key(record)) }
}

pub fn ask_comparer(comparer: fn(Row, Row) -> Comparison, a: Row, b: Row) -> Comparison? {
  comparer(a, b)
}

pub fn ask_lacks_value(lacks_value: fn(Row) -> Bool, row: Row) -> Bool? { lacks_value(row) }
