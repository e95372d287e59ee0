// The terms that the claims in multisort.stet are written in. Nothing here runs.

part of multisort

// The records' ranks by all of the keys.
spec fn Ordering.ranks(self) -> Ranks<T> { ranks_by(chain_of(@keys), @records) }

// The record that has an input index, if it's still there.
internal spec fn Ordering.record_of(self, index: Int) -> T? {
  record_in(@records, try @indexes.find(index))
}

// What `input_index` returns.
internal spec fn Ordering.index_at(self, position: Int) -> Int {
  @indexes.at(@rows.get(position) else -1)
}

// The input index that the next inserted record will get. No record has had it, or any later one.
internal spec fn Ordering.next_index(self) -> Int { @indexes.at(@records.size) }

// Says what the first `count` keys make of the records at two positions, if they're called afresh.
spec fn Ordering.compare(self, a: Int, b: Int, count: Int) -> Comparison? {
  require 0 <= a < @size(), 0 <= b < @size(), 0 <= count <= @keys.size

  compare_in(chain_of(@keys)[..count], @records, @rows[a], @rows[b])
}

// Says where the keys put record a in relation to record b. A user's proof follows this from `new`,
// through each `then_by`, to `sorted`, and so never has to look inside.
spec fn verdict<T>(chain: [Criterion<T>], a: T, b: T) -> Comparison {
  opaque

  compare_by(chain, a, b)
}

// True if `after` orders records as `before` does, and those that it ties by this key and rule.
spec fn refines<T, K: Ordered + Copy + Owned>(
  after: [Criterion<T>],
  before: [Criterion<T>],
  key: fn(T) -> K?,
  rule: Rule,
) -> Bool {
  every a: T {
    every b: T {
      if verdict(before, a, b) != :tied {
        verdict(after, a, b) == verdict(before, a, b)
      } else if ask_key(key, a) returns some(x) and ask_key(key, b) returns some(y) {
        verdict(after, a, b) == rule.compare(x.value, y.value)
      }
    }
  }
}

// True if the two have the same keys, by the same names.
internal spec fn Ordering.has_keys_of(self, other: Ordering<T>) -> Bool {
  are_same_keys(@keys, other.keys)
}

internal spec fn Ordering.has_names_of(self, other: Ordering<T>) -> Bool {
  names_of(@keys) == names_of(other.keys)
}

// True if it has the records that `before` had, and these at the next input indexes.
spec fn Ordering.adds(self, before: Ordering<T>, records: [T]) -> Bool {
  first = before.next_index()
  @size() == before.size() + records.size
    and @next_index() == first + records.size
    and every index: Int {
      identical(
        @record_of(index),
        if index < first { before.record_of(index) } else { records.get(index - first) },
      )
    }
}

// True if it has the records that `before` had, apart from those at these positions.
spec fn Ordering.drops(self, before: Ordering<T>, positions: [Int]) -> Bool {
  @size() == before.size() - positions.size
    and @next_index() == before.next_index()
    and every index: Int {
      identical(
        @record_of(index),
        if before.is_at(index, positions) { none } else { before.record_of(index) },
      )
    }
}

// True if it has the records and key values that `before` had, except at these positions, and has
// gained just the values that it then lacked for tied records.
spec fn Ordering.renews(self, before: Ordering<T>, positions: [Int]) -> Bool {
  @size() == before.size()
    and @next_index() == before.next_index()
    and @keys.size == before.keys.size
    and (every index: Int {
      before.is_at(index, positions) or identical(@record_of(index), before.record_of(index))
    })
    and every index, key in @keys {
      every row in 0..@records.size {
        stays = before.keys[index].column.sources.has(row)
          and not before.is_at(@indexes.at(row), positions)
        key.column.sources.has(row)
          == (stays or ranks_by(chain_of(@keys)[..index], @records).is_tied(row))
      }
    }
}

// True if the record with an input index is at one of these positions.
spec fn Ordering.is_at(self, index: Int, positions: [Int]) -> Bool {
  any position in positions { 0 <= position < @size() and @index_at(position) == index }
}

// True if it has the key values that `before` had for the records that are still there, and no
// others.
spec fn Ordering.keeps_values_of(self, before: Ordering<T>) -> Bool {
  every key in 0..@keys.size {
    every index: Int {
      @has_value(key, index) == (before.has_value(key, index) and @record_of(index) is not none)
    }
  }
}

spec fn Ordering.has_value(self, key: Int, index: Int) -> Bool {
  0 <= key < @keys.size
    and @indexes.find(index) is some(row)
    and row < @records.size
    and @keys[key].column.sources.has(row)
}
