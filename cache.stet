// Remembers what one key function returned for each row, so that it's never asked twice.

import ./rule { answer, comparable }

// A row is a record's index in the input, which never changes.
pub type Row = Int

const page_size = 256

type Slot<K: Owned> = unknown | known(K?)

// A column has to copy its cache in order to change it (see column.stet). So the slots are in
// shared pages, and only the pages that change are really copied.
pub type Cache<K: Owned> { pages: List<Frozen<[Slot<K>; page_size]>> = [] }

pub fn Cache.new() -> Cache<K> { Cache {} }

pub fn Cache.has(self, row: Row) -> Bool {
  require row >= 0

  row / page_size < @pages.size and @pages[row / page_size][row % page_size] is :known(_)
}

// Returns the row's value, or none if that's missing.
pub fn Cache.value(self, row: Row) -> read K? {
  claim @holds(row, result)

  match @pages[row / page_size][row % page_size] {
    :known(value) => value
    :unknown => panic("a row's key is computed before the row is compared")
  }
}

pub spec fn Cache.holds(self, row: Row, value: K?) -> Bool {
  row >= 0
    and @has(row)
    and @pages[row / page_size][row % page_size] is :known(held)
    and identical(held, value)
}

// Calls `key` for each of the rows that the cache doesn't have yet.
pub fn Cache.fill<K: Ordered + Copy + Owned>(edit self, rows: [Row], key: fn(Row) -> K?) {
  claim every row: Row {
    if row >= 0 { @has(row) == ((old self).has(row) or rows.has(row)) }
  }

  claim every row: Row {
    every value: K? {
      if (old self).holds(row, value) { @holds(row, value) }
    }
  }

  claim every row: Row {
    if row >= 0 and @has(row) and not (old self).has(row) {
      answer(key, row) returns _ and answer(key, row) is some(given) and @holds(row, given.value)
    }
  }

  blank = Frozen.of([Slot<K>.unknown; page_size])
  for row in rows {
    if @has(row) { continue }
    @pages.grow_to(row / page_size + 1, blank)
    @compute(row, key)
  }
}

// This is the only place where a key is called.
fn Cache.compute<K: Ordered + Copy + Owned>(edit self, row: Row, key: fn(Row) -> K?) {
  proved require row >= 0 and not @has(row)

  @pages[row / page_size].edit_value(page => page[row % page_size] = :known(comparable(key(row))))
}
