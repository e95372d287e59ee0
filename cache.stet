// Remembers what one key function returned for each row, so that it's never asked twice.

import ./rule { answer, comparable }

// A row is where a record is kept. Rows are in input order, and sorting doesn't change them.
pub type Row = Int

const page_size = 256
const pages_in_book = 256
const book_size = page_size * pages_in_book

type Slot<K: Owned> = unknown | known(K?)
type Page<K: Owned> = Frozen<[Slot<K>; page_size]>
type Book<K: Owned> = Frozen<[Page<K>; pages_in_book]>

// A column has to copy its cache in order to change it (see column.stet). So the slots are in
// shared pages, and the pages in shared books. Only those that change are really copied, along with
// the list of books, which stays short.
pub type Cache<K: Owned> { books: List<Book<K>> = [] }

pub fn Cache.new() -> Cache<K> { Cache {} }

fn Cache.slot(self, row: Row) -> read Slot<K> {
  @books[row / book_size][row % book_size / page_size][row % page_size]
}

pub fn Cache.has(self, row: Row) -> Bool {
  require row >= 0

  row / book_size < @books.size and @slot(row) is :known(_)
}

// Returns the row's value, or none if that's missing.
pub fn Cache.value(self, row: Row) -> read K? {
  claim @holds(row, result)

  match @slot(row) {
    :known(value) => value
    :unknown => panic("a row's key is computed before the row is compared")
  }
}

pub spec fn Cache.holds(self, row: Row, value: K?) -> Bool {
  row >= 0 and @has(row) and @slot(row) is :known(held) and identical(held, value)
}

// Calls `key` for each of the rows that the cache doesn't have yet.
pub fn Cache.fill<K: Ordered + Copy + Owned>(edit self, rows: [Row], key: fn(Row) -> K?) {
  claim every row: Row {
    if row >= 0 { @has(row) == ((old self).has(row) or rows.has(row)) }
  }

  claim every row: Row {
    every value: K? {
      if (old self).holds(row, value) { @holds(row, value) }
    }
  }

  claim every row: Row {
    if row >= 0 and @has(row) and not (old self).has(row) {
      answer(key, row) returns _ and answer(key, row) is some(given) and @holds(row, given.value)
    }
  }

  for row in rows {
    if not @has(row) { @compute(row, key) }
  }
}

// Drops the values that these rows have.
pub fn Cache.forget<K: Copy + Owned>(edit self, rows: [Row]) {
  claim every row: Row {
    if row >= 0 { @has(row) == ((old self).has(row) and not rows.has(row)) }
  }

  claim every row: Row {
    every value: K? {
      if (old self).holds(row, value) and not rows.has(row) { @holds(row, value) }
    }
  }

  for row in rows {
    if @has(row) { @set(row, :unknown) }
  }
}

// Returns a cache of just these rows, which are numbered again from 0.
pub fn Cache.renumbered<K: Copy + Owned>(self, rows: [Row]) -> Cache<K> {
  claim every at: Row {
    if at >= 0 {
      result.has(at) == (at < rows.size and rows[at] >= 0 and @has(rows[at]))
    }
  }

  claim every at, row in rows {
    every value: K? {
      if @holds(row, value) { result.holds(at, value) }
    }
  }

  var moved = Cache<K>.new()
  for at, row in rows {
    if @has(row) { moved.set(at, @slot(row)) }
  }

  moved
}

fn blank_book<K: Copy + Owned>() -> Book<K> {
  Frozen.of([Frozen.of([Slot<K>.unknown; page_size]); pages_in_book])
}

// This is the only place where a key is called.
fn Cache.compute<K: Ordered + Copy + Owned>(edit self, row: Row, key: fn(Row) -> K?) {
  proved require row >= 0 and not @has(row)

  @set(row, :known(comparable(key(row))))
}

fn Cache.set<K: Copy + Owned>(edit self, row: Row, take slot: Slot<K>) {
  if row / book_size >= @books.size { @books.grow_to(row / book_size + 1, blank_book<K>()) }
  @books[row / book_size].edit_value(book => {
    book[row % book_size / page_size].edit_value(
      page => swap(edit page[row % page_size], edit slot)
    )
  })
}
