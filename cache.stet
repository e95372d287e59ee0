// Remembers what one key function returned for each row, so that it's never asked twice.

import ./ask { ask_key }
import ./page { Page, Slot, page_size }
import ./rows { Row }
import ./rule { comparable }

// A million rows then have about as many books as a book has pages, which makes the least to copy.
const pages_in_book = 64

// A box takes more memory than a packed value, so a large table keeps most of its pages packed.
const max_boxed_pages = 128

// A change to this many rows is small. Inserting one row fills at most two.
const few_rows = 8

type Book<K: Owned> = Frozen<List<Frozen<Page<K>>>>

// A column has to copy its cache in order to change it (see column.stet). So the slots are in
// shared pages, and the pages in shared books. Only those that change are really copied, along with
// the list of books, which stays short. Each grows only when a row needs it to.
pub type Cache<K: Owned> { books: List<Book<K>> = [] }

pub fn Cache.new() -> Cache<K> { Cache {} }

// Pages are numbered from 0, through all of the books.
fn Cache.has_page(self, number: Size) -> Bool {
  number / pages_in_book < @books.size
    and number % pages_in_book < @books[number / pages_in_book].size
}

fn Cache.page(self, number: Size) -> read Page<K> {
  @books[number / pages_in_book][number % pages_in_book].value
}

spec fn Cache.slot(self, row: Row) -> Slot<K> {
  number = row / page_size
  book = @books.get(number / pages_in_book) else return :unknown
  page = book.get(number % pages_in_book) else return :unknown
  page.slot(row % page_size)
}

pub fn Cache.has(self, row: Row) -> Bool {
  require row >= 0
  claim result == (@slot(row) is :known(_))

  @has_page(row / page_size) and @page(row / page_size).has(row % page_size)
}

// Returns the row's value, or none if that's missing.
pub fn Cache.value(self, row: Row) -> read K? {
  require row >= 0
  claim @holds(row, result)

  @page(row / page_size).value(row % page_size)
}

pub spec fn Cache.holds(self, row: Row, value: K?) -> Bool {
  row >= 0 and @has(row) and @slot(row) is :known(held) and identical(held, value)
}

// Calls `key` for each of the rows that the cache doesn't have yet.
pub fn Cache.fill<K: Ordered + Copy + Owned>(edit self, rows: [Row], key: fn(Row) -> K?) {
  claim every row: Row {
    if row >= 0 { @has(row) == ((old self).has(row) or rows.has(row)) }
  }

  claim every row: Row {
    every value: K? {
      if (old self).holds(row, value) { @holds(row, value) }
    }
  }

  claim every row: Row {
    if row >= 0 and @has(row) and not (old self).has(row) {
      ask_key(key, row) returns _ and ask_key(key, row) is some(given) and @holds(row, given.value)
    }
  }

  @prepare_to_change(rows)
  for row in rows {
    if not @has(row) { @compute(row, key) }
  }
}

// Drops the values that these rows have.
pub fn Cache.forget<K: Copy + Owned>(edit self, rows: [Row]) {
  claim every row: Row {
    if row >= 0 { @has(row) == ((old self).has(row) and not rows.has(row)) }
  }

  claim every row: Row {
    every value: K? {
      if (old self).holds(row, value) and not rows.has(row) { @holds(row, value) }
    }
  }

  @prepare_to_change(rows)
  for row in rows {
    if @has(row) { @set(row, :unknown) }
  }
}

// Returns a cache of just these rows, which are numbered again from 0.
pub fn Cache.renumbered<K: Copy + Owned>(self, rows: [Row]) -> Cache<K> {
  claim every at: Row {
    if at >= 0 {
      result.has(at) == (at < rows.size and rows[at] >= 0 and @has(rows[at]))
    }
  }

  claim every at, row in rows {
    every value: K? {
      if @holds(row, value) { result.holds(at, value) }
    }
  }

  var moved = Cache<K>.new()
  for at, row in rows {
    if @has(row) { moved.set(at, :known(@value(row))) }
  }

  moved
}

// This is the only place where a key is called.
fn Cache.compute<K: Ordered + Copy + Owned>(edit self, row: Row, key: fn(Row) -> K?) {
  proved require row >= 0 and not @has(row)

  @set(row, :known(comparable(key(row))))
}

fn Cache.set<K: Copy + Owned>(edit self, row: Row, take slot: Slot<K>) {
  require row >= 0
  claim every other: Row {
    if other >= 0 {
      identical(@slot(other), if other == row { old slot } else { (old self).slot(other) })
    }
  }

  // Only the first page grows bit by bit. Any other is small beside the rows before it.
  size = if row < page_size { row + 1 } else { page_size }
  @edit_page(row / page_size, shared => shared.edit_value(page => {
    page.set(row % page_size, replace(edit slot, :unknown), size)
  }))
}

// A small change boxes its pages, so that later ones there copy no values. A large one copies each
// page just once, for all of its rows, and leaves it as it is.
fn Cache.prepare_to_change<K: Copy + Owned>(edit self, rows: [Row]) {
  claim @has_slots_of(old self)

  if rows.size > few_rows { return }
  for row in rows {
    if @has_page(row / page_size) { @box(row / page_size) }
  }
}

// Pages that are `max_boxed_pages` apart take turns to be boxed. Only the newest of them can take
// the turn from another, or edits all over a large table would keep boxing and packing its pages.
fn Cache.box<K: Copy + Owned>(edit self, number: Size) {
  claim @has_slots_of(old self)

  var holder: Size? = none, newest = number
  for other in number % max_boxed_pages..@books.size * pages_in_book by max_boxed_pages {
    if not @has_page(other) { continue }
    if @page(other) is :boxed(_) { holder = other }
    newest = other
  }

  if holder is some(other) {
    if other == number or newest != number { return }
    @edit_page(other, page => page = Frozen.of(page.as_packed()))
  }

  @edit_page(number, page => page = Frozen.of(page.as_boxed()))
}

spec fn Cache.has_slots_of(self, other: Cache<K>) -> Bool {
  every row: Row {
    if row >= 0 { identical(@slot(row), other.slot(row)) }
  }
}

fn Cache.edit_page<K: Copy + Owned>(
  edit self,
  number: Size,
  change: nonblocking fn(edit Frozen<Page<K>>),
) {
  book = number / pages_in_book
  place = number % pages_in_book
  if book >= @books.size { @books.grow_to(book + 1, Frozen.of([])) }
  @books[book].edit_value(pages => {
    if place >= pages.size { pages.grow_to(place + 1, Frozen.of(Page())) }
    change(edit pages[place])
  })
}
