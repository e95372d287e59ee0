// Remembers what one key function returned for each row, so that it's never asked twice.
//
// A column has to copy its cache in order to change it (see column.stet), so a cache is a tree
// whose parts are shared. A change copies just the path from the top to its own slot.
//
//   cache        A list of books, which stays short.
//   book         Up to 64 pages.
//   page         The slots of 256 rows. Row r has slot r % 256 of page r / 256.
//   slot         One row's value, which may be missing, or nothing if it hasn't been computed.
//
// A page is in one of two forms (see page.stet):
//
//   packed       Its slots are side by side. That's small and quick to read, but copying the page
//                copies every value.
//   boxed        It has 16 shared lines of 16 slots, and each value is in a shared box of its own.
//                That takes more memory, but copying the page copies no value.
//
// Pages start packed. A change to a few rows boxes their pages, since more such changes are likely.
// To keep a large table small, only `max_boxed_pages` can be boxed at once, and `Cache.box` says
// which. Each list grows only when a row needs it to, so a small table has a small cache.

import ./ask { ask_key }
import ./page { Page, Slot, page_size }
import ./rows { Row }
import ./rule { comparable }

// A million rows then have about as many books as a book has pages, which makes the least to copy.
const pages_in_book = 64

// README.md promises that this many of the newest rows can always be boxed.
const promised_boxed_rows = 32_000

// The newest pages can always be boxed. The last of them may hold just one row, so it doesn't count
// toward the promise.
const max_boxed_pages = 128
claim (max_boxed_pages - 1) * page_size >= promised_boxed_rows

// A change to this many rows is small. Inserting one row fills at most two.
const few_rows = 8

type Book<K: Owned> = Frozen<List<Frozen<Page<K>>>>

pub type Cache<K: Owned> { books: List<Book<K>> = [] }

pub fn Cache.new() -> Cache<K> { Cache {} }

// Pages are numbered from 0, through all of the books.
fn Cache.has_page(self, number: Size) -> Bool {
  number / pages_in_book < @books.size
    and number % pages_in_book < @books[number / pages_in_book].size
}

fn Cache.page(self, number: Size) -> read Page<K> {
  @books[number / pages_in_book][number % pages_in_book].value
}

spec fn Cache.slot(self, row: Row) -> Slot<K> {
  number = row / page_size
  book = @books.get(number / pages_in_book) else return :unknown
  page = book.get(number % pages_in_book) else return :unknown
  page.slot(row % page_size)
}

pub fn Cache.has(self, row: Row) -> Bool {
  require row >= 0
  claim result == (@slot(row) is :known(_))

  @has_page(row / page_size) and @page(row / page_size).has(row % page_size)
}

// Returns the row's value, or none if that's missing.
pub fn Cache.value(self, row: Row) -> read K? {
  require row >= 0
  claim @holds(row, result)

  @page(row / page_size).value(row % page_size)
}

pub spec fn Cache.holds(self, row: Row, value: K?) -> Bool {
  row >= 0 and @has(row) and @slot(row) is :known(held) and identical(held, value)
}

// Calls `key` for each of the rows that the cache doesn't have yet.
pub fn Cache.fill<K: Ordered + Copy + Owned>(edit self, rows: [Row], key: fn(Row) -> K?) {
  claim every row: Row {
    if row >= 0 { @has(row) == ((old self).has(row) or rows.has(row)) }
  }

  claim every row: Row {
    every value: K? {
      if (old self).holds(row, value) { @holds(row, value) }
    }
  }

  claim every row: Row {
    if row >= 0 and @has(row) and not (old self).has(row) {
      ask_key(key, row) returns _ and ask_key(key, row) is some(given) and @holds(row, given.value)
    }
  }

  @prepare_to_change(rows)
  for row in rows {
    if not @has(row) { @compute(row, key) }
  }
}

// Drops the values that these rows have.
pub fn Cache.forget<K: Copy + Owned>(edit self, rows: [Row]) {
  claim every row: Row {
    if row >= 0 { @has(row) == ((old self).has(row) and not rows.has(row)) }
  }

  claim every row: Row {
    every value: K? {
      if (old self).holds(row, value) and not rows.has(row) { @holds(row, value) }
    }
  }

  @prepare_to_change(rows)
  for row in rows {
    if @has(row) { @set(row, :unknown) }
  }
}

// Returns a cache of just these rows, which are numbered again from 0.
pub fn Cache.renumbered<K: Copy + Owned>(self, rows: [Row]) -> Cache<K> {
  claim every at: Row {
    if at >= 0 {
      result.has(at) == (at < rows.size and rows[at] >= 0 and @has(rows[at]))
    }
  }

  claim every at, row in rows {
    every value: K? {
      if @holds(row, value) { result.holds(at, value) }
    }
  }

  var moved = Cache<K>.new()
  for at, row in rows {
    if @has(row) { moved.set(at, :known(@value(row))) }
  }

  moved
}

// This is the only place where a key is called.
fn Cache.compute<K: Ordered + Copy + Owned>(edit self, row: Row, key: fn(Row) -> K?) {
  proved require row >= 0 and not @has(row)

  @set(row, :known(comparable(key(row))))
}

fn Cache.set<K: Copy + Owned>(edit self, row: Row, take slot: Slot<K>) {
  require row >= 0
  claim every other: Row {
    if other >= 0 {
      identical(@slot(other), if other == row { old slot } else { (old self).slot(other) })
    }
  }

  @edit_page(row / page_size, shared => shared.edit_value(page => {
    page.set(row % page_size, replace(edit slot, :unknown), is_first: row < page_size)
  }))
}

// A small change boxes its pages, so that later ones there copy no values. A large one copies each
// page just once, for all of its rows, and leaves it as it is.
fn Cache.prepare_to_change<K: Copy + Owned>(edit self, rows: [Row]) {
  claim @has_slots_of(old self)

  if rows.size > few_rows { return }
  for row in rows {
    if @has_page(row / page_size) { @box(row / page_size) }
  }
}

// Boxes a page, if it may be boxed.
//
// Pages whose numbers are a multiple of `max_boxed_pages` apart are rivals, as 3, 131 and 259 are.
// Just one of them can be boxed at a time. The first to ask gets to be, and after that only the
// newest can take its place. If any could, edits all over a large table would keep boxing and
// packing its pages.
fn Cache.box<K: Copy + Owned>(edit self, number: Size) {
  claim @has_slots_of(old self)

  if @page(number) is :boxed(_) { return }
  if @boxed_rival(number) is some(rival) {
    if @has_newer_rival(number) { return }
    @edit_page(rival, page => page = Frozen.of(page.as_packed()))
  }

  @edit_page(number, page => page = Frozen.of(page.as_boxed()))
}

// Returns the rival of a packed page that's boxed, if one is.
fn Cache.boxed_rival(self, number: Size) -> Size? {
  for other in number % max_boxed_pages..@books.size * pages_in_book by max_boxed_pages {
    if @has_page(other) and @page(other) is :boxed(_) { return other }
  }

  none
}

// A book may be short of pages, so the next rival can be absent while a later one is there.
fn Cache.has_newer_rival(self, number: Size) -> Bool {
  for other in number + max_boxed_pages..@books.size * pages_in_book by max_boxed_pages {
    if @has_page(other) { return true }
  }

  false
}

spec fn Cache.has_slots_of(self, other: Cache<K>) -> Bool {
  every row: Row {
    if row >= 0 { identical(@slot(row), other.slot(row)) }
  }
}

// Changes a page, after adding any books and empty pages that are needed to reach it.
fn Cache.edit_page<K: Copy + Owned>(
  edit self,
  number: Size,
  change: nonblocking fn(edit Frozen<Page<K>>),
) {
  book = number / pages_in_book
  place = number % pages_in_book
  if book >= @books.size { @books.grow_to(book + 1, Frozen.of([])) }
  @books[book].edit_value(pages => {
    if place >= pages.size { pages.grow_to(place + 1, Frozen.of(Page())) }
    change(edit pages[place])
  })
}
