const book_size = page_size * pages_in_book

const edges = [
  page_size,
  2 * page_size,
  3 * page_size,
  4 * page_size,
  book_size,
  book_size + page_size,
  2 * book_size + page_size,
  3 * book_size,
]

// Spreads the rows over several pages and books, with neighbors on both sides of each edge.
fn spread(picks: [u8]) -> List<Row> {
  picks.map(pick => edges[Int(pick) / 4 % edges.size] + Int(pick) % 4 - 2)
}

fn every_row() -> List<Row> { spread(List.filled_by(4 * edges.size, pick => u8(pick))) }

fn label(row: Row) -> Text? {
  if row % 3 == 0 { none } else { "row {row}" }
}

test "a key is called once for each row that's asked for, and for no other" (
  batches: List<List<u8>>,
) {
  var cache = Cache<Text>.new(), calls = List<Row>(), asked = Set<Row>()
  for batch in batches {
    rows = spread(batch)
    asked.extend(rows)
    cache.fill(rows, row => {
      calls.push(row)
      label(row)
    })
  }

  expect calls == asked.keys()
  for row in 0..6 * page_size { expect cache.has(row) == asked.has(row) }
  for edge in edges {
    for row in edge - 4..edge + 4 { expect cache.has(row) == asked.has(row) }
  }

  for row in asked { expect cache.value(row) == label(row) }
}

test "filling a copy leaves the original as it was" {
  var original = Cache<Int>.new()
  original.fill([0], _ => 10)
  var other = copy original
  other.fill([0, 1], _ => 20)
  expect other.value(0) == 10 and other.value(1) == 20
  expect not original.has(1)
}

test "forgetting drops just those rows, and not from a copy" (filled: List<u8>, gone: List<u8>) {
  var original = Cache<Text>.new()
  original.fill(spread(filled), label)
  var cache = copy original
  cache.forget(spread(gone))
  for row in spread(filled + gone) {
    expect original.has(row) == spread(filled).has(row)
    expect cache.has(row) == not spread(gone).has(row)
    if cache.has(row) { expect cache.value(row) == label(row) }
  }
}

test "renumbering moves the values of these rows, and drops the rest" (
  filled: List<u8>,
  kept: List<u8>,
) {
  var cache = Cache<Text>.new()
  cache.fill(spread(filled), label)
  moved = cache.renumbered(spread(kept))
  for at, row in spread(kept) {
    expect moved.has(at) == cache.has(row)
    if moved.has(at) { expect moved.value(at) == label(row) }
  }

  for row in spread(filled) { expect row < kept.size or not moved.has(row) }
}

test "single changes keep every value, and no two rival pages are both boxed" (
  changes: List<(u8, Bool)>,
) {
  var cache = Cache<Text>.new(), held = Set.of(every_row())
  cache.fill(held.keys(), label)
  original = copy cache
  for (pick, is_fill) in changes {
    rows = spread([pick])
    if is_fill { cache.fill(rows, label) } else { cache.forget(rows) }
    if is_fill { held.add(rows[0]) } else { held.swap_remove(rows[0]) }
  }

  for row in every_row() {
    expect cache.has(row) == held.has(row) and original.value(row) == label(row)
    if cache.has(row) { expect cache.value(row) == label(row) }
  }

  boxed = List
    .filled_by(4 * pages_in_book, number => number)
    .filter(number => cache.has_page(number) and cache.page(number) is :boxed(_))
  expect Set.of(boxed.map(number => number % max_boxed_pages)).size == boxed.size
}

test "the first of some rival pages to change is boxed, and only the newest takes its place" {
  rivals = [0, max_boxed_pages, 2 * max_boxed_pages]
  var cache = Cache<Text>.new()
  cache.fill(rivals.flat_map(number => List.filled_by(9, at => number * page_size + at)), label)

  var boxed = List<List<Int>>()
  for number in [rivals[1], rivals[0], rivals[2], rivals[1]] {
    cache.forget([number * page_size])
    boxed.push(rivals.filter(rival => cache.page(rival) is :boxed(_)))
  }

  expect boxed == [[rivals[1]], [rivals[1]], [rivals[2]], [rivals[2]]]
}
