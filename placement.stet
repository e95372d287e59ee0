// Finds where new rows go among rows that are already sorted, one key at a time.

import ./cache { Row }
import ./column { Column }

type Span { start: Int, end: Int }

fn Span.size(self) -> Int { @end - @start }

// Some new rows and all the sorted rows that they tie with so far. If there are none of those,
// `among` is the gap where the new rows go.
type Group { arrivals: Span, among: Span }

fn Group.is_tie(self) -> Bool { @arrivals.size() + @among.size() > 1 }

// Where a new row goes. `gap` is the number of old rows that come before it, and `is_tied` says
// whether it ties with the row that will be just before it, old or new.
pub data Place { row: Row, gap: Int, is_tied: Bool }

// The new rows, sorted by the keys so far, and their groups in the same order.
pub type Placement { pub readonly arrivals: List<Row>, groups: List<Group> }

// Starts with the rows from `old_count` on as the new ones, and everything tied.
pub fn Placement.new(old_count: Size, new_count: Size) -> Placement {
  everything = Group {
    arrivals: Span { start: 0, end: new_count },
    among: Span { start: 0, end: old_count },
  }

  Placement { arrivals: List.filled_by(new_count, at => old_count + at), groups: [everything] }
}

// Returns the rows that the next key has to be filled for. Old rows that tied with each other had
// it computed then, but one that stood alone may need it now that a new row has joined it.
pub fn Placement.rows_to_fill(self, sorted: [Row]) -> List<Row> {
  var rows = List<Row>()
  for group in @groups {
    if not group.is_tie() { continue }
    if group.among.size() == 1 { rows.push(sorted[group.among.start]) }
    rows.extend(@arrivals[group.arrivals.start..group.arrivals.end])
  }

  rows
}

// Splits each tie by the next key.
pub fn Placement.refine<T>(edit self, sorted: [Row], column: Column<T>) {
  claim is_permutation(@arrivals, old @arrivals)

  for group in @groups.take() {
    if group.is_tie() { @split(group, sorted, column) } else { @groups.push(group) }
  }
}

fn Placement.split<T>(edit self, group: Group, sorted: [Row], column: Column<T>) {
  claim is_permutation(@arrivals, old @arrivals)

  Span { start: first, end: last } = group.arrivals
  @arrivals[first..last].sort_with((a, b) => column.compare(a, b) == :before)

  var start = first
  for end in first + 1..last + 1 {
    row = @arrivals[start]
    if end < last and column.compare(row, @arrivals[end]) == :tied { continue }
    among = find_tied(sorted, group.among, row, column)
    @groups.push(Group { arrivals: Span { start, end }, among })
    start = end
  }
}

// Narrows a span that's sorted by this column to the rows that tie with `row`.
fn find_tied<T>(sorted: [Row], span: Span, row: Row, column: Column<T>) -> Span {
  start = span.start
    + sorted[span.start..span.end].partition_point(other => column.compare(other, row) == :before)
  count = sorted[start..span.end].partition_point(other => column.compare(other, row) == :tied)
  Span { start, end: start + count }
}

// Returns the new rows' places in sorted order. Each goes after the old rows that it ties with.
pub fn Placement.places(self) -> List<Place> {
  claim result.map(place => place.row) == @arrivals

  var places = List<Place>(), current = 0
  for at, row in @arrivals {
    if at == @groups[current].arrivals.end { current += 1 }
    Group { arrivals, among } = @groups[current]
    places.push(Place { row, gap: among.end, is_tied: at > arrivals.start or among.size() > 0 })
  }

  places
}
