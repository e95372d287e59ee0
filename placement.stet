// Finds where new rows go among rows that are already sorted, one key at a time.

import ./column { Column, filled_column_breaks_ties }
import ./criterion { Criterion }
import ./ranks { Ranks, Refinement, more_records_keep_ranks, neighbors_give_order, ranks_by }
import ./rows { Row, extends }

type Span { start: Int, end: Int }

fn Span.size(self) -> Int { @end - @start }

// True if the rows before the span have lower ranks, those in it have this one, and the rest have
// higher ones.
spec fn Span.is_run<T>(self, rows: [Row], ranks: Ranks<T>, rank: Int) -> Bool {
  0 <= @start <= @end <= rows.size and every at, row in rows {
    (at < @start) == (ranks.at(row) < rank) and (at < @end) == (ranks.at(row) <= rank)
  }
}

// Some new rows and all the sorted rows that they tie with so far. If there are none of those,
// `among` is the gap where the new rows go.
type Group { arrivals: Span, among: Span }

fn Group.is_tie(self) -> Bool { @arrivals.size() + @among.size() > 1 }

spec fn Group.is_right<T>(self, arrivals: [Row], sorted: [Row], ranks: Ranks<T>) -> Bool {
  first = arrivals.get(@arrivals.start) else return false
  rank = ranks.at(first)
  @arrivals.start < @arrivals.end
    and @arrivals.is_run(arrivals, ranks, rank)
    and @among.is_run(sorted, ranks, rank)
}

// True if the groups have the first `count` arrivals between them, in order.
spec fn cover(groups: [Group], count: Int) -> Bool {
  count == arrivals_before(groups, groups.size)
    and every at, group in groups { group.arrivals.start == arrivals_before(groups, at) }
}

// How many arrivals are in the groups before this one.
spec fn arrivals_before(groups: [Group], at: Int) -> Int {
  if 0 < at <= groups.size { groups[at - 1].arrivals.end } else { 0 }
}

// Where a new row goes. `gap` is the number of old rows that come before it, and `is_tied` says
// whether it ties with the row that will be just before it, old or new. `ties_next` says whether it
// ties with the first old row after it.
pub data Place { row: Row, gap: Int, is_tied: Bool, ties_next: Bool }

// True if the places are in order, and each is where the ranks put its row.
pub spec fn are_right<T>(places: [Place], sorted: [Row], ranks: Ranks<T>) -> Bool {
  every earlier, place in places {
    rank = ranks.at(place.row)
    0 <= place.gap <= sorted.size
      and (earlier == 0 or ranks.precedes(places[earlier - 1].row, place.row))
      and (every at, row in sorted { (at < place.gap) == ranks.precedes(row, place.row) })
      and not sorted.has(place.row)
      and place.ties_next == (place.gap < sorted.size and ranks.at(sorted[place.gap]) == rank)
      and place.is_tied
        == ((earlier > 0 and ranks.at(places[earlier - 1].row) == rank)
          or (place.gap > 0 and ranks.at(sorted[place.gap - 1]) == rank))
  }
}

// The new rows, sorted by the keys so far, and their groups in the same order.
pub type Placement { pub readonly arrivals: List<Row>, groups: List<Group> }

// True if the arrivals are sorted and grouped by these ranks.
pub spec fn Placement.is_right<T>(self, sorted: [Row], ranks: Ranks<T>) -> Bool {
  ranks.orders(@arrivals) and @has_right_groups(sorted, ranks, @arrivals.size)
}

spec fn Placement.has_right_groups<T>(self, sorted: [Row], ranks: Ranks<T>, count: Int) -> Bool {
  ranks.has_rows(sorted)
    and ranks.has_rows(@arrivals)
    and are_apart(sorted, @arrivals)
    and cover(@groups, count)
    and every group in @groups { group.is_right(@arrivals, sorted, ranks) }
}

// True if no row is in both lists.
pub spec fn are_apart(sorted: [Row], arrivals: [Row]) -> Bool {
  every row in arrivals { not sorted.has(row) }
}

// Starts with everything tied. The arrivals have to be in input order.
pub fn Placement.new(old_count: Size, take arrivals: List<Row>) -> Placement {
  everything = Group {
    arrivals: Span { start: 0, end: arrivals.size },
    among: Span { start: 0, end: old_count },
  }

  Placement { arrivals, groups: [everything] }
}

// Fills the next key's column for the rows that now need it, and splits each tie by that key.
// `earlier` is the keys before it, and `old_records` are those that it had been filled for.
internal fn Placement.apply<T>(
  edit self,
  edit column: Column<T>,
  records: [T?],
  sorted: [Row],
  earlier: ProofOnly<List<Criterion<T>>>,
  old_records: ProofOnly<List<T?>>,
) {
  spec coarse = ranks_by(earlier, records)
  spec fine = ranks_by(earlier + [(old column).criterion], records)
  proved require earlier.size <= Size.max_items(), sorted.all_distinct(row => row)
  proved require ranks_by(earlier, old_records).has_just(sorted), extends(records, old_records)
  proved require @is_right(sorted, coarse), @has_every_row(sorted, coarse), fine.rise(sorted)
  proved require column.is_filled_for(old_records, ranks_by(earlier, old_records))
  claim is_permutation(@arrivals, old @arrivals) and @is_right(sorted, fine)
  claim identical(column.criterion, (old column).criterion)
    and column.is_filled_for(records, coarse)
    and column.adds_tied(old column, coarse)

  proof more_records_keep_ranks(earlier, old_records, records)
  column.fill(records, @rows_to_fill<T>(sorted, proof_only(coarse)))
  proof filled_column_breaks_ties(column, earlier, records)
  @refine(sorted, column, proof_only(Refinement { coarse, fine }))
}

// Returns the rows that the next key has to be filled for. Old rows that tied with each other had
// it computed then, but one that stood alone may need it now that a new row has joined it.
fn Placement.rows_to_fill<T>(self, sorted: [Row], ranks: ProofOnly<Ranks<T>>) -> List<Row> {
  proved require @is_right(sorted, ranks), @has_every_row(sorted, ranks)
  proved require sorted.all_distinct(row => row)
  claim every row in result { ranks.is_tied(row) }
  claim every row in 0..ranks.size() {
    if ranks.is_tied(row) { result.has(row) or ranks.is_tied_among(row, sorted) }
  }

  var rows = List<Row>()
  for done, group in @groups {
    invariant every earlier in 0..done {
      every row: Row {
        if @groups[earlier].needs(row, @arrivals, sorted) { rows.has(row) }
      }
    }

    if not group.is_tie() { continue }
    proof needed_rows_are_tied(group, @arrivals, sorted, ranks)
    if group.among.size() == 1 { rows.push(sorted[group.among.start]) }
    rows.extend(@arrivals[group.arrivals.start..group.arrivals.end])
  }

  prove every row in 0..ranks.size() {
    if ranks.is_tied(row) and not ranks.is_tied_among(row, sorted) { rows.has(row) }
  } by {
    newly_tied_row_is_needed(self, sorted, ranks, row)
  }

  rows
}

pub spec fn Placement.has_every_row<T>(self, sorted: [Row], ranks: Ranks<T>) -> Bool {
  every row in 0..ranks.size() {
    if ranks.has(row) { sorted.has(row) or @arrivals.has(row) }
  }
}

// True if `rows_to_fill` takes this row from this group.
spec fn Group.needs(self, row: Row, arrivals: [Row], sorted: [Row]) -> Bool {
  among = @among.end - @among.start
  @arrivals.end - @arrivals.start + among > 1
    and ((among == 1 and sorted.get(@among.start) == row)
      or any at in @arrivals.start..@arrivals.end { arrivals.get(at) == row })
}

proof fn needed_rows_are_tied<T>(group: Group, arrivals: [Row], sorted: [Row], ranks: Ranks<T>) {
  require group.is_right(arrivals, sorted, ranks), group.is_tie(), ranks.orders(arrivals)
  require ranks.has_rows(sorted), ranks.has_rows(arrivals), are_apart(sorted, arrivals)
  claim every at in group.among.start..group.among.end { ranks.is_tied(sorted[at]) }
  claim every at in group.arrivals.start..group.arrivals.end { ranks.is_tied(arrivals[at]) }

  first = arrivals[group.arrivals.start]
  other = if group.among.start < group.among.end {
    sorted[group.among.start]
  } else {
    arrivals[group.arrivals.start + 1]
  }

  prove other != first and ranks.at(other) == ranks.at(first)
}

proof fn newly_tied_row_is_needed<T>(
  placement: Placement,
  sorted: [Row],
  ranks: Ranks<T>,
  row: Row,
) {
  require placement.is_right(sorted, ranks), placement.has_every_row(sorted, ranks)
  require sorted.all_distinct(it => it), ranks.is_tied(row), not ranks.is_tied_among(row, sorted)
  claim any group in placement.groups { group.needs(row, placement.arrivals, sorted) }

  // Either this row or one that it ties with is an arrival, and that one's group has them both.
  other = ranks.partner(row)
  arrival = if placement.arrivals.has(row) { row } else { other }
  group = group_with(placement.groups, placement.arrivals.find(arrival) else 0)
  prove if group.among.start + 1 < group.among.end {
    sorted[group.among.start] != sorted[group.among.start + 1]
  }
}

spec fn group_with(groups: [Group], arrival: Int) -> Group {
  require 0 <= arrival < arrivals_before(groups, groups.size),
    cover(groups, arrivals_before(groups, groups.size))
  claim groups.has(result) and result.arrivals.start <= arrival < result.arrivals.end

  groups[groups.find_where(group => arrival < group.arrivals.end) else 0]
}

// Splits each tie by the next key.
fn Placement.refine<T>(
  edit self,
  sorted: [Row],
  column: Column<T>,
  step: ProofOnly<Refinement<T>>,
) {
  proved require @is_right(sorted, step.coarse), column.breaks_ties(step), step.fine.rise(sorted)
  claim is_permutation(@arrivals, old @arrivals)
  claim @is_right(sorted, step.fine)

  @sort_groups(sorted, column, step)
  groups = @groups.take()
  for done, group in groups {
    invariant @has_right_groups(sorted, step.fine, arrivals_before(groups, done))

    if group.is_tie() { @split_group(group, sorted, column, step) } else { @groups.push(group) }
  }
}

fn Placement.sort_groups<T>(
  edit self,
  _sorted: [Row],
  column: Column<T>,
  step: ProofOnly<Refinement<T>>,
) {
  proved require @is_right(_sorted, step.coarse), column.breaks_ties(step)
  claim is_permutation(@arrivals, old @arrivals) and step.fine.orders(@arrivals)
  claim @has_right_groups(_sorted, step.coarse, @arrivals.size)

  for done, group in @groups {
    invariant every at, row in @arrivals {
      step.coarse.at(row) == step.coarse.at((old @arrivals)[at])
    }

    invariant every at, row in @arrivals {
      at < arrivals_before(@groups, done) or row == (old @arrivals)[at]
    }

    invariant every at in 1..@arrivals.size {
      at >= arrivals_before(@groups, done) or step.fine.precedes(@arrivals[at - 1], @arrivals[at])
    }

    column.sort_part(edit @arrivals, group.arrivals.start, group.arrivals.end, step)
  }

  proof neighbors_give_order(step.fine, @arrivals)
}

// Adds a group for each value that the key has among this group's arrivals, which are sorted by it.
fn Placement.split_group<T>(
  edit self,
  group: Group,
  sorted: [Row],
  column: Column<T>,
  step: ProofOnly<Refinement<T>>,
) {
  proved require column.breaks_ties(step), step.fine.rise(sorted), step.fine.orders(@arrivals)
  proved require group.is_right(@arrivals, sorted, step.coarse)
  proved require @has_right_groups(sorted, step.fine, group.arrivals.start)
  claim @arrivals == old @arrivals
  claim @has_right_groups(sorted, step.fine, group.arrivals.end)

  Span { start: first, end: last } = group.arrivals
  var start = first
  for end in first + 1..last + 1 {
    invariant first <= start < end and (end <= last or start == last)
    invariant @has_right_groups(sorted, step.fine, start)
    invariant if start < last {
      step.fine.at(@arrivals[start]) == step.fine.at(@arrivals[end - 1])
    }

    invariant if 0 < start < last {
      step.fine.at(@arrivals[start - 1]) < step.fine.at(@arrivals[start])
    }

    row = @arrivals[start]
    if end < last and column.compare(row, @arrivals[end]) == :tied { continue }
    arrivals = Span { start, end }
    prove arrivals.is_run(@arrivals, step.fine, step.fine.at(row))
    @groups.push(Group { arrivals, among: find_tied(sorted, group.among, row, column, step) })
    start = end
  }
}

// Narrows a span that's sorted by this column to the rows that tie with `row`.
fn find_tied<T>(
  sorted: [Row],
  span: Span,
  row: Row,
  column: Column<T>,
  step: ProofOnly<Refinement<T>>,
) -> Span {
  proved require column.breaks_ties(step), step.fine.rise(sorted)
  proved require step.coarse.has(row), step.coarse.has_rows(sorted), not sorted.has(row)
  proved require span.is_run(sorted, step.coarse, step.coarse.at(row))
  claim result.is_run(sorted, step.fine, step.fine.at(row))

  prove every at in span.start..span.end {
    column.compare_afresh(sorted[at], row) == step.fine.compare(sorted[at], row)
  }

  start = span.start
    + sorted[span.start..span.end].partition_point(other => column.compare(other, row) == :before)
  count = sorted[start..span.end].partition_point(other => column.compare(other, row) == :tied)
  Span { start, end: start + count }
}

// Returns the new rows' places in sorted order.
internal fn Placement.places<T>(self, sorted: [Row], ranks: ProofOnly<Ranks<T>>) -> List<Place> {
  proved require @is_right(sorted, ranks), ranks.orders(sorted)
  claim result.map(place => place.row) == @arrivals
  claim are_right(result, sorted, ranks)

  var places = List<Place>(), current = 0
  for at, row in @arrivals {
    invariant if @groups.get(current) is some(group) {
      group.arrivals.start <= at <= group.arrivals.end
    }

    if at == @groups[current].arrivals.end { current += 1 }
    Group { arrivals, among } = @groups[current]
    gap = find_gap<T>(sorted, among, row, ranks)
    is_tied = at > arrivals.start or gap > among.start
    places.push(Place { row, gap, is_tied, ties_next: gap < among.end })
  }

  places
}

// Finds where a row goes among those that it ties with, which are in input order.
fn find_gap<T>(sorted: [Row], tie: Span, row: Row, ranks: ProofOnly<Ranks<T>>) -> Int {
  proved require ranks.orders(sorted), tie.is_run(sorted, ranks, ranks.at(row))
  claim tie.start <= result <= tie.end
  claim every at, other in sorted { (at < result) == ranks.precedes(other, row) }

  // An inserted row always goes last, and needs no search.
  if tie.size() == 0 or sorted[tie.end - 1] < row { return tie.end }
  tie.start + sorted[tie.start..tie.end].partition_point(other => other < row)
}
