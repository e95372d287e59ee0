// Turns one key round in rows that are already sorted, without sorting them again.
//
// A group is a stretch of rows that the earlier keys leave tied, and a run is a stretch of a group
// that this key leaves tied too. Reversing the key only changes the order of each group's runs.
// Groups and runs are marked as ties are, by whether each row is tied to the one before it.

import ./column { Column }
import ./criterion { Criterion, compare_by, later_keys_never_overrule }
import ./ranks { Ranks, neighbors_give_order, ranks_by }
import ./rows { Row, record_in }

// Puts the runs of each group in the opposite order, apart from a run of missing values.
internal fn reverse_groups<T>(
  edit rows: [Row],
  edit is_tied: [Bool],
  in_group: [Bool],
  in_run: [Bool],
  column: Column<T>,
  step: ProofOnly<Reversal<T>>,
) {
  proved require step.is_sound(), identical(some(column.criterion), step.criterion)
  proved require column.is_filled_for(step.before.records, step.groups), step.before.has_rows(rows)
  proved require step.before.orders(rows), step.before.marks_ties(rows, is_tied)
  proved require step.groups.marks_ties(rows, in_group), step.runs.marks_ties(rows, in_run)
  claim is_permutation(rows, old rows)
  claim step.after.orders(rows) and step.after.marks_ties(rows, is_tied)

  prove every at in 0..rows.size {
    in_group[at]
      or (not in_run[at]
        and not is_tied[at]
        and (at == 0 or step.groups.at(rows[at - 1]) < step.groups.at(rows[at])))
  }

  var start = 0
  while start < rows.size {
    invariant 0 <= start <= rows.size and rows.size == old rows.size and is_tied.size == rows.size
    invariant start == rows.size or not in_group[start]
    invariant is_permutation(rows, old rows)
    invariant every at in start..rows.size {
      rows[at] == (old rows)[at] and is_tied[at] == (old is_tied)[at]
    }

    invariant every at in 0..start { step.is_in_group_of(rows[at], (old rows)[at]) }
    invariant every at in 0..start {
      if in_group[at] { step.after.is_in_place(rows, is_tied, at) } else { not is_tied[at] }
    }

    end = tie_end(in_group, start)

    // The key may not have been computed for a row that's alone.
    if end - start > 1 {
      proof marked_rows_tie(step.groups, old rows, in_group, start, end)
      prove every at in start..end { step.groups.is_tied(rows[at]) } by {
        prove step.groups.ties(rows[at], rows[if at == start { at + 1 } else { start }])
      }

      reverse_group(edit rows, edit is_tied, in_run, start, end, column, step)
    }

    start = end
  }

  prove every at in 1..rows.size { step.after.is_in_place(rows, is_tied, at) } by {
    if not in_group[at] {
      prove step.is_in_group_of(rows[at - 1], (old rows)[at - 1])
        and step.is_in_group_of(rows[at], (old rows)[at])
      prove step.groups.at(rows[at - 1]) < step.groups.at(rows[at])
      prove step.relates(rows[at - 1], rows[at])
      prove step.after.at(rows[at - 1]) < step.after.at(rows[at])
    }
  }

  proof neighbors_give_order(step.after, rows)
}

fn reverse_group<T>(
  edit rows: [Row],
  edit is_tied: [Bool],
  in_run: [Bool],
  start: Int,
  end: Int,
  column: Column<T>,
  step: ProofOnly<Reversal<T>>,
) {
  proved require step.is_sound(), step.is_stretch(rows, is_tied, in_run, start, end), start < end
  proved require identical(some(column.criterion), step.criterion)
  proved require every at in start..end {
    identical(column.sources.get(rows[at]), record_in(step.before.records, rows[at]))
  }

  claim stays_within(rows, is_tied, old rows, old is_tied, start, end)
  claim every at in start..end { step.is_in_group_of(rows[at], (old rows)[at]) }
  claim every at in start + 1..end { step.after.is_in_place(rows, is_tied, at) }

  (first, last) = without_missing(rows, proof_only(is_tied), in_run, start, end, column, step)
  prove step.is_stretch(rows, is_tied, in_run, first, last)
  prove every at in start + 1..end { in_run[at] or not is_tied[at] } by {
    prove step.relates(rows[at - 1], rows[at])
  }

  reverse_runs<T>(edit rows, edit is_tied, in_run, first, last, step)
  prove every at in start..end { step.is_in_group_of(rows[at], (old rows)[start]) }
  prove every at in start..end { step.is_missing(rows[at]) == not (first <= at < last) }
  prove every at in start + 1..end { step.after.is_in_place(rows, is_tied, at) } by {
    prove step.before.has(rows[at - 1])
      and step.before.has(rows[at])
      and step.groups.at(rows[at - 1]) == step.groups.at(rows[at])
    prove step.relates(rows[at - 1], rows[at]) and step.relates(rows[at], rows[at - 1])
    if at < first or at > last {
      prove rows[at - 1] == (old rows)[at - 1]
        and rows[at] == (old rows)[at]
        and is_tied[at] == (old is_tied)[at]
      prove step.before.is_in_place(rows, is_tied, at)
    } else if at == first or at == last {
      prove not is_tied[at]
      prove step.is_missing(rows[at - 1]) == (at == first)
        and step.is_missing(rows[at]) == (at == last)
      prove step.after.at(rows[at - 1]) < step.after.at(rows[at])
    }
  }
}

// Narrows a group to the rows that have a value. The others make one run, at one end of it.
fn without_missing<T>(
  rows: [Row],
  is_tied: ProofOnly<List<Bool>>,
  in_run: [Bool],
  start: Int,
  end: Int,
  column: Column<T>,
  step: ProofOnly<Reversal<T>>,
) -> (Int, Int) {
  proved require step.is_sound(), step.is_stretch(rows, is_tied, in_run, start, end), start < end
  proved require identical(some(column.criterion), step.criterion)
  proved require every at in start..end {
    identical(column.sources.get(rows[at]), record_in(step.before.records, rows[at]))
  }

  claim start <= result.0 <= result.1 <= end
    and is_edge(in_run, result.0)
    and is_edge(in_run, result.1)
  claim every at in start..end { step.is_missing(rows[at]) == not (result.0 <= at < result.1) }
  claim if step.puts_missing_first() { result.1 == end } else { result.0 == start }

  prove every at in start + 1..end {
    if in_run[at] { step.is_missing(rows[at - 1]) == step.is_missing(rows[at]) }
  }

  match column.criterion.rule.missing {
    :first if column.is_missing(rows[start]) => (tie_end(in_run, start), end)
    :last if column.is_missing(rows[end - 1]) => (start, tie_start(in_run, end - 1))
    else => (start, end)
  }
}

// Each run is turned round twice, so the later keys' order and ties stay as they were within it.
fn reverse_runs<T>(
  edit rows: [Row],
  edit is_tied: [Bool],
  in_run: [Bool],
  start: Int,
  end: Int,
  step: ProofOnly<Reversal<T>>,
) {
  proved require step.is_sound(), step.is_stretch(rows, is_tied, in_run, start, end)
  proved require every at in start..end { not step.is_missing(rows[at]) }
  claim stays_within(rows, is_tied, old rows, old is_tied, start, end)
  claim every at in start..end {
    step.is_in_group_of(rows[at], (old rows)[start]) and not step.is_missing(rows[at])
  }

  claim every at in start + 1..end { step.after.is_in_place(rows, is_tied, at) }

  prove every at in start + 1..end {
    if in_run[at] {
      step.after.is_in_place(rows, is_tied, at)
    } else {
      not is_tied[at] and step.runs.at(rows[at - 1]) < step.runs.at(rows[at])
    }
  }

  var run_start = start
  while run_start < end {
    invariant start <= run_start <= end and is_edge(in_run, run_start)
    invariant stays_within(rows, is_tied, old rows, old is_tied, start, run_start)
    invariant every at in start..run_start {
      step.is_in_group_of(rows[at], (old rows)[start])
        and not step.is_missing(rows[at])
        and step.runs.at(rows[at]) == step.runs.at((old rows)[at])
    }

    invariant every at in start + 1..run_start {
      if in_run[at] { step.is_backward(rows, is_tied, at) } else { not is_tied[at] }
    }

    run_end = tie_end(in_run, run_start)
    prove run_end <= end
    prove every at in run_start..run_end { step.runs.at(rows[at]) == step.runs.at(rows[run_start]) }
    turn_round(edit rows, edit is_tied, run_start, run_end)
    run_start = run_end
  }

  prove every at in start + 1..end { step.is_backward(rows, is_tied, at) } by { cases in_run[at] }
  turn_round(edit rows, edit is_tied, start, end)
}

// A mark is about a row and the one before it, so the first one stays where it is.
fn turn_round(edit rows: [Row], edit is_tied: [Bool], start: Int, end: Int) {
  proved require 0 <= start <= end <= rows.size, is_tied.size == rows.size
  claim stays_within(rows, is_tied, old rows, old is_tied, start, end)
  claim every at in start..end { rows[at] == (old rows)[start + end - 1 - at] }
  claim every at in start + 1..end { is_tied[at] == (old is_tied)[start + end - at] }

  if end - start < 2 { return }
  rows[start..end].reverse()
  is_tied[start + 1..end].reverse()
}

// Returns where the marked tie that has this position starts.
fn tie_start(is_tied: [Bool], position: Int) -> Int {
  proved require 0 <= position < is_tied.size
  claim 0 <= result <= position and not is_tied[result]
  claim every at in result + 1..position + 1 { is_tied[at] }

  var start = position
  while is_tied[start] { start -= 1 }
  start
}

// Returns the first position after the marked tie that has this one.
fn tie_end(is_tied: [Bool], position: Int) -> Int {
  proved require 0 <= position < is_tied.size
  claim position < result and is_edge(is_tied, result)
  claim every at in position + 1..result { is_tied[at] }

  var end = position + 1
  while end < is_tied.size and is_tied[end] { end += 1 }
  end
}

// True if no marked tie crosses from one side of a position to the other.
spec fn is_edge(is_tied: [Bool], at: Int) -> Bool {
  at == is_tied.size or (0 <= at < is_tied.size and not is_tied[at])
}

// True if only the rows in `start..end` have moved, and only the marks between them have changed.
spec fn stays_within(
  rows: [Row],
  is_tied: [Bool],
  old_rows: [Row],
  was_tied: [Bool],
  start: Int,
  end: Int,
) -> Bool {
  is_permutation(rows, old_rows)
    and rows.size == old_rows.size
    and is_tied.size == was_tied.size
    and (every at, row in rows { start <= at < end or row == old_rows[at] })
    and every at, mark in is_tied { start < at < end or mark == was_tied[at] }
}

// A key that's being reversed, and the ranks by the keys before it, by those and it, and by the
// whole chain before and after the change.
pub spec data Reversal<T> {
  // It's never none. But Stet proves nothing in a user's program unless it can make up a value of
  // each proof-only type, and it can't make up a Criterion.
  criterion: Criterion<T>?,
  groups: Ranks<T>,
  runs: Ranks<T>,
  before: Ranks<T>,
  after: Ranks<T>,
}

spec fn Reversal.is_missing(self, row: Row) -> Bool {
  record_in(@before.records, row) is some(record)
    and @criterion is some(criterion)
    and criterion.is_missing(record)
}

spec fn Reversal.puts_missing_first(self) -> Bool {
  @criterion is some(criterion) and criterion.rule.missing == :first
}

spec fn Reversal.is_in_group_of(self, row: Row, other: Row) -> Bool {
  @before.has(row) and @groups.at(row) == @groups.at(other)
}

pub spec fn Reversal.is_sound(self) -> Bool {
  identical(@groups.records, @before.records) and every a in 0..@before.size() {
    every b in 0..@before.size() {
      if @before.has(a) and @before.has(b) { @relates(a, b) }
    }
  }
}

// True if two rows change places just when they're in different runs of one group and both have
// values, and if the missing values are one run at the end of the group that was asked for.
spec fn Reversal.relates(self, a: Row, b: Row) -> Bool {
  by_group = @groups.compare(a, b)
  by_run = @runs.compare(a, b)
  swaps = by_group == :tied and by_run != :tied and not @is_missing(a) and not @is_missing(b)
  (by_group == :tied or by_run == by_group)
    and (by_run == :tied or @before.compare(a, b) == by_run)
    and @after.compare(a, b) == (if swaps { @before.compare(b, a) } else { @before.compare(a, b) })
    and if by_group == :tied and @is_missing(a) {
      by_run
        == if @is_missing(b) { :tied } else if @puts_missing_first() { :before } else { :after }
    }
}

// True if `start..end` is some whole runs of one group, which haven't been moved yet.
spec fn Reversal.is_stretch(
  self,
  rows: [Row],
  is_tied: [Bool],
  in_run: [Bool],
  start: Int,
  end: Int,
) -> Bool {
  is_tied.size == rows.size
    and in_run.size == rows.size
    and @before.orders_part(rows, start, end)
    and is_edge(in_run, start)
    and is_edge(in_run, end)
    and (every at in start..end { @is_in_group_of(rows[at], rows[start]) })
    and every at in start + 1..end {
      is_tied[at] == (@before.at(rows[at - 1]) == @before.at(rows[at]))
        and in_run[at] == (@runs.at(rows[at - 1]) == @runs.at(rows[at]))
    }
}

// True if the row at a position now belongs before the one before it, and is rightly marked.
spec fn Reversal.is_backward(self, rows: [Row], is_tied: [Bool], at: Int) -> Bool {
  0 < at < rows.size
    and at < is_tied.size
    and @after.precedes(rows[at], rows[at - 1])
    and is_tied[at] == (@after.at(rows[at - 1]) == @after.at(rows[at]))
}

proof fn marked_rows_tie<T>(ranks: Ranks<T>, rows: [Row], is_tied: [Bool], start: Int, end: Int) {
  require ranks.marks_ties(rows, is_tied), 0 <= start < end <= rows.size
  require every at in start + 1..end { is_tied[at] }
  claim every at in start..end { ranks.at(rows[at]) == ranks.at(rows[start]) }
}

// True if `after` is `before`, with the criterion at this index reversed.
pub spec fn reverses<T>(after: [Criterion<T>], before: [Criterion<T>], index: Int) -> Bool {
  0 <= index < before.size and after.size == before.size and every at, criterion in before {
    identical(after[at], if at == index { criterion.reversed() } else { criterion })
  }
}

// Describes reversing the key at an index, which turns `before` into `after`.
pub spec fn reversal_of<T>(
  after: [Criterion<T>],
  before: [Criterion<T>],
  index: Int,
  records: [T?],
) -> Reversal<T> {
  require reverses(after, before, index)

  Reversal {
    criterion: after[index],
    groups: ranks_by(before[..index], records),
    runs: ranks_by(before[..index + 1], records),
    before: ranks_by(before, records),
    after: ranks_by(after, records),
  }
}

pub proof fn reversal_is_sound<T>(
  after: [Criterion<T>],
  before: [Criterion<T>],
  index: Int,
  records: [T?],
) {
  require reverses(after, before, index)
  claim reversal_of(after, before, index, records).is_sound()

  step = reversal_of(after, before, index, records)
  prove every a in 0..records.size {
    every b in 0..records.size {
      if step.before.has(a) and step.before.has(b) { step.relates(a, b) }
    }
  } by {
    if records[a] is some(x) and records[b] is some(y) {
      only_its_decisions_change(after, before, index, before.size, x, y)
      later_keys_never_overrule(before, index + 1, x, y)
      prove identical(after[..before.size], after) and identical(before[..before.size], before)

      prove step.groups.compare(a, b) == compare_by(before[..index], x, y)
      prove step.runs.compare(a, b) == compare_by(before[..index + 1], x, y)
      prove step.before.compare(a, b) == compare_by(before, x, y)
      prove step.after.compare(a, b) == compare_by(after, x, y)
    }
  }
}

// The first `count` keys compare two records as they did, unless the reversed key decides.
proof fn only_its_decisions_change<T>(
  after: [Criterion<T>],
  before: [Criterion<T>],
  index: Int,
  count: Int,
  a: T,
  b: T,
) {
  spec decides = index < count
    and compare_by(before[..index], a, b) == :tied
    and before[index].compare(a, b) != :tied

  require reverses(after, before, index), 0 <= count <= before.size

  claim compare_by(after[..count], a, b)
    == if decides { after[index].compare(a, b) } else { compare_by(before[..count], a, b) }
  claim (compare_by(after[..count], a, b) == :tied) == (compare_by(before[..count], a, b) == :tied)

  decreases count

  if count > 0 {
    only_its_decisions_change(after, before, index, count - 1, a, b)
  }
}

// The same rows tie as before, at every point in the chain, so no key needs any more values.
pub proof fn reversing_keeps_ties<T>(
  after: [Criterion<T>],
  before: [Criterion<T>],
  index: Int,
  count: Int,
  records: [T?],
) {
  spec now = ranks_by(after[..count], records)
  spec was = ranks_by(before[..count], records)

  require reverses(after, before, index), 0 <= count <= before.size

  claim every row: Row { now.is_tied(row) == was.is_tied(row) }

  prove every a in 0..records.size {
    every b in 0..records.size { now.ties(a, b) == was.ties(a, b) }
  } by {
    if records[a] is some(x) and records[b] is some(y) {
      only_its_decisions_change(after, before, index, count, x, y)
    }
  }
}
