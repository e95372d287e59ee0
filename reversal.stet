// Turns one key round in rows that are already sorted, without sorting them again.
//
// A group is a stretch of rows that the earlier keys leave tied, and a run is a stretch of a group
// that this key leaves tied too. Reversing the key only changes the order of each group's runs.
// Groups and runs are marked as ties are, by whether each row is in the one before it.

import ./cache { Row }
import ./column { Column }

// Puts the runs of each group in the opposite order, apart from a run of missing values.
internal fn reverse_groups<T>(
  edit rows: [Row],
  edit is_tied: [Bool],
  in_group: [Bool],
  in_run: [Bool],
  column: Column<T>,
) {
  var start = 0
  while start < rows.size {
    end = end_of(in_group, start)

    // The key may not have been computed for a row that's alone.
    if end - start > 1 {
      (first, last) = without_missing(rows, in_run, start, end, column)
      reverse_runs(edit rows, edit is_tied, in_run, first, last)
    }

    start = end
  }
}

// Narrows a group to the rows that have a value. The others make one run, at one end of it.
fn without_missing<T>(
  rows: [Row],
  in_run: [Bool],
  start: Int,
  end: Int,
  column: Column<T>,
) -> (Int, Int) {
  match column.criterion.rule.missing {
    :first if column.is_missing(rows[start]) => (end_of(in_run, start), end)
    :last if column.is_missing(rows[end - 1]) => (start, start_of(in_run, end - 1))
    else => (start, end)
  }
}

// Each run is turned round twice, so the later keys' order and ties stay as they were within it.
fn reverse_runs(edit rows: [Row], edit is_tied: [Bool], in_run: [Bool], start: Int, end: Int) {
  var run_start = start
  while run_start < end {
    run_end = end_of(in_run, run_start)
    turn_round(edit rows, edit is_tied, run_start, run_end)
    run_start = run_end
  }

  turn_round(edit rows, edit is_tied, start, end)
}

// A mark is about a row and the one before it, so the first one stays where it is.
fn turn_round(edit rows: [Row], edit is_tied: [Bool], start: Int, end: Int) {
  if end - start < 2 { return }
  rows[start..end].reverse()
  is_tied[start + 1..end].reverse()
}

// Returns where the marked tie that has this position starts.
fn start_of(is_tied: [Bool], position: Int) -> Int {
  var start = position
  while is_tied[start] { start -= 1 }
  start
}

// Returns the first position after the marked tie that has this one.
fn end_of(is_tied: [Bool], position: Int) -> Int {
  var end = position + 1
  while end < is_tied.size and is_tied[end] { end += 1 }
  end
}
