// How `then_by` and `then_by_optional` add a key, and sort each tie by it.

part of multisort

// Turns a key for `then_by` into one for `then_by_optional`.
internal fn always_present<T, K>(record: T, key: fn(T) -> K) -> K? { key(record) }

// Adds a key whose column is still empty.
fn Ordering.refine(edit self, take name: Text, take column: Column<T>) {
  proved require column.sources.is_empty()
  claim identical(@records, old @records) and adds_key(@keys, old @keys, name)
  claim @indexes == old @indexes and @size() == (old self).size() and last_is_lazy(@keys, @records)
  claim @keys.last() is some(added) and identical(added.column.criterion, column.criterion)

  // Wherever the earlier keys drew a line, it's still there and no row has crossed it.
  claim every line in 0..@size() {
    if not (old @is_tied)[line] {
      not @is_tied[line] and is_permutation(@rows[..line], (old @rows)[..line])
    }
  }

  spec chain = chain_of(@keys)
  spec step = Refinement {
    coarse: ranks_by(chain, @records),
    fine: ranks_by(chain + [column.criterion], @records),
  }

  ties = @ties()
  @fill_for_ties(edit column)
  proof filled_column_breaks_ties(column, chain, @records)

  for done, tie in ties {
    invariant @rows.size == old @rows.size and @is_tied.size == @rows.size
    invariant every at, row in @rows {
      step.coarse.has(row) and step.coarse.at(row) == step.coarse.at((old @rows)[at])
    }

    invariant every at in 0..@rows.size { (old @is_tied)[at] or not @is_tied[at] }

    invariant every later in done..ties.size {
      every at in ties[later].start..ties[later].end { @rows[at] == (old @rows)[at] }
    }

    invariant every earlier in 0..done {
      every at in ties[earlier].start + 1..ties[earlier].end {
        step.fine.is_in_place(@rows, @is_tied, at)
      }
    }

    sort_tie(edit @rows, edit @is_tied, tie, column, proof_only(step))
  }

  prove every at in 1..@rows.size {
    (old @is_tied)[at] or step.coarse.at(@rows[at - 1]) < step.coarse.at(@rows[at])
  }

  prove every at in 1..@rows.size { step.fine.is_in_place(@rows, @is_tied, at) }
  proof neighbors_give_order(step.fine, @rows)
  spec criterion = column.criterion
  @keys.push(NamedKey { name, column })
  prove identical(chain_of(@keys), chain + [criterion])
  prove every index in 0..@keys.size { identical(chain_of(@keys)[..index], chain[..index]) }
}

// Computes a new key for the records that are still tied.
fn Ordering.fill_for_ties(self, edit column: Column<T>) {
  spec ranks = @ranks()
  proved require column.sources.is_empty()
  claim identical(column.criterion, (old column).criterion)
    and column.is_filled_for(@records, ranks)
  claim every row: Row { column.sources.has(row) == ranks.is_tied(row) }

  rows = @tied_rows()
  column.fill(@records, rows)
  prove every row: Row {
    identical(column.sources.get(row), if rows.has(row) { record_in(@records, row) } else { none })
  }
}

fn Ordering.tied_rows(self) -> List<Row> {
  spec ranks = @ranks()
  claim every row: Row { result.has(row) == ranks.is_tied(row) }

  ties = @ties()
  var rows = List<Row>()
  for done, tie in ties {
    invariant every row in rows { ranks.is_tied(row) }
    invariant every earlier in ties[..done] {
      every at in earlier.start..earlier.end { rows.has(@rows[at]) }
    }

    rows.extend(@rows[tie.start..tie.end])
  }

  prove every at, row in @rows {
    if ranks.is_tied(row) { rows.has(row) }
  } by {
    ties_are_neighbors(ranks, @rows, @is_tied, at)
  }

  rows
}

// Sorts one tie by the next key, and marks the rows in it that still tie.
fn sort_tie<T>(
  edit rows: [Row],
  edit is_tied: [Bool],
  tie: Tie,
  column: Column<T>,
  step: ProofOnly<Refinement<T>>,
) {
  proved require is_tied.size == rows.size and column.breaks_ties(step)
  proved require step.coarse.has_rows(rows), step.coarse.orders_part(rows, tie.start, tie.end)
  proved require every at in tie.start + 1..tie.end {
    step.coarse.at(rows[at - 1]) == step.coarse.at(rows[at])
  }

  claim is_permutation(rows, old rows)
  claim every line in 0..rows.size {
    tie.start < line < tie.end or is_permutation(rows[..line], (old rows)[..line])
  }

  claim step.coarse.has_rows(rows)
  claim every at, row in rows { step.coarse.at(row) == step.coarse.at((old rows)[at]) }
  claim every at, row in rows { tie.start <= at < tie.end or row == (old rows)[at] }
  claim every at in 0..rows.size {
    if tie.start < at < tie.end {
      step.fine.is_in_place(rows, is_tied, at)
    } else {
      is_tied[at] == (old is_tied)[at]
    }
  }

  column.sort_part(edit rows, tie.start, tie.end, step)
  for at in tie.start + 1..tie.end {
    is_tied[at] = column.compare(rows[at - 1], rows[at]) == :tied
  }
}
