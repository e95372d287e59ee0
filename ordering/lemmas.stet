// What proved.stet needs to know about an ordering's private fields. Nothing else uses this.

part of multisort

// True if the two have the same keys, key values, records, input indexes, order and ties.
internal spec fn Ordering.is_same_as(self, other: Ordering<T>) -> Bool {
  @has_keys_of(other)
    and have_same_values(@keys, other.keys)
    and identical(@records, other.records)
    and @indexes == other.indexes
    and @rows == other.rows
    and @is_tied == other.is_tied
}

// The records and the keys decide the order and the ties, however an ordering came by them.
internal proof fn there_is_one_order<T>(a: Ordering<T>, b: Ordering<T>) {
  require identical(a.records, b.records), identical(chain_of(a.keys), chain_of(b.keys))
  claim a.rows == b.rows and a.is_tied == b.is_tied

  ranks = a.ranks()
  permutation_sorted(a.rows, b.rows, (x, y) => ranks.precedes(x, y))
}

// Edits leave no trace in the order. `fresh` was given just the records that `edited` still has,
// and `indexes` is the input index that each of them has there.
internal proof fn edits_leave_no_trace<T>(edited: Ordering<T>, fresh: Ordering<T>, indexes: [Int]) {
  require identical(chain_of(edited.keys), chain_of(fresh.keys)),
    rise_below(indexes, edited.next_index())
  require every index in 0..edited.next_index() {
    (edited.record_of(index) is not none) == indexes.has(index)
  }

  require identical(fresh.records, indexes.map(index => edited.record_of(index)))
  claim edited.size() == fresh.size() and edited.is_tied == fresh.is_tied
  claim every position in 0..edited.size() { identical(edited.at(position), fresh.at(position)) }

  chain = chain_of(edited.keys)
  kept = indexes.map(index => edited.indexes.find(index) else -1)

  // The fresh table's rows are the edited one's, numbered again in the same order.
  prove rise_below(kept, edited.records.size) and picks(fresh.records, edited.records, kept)
  prove every row, held in edited.records {
    if held is not none { kept.has(row) }
  } by {
    index = edited.indexes.at(row)
    prove 0 <= index < edited.next_index() and edited.indexes.find(index) == row
  }

  rows = fresh.rows.map(row => kept.get(row) else -1)
  old_numbers_keep_order(
    chain, fresh.records, edited.records, kept, fresh.rows, rows, fresh.is_tied,
  )
  ranks = ranks_by(chain, edited.records)
  same_members_sorted(edited.rows, rows, (a, b) => ranks.precedes(a, b))
}

// Only one key can be the first on which two records differ, whichever rows they're kept in.
internal proof fn first_differences_agree<T>(one: Ordering<T>, other: Ordering<T>, a: Int, b: Int) {
  require one.has_keys_of(other), 0 <= a < b < one.size(), one.size() == other.size()
  require identical(one.at(a), other.at(a)), identical(one.at(b), other.at(b))
  claim one.keys.size == other.keys.size
  claim every count in 0..=one.keys.size { one.compare(a, b, count) == other.compare(a, b, count) }
  claim every more in 0..=one.keys.size {
    every fewer in 0..more {
      if one.compare(a, b, more) == :tied { one.compare(a, b, fewer) == :tied }
    }
  }
}
