// An ordering's list of keys: what the claims say of it, and the changes that are made to it whole.

import ./column {
  Column, drops_rows, forgetting_leaves_enough, moves_rows, renumbering_leaves_enough,
}
import ./criterion { Criterion }
import ./ranks { ranks_by }
import ./reversal { reverses, reversing_keeps_ties }
import ./rows { Row, are_emptied, picks, rise_below }

pub data NamedKey<T> { name: Text, column: Column<T> }

// What each key says about two records. This isn't a method of Ordering, since a proof also needs
// it partway through an edit, when Ordering's claims don't hold and `self` can't be passed on.
pub spec fn chain_of<T>(keys: [NamedKey<T>]) -> [Criterion<T>] {
  keys.map(key => key.column.criterion)
}

pub spec fn names_of<T>(keys: [NamedKey<T>]) -> [Text] { keys.map(key => key.name) }

// True if each key has a value for the records that the earlier keys leave tied, and none that has
// gone.
pub spec fn are_filled<T>(keys: [NamedKey<T>], records: [T?]) -> Bool {
  every index, key in keys {
    key.column.is_filled_for(records, ranks_by(chain_of(keys)[..index], records))
  }
}

pub spec fn are_same_keys<T>(a: [NamedKey<T>], b: [NamedKey<T>]) -> Bool {
  identical(chain_of(a), chain_of(b)) and names_of(a) == names_of(b)
}

pub spec fn have_same_values<T>(a: [NamedKey<T>], b: [NamedKey<T>]) -> Bool {
  a.size == b.size and every at, key in a { identical(key.column.sources, b[at].column.sources) }
}

// True if `after` is `before` and then one more key, which has this name.
pub spec fn adds_key<T>(after: [NamedKey<T>], before: [NamedKey<T>], name: Text) -> Bool {
  added = after.last() else return false
  identical(after[..after.size - 1], before) and added.name == name
}

// True if the last key has values for just the records that the earlier keys leave tied.
pub spec fn last_is_lazy<T>(keys: [NamedKey<T>], records: [T?]) -> Bool {
  last = keys.last() else return false
  ranks = ranks_by(chain_of(keys)[..keys.size - 1], records)
  every row: Row { last.column.sources.has(row) == ranks.is_tied(row) }
}

// True if each key has kept its values, and gained just those that it lacked for tied records.
pub spec fn stay_lazy<T>(after: [NamedKey<T>], before: [NamedKey<T>], records: [T?]) -> Bool {
  after.size == before.size and every index, key in after {
    key.column.adds_tied(before[index].column, ranks_by(chain_of(before)[..index], records))
  }
}

// Gives the key at an index the other direction. The same rows tie, so no key needs more values.
internal fn reverse_key<T>(edit keys: [NamedKey<T>], index: Int, records: ProofOnly<List<T?>>) {
  proved require 0 <= index < keys.size, are_filled(keys, records)
  claim reverses(chain_of(keys), chain_of(old keys), index) and names_of(keys) == names_of(old keys)
  claim have_same_values(keys, old keys) and are_filled(keys, records)

  keys[index].column.reverse()
  prove reverses(chain_of(keys), chain_of(old keys), index)
  prove every at, key in keys {
    key.column.is_filled_for(records, ranks_by(chain_of(keys)[..at], records))
  } by {
    reversing_keeps_ties(chain_of(keys), chain_of(old keys), index, at, records)
  }
}

// What a removal has done to a list of rows. It has either emptied them, or dropped all the others
// and numbered these again from 0.
pub type RowChange = emptied | renumbered

// Makes the same change to each key's values as has been made to the records.
internal fn follow_rows<T>(
  edit keys: [NamedKey<T>],
  change: RowChange,
  rows: [Row],
  records: ProofOnly<List<T?>>,
  old_records: ProofOnly<List<T?>>,
) {
  proved require are_filled(keys, old_records), change.made_records(records, old_records, rows)
  claim are_filled(keys, records) and are_same_keys(keys, old keys)
  claim every index, key in keys {
    change.made_values(key.column, (old keys)[index].column, rows)
  }

  for edit key in keys {
    match change {
      :emptied => key.column.forget(rows)
      :renumbered => key.column.renumber(rows)
    }
  }

  prove identical(chain_of(keys), chain_of(old keys))
  prove every index, key in keys {
    key.column.is_filled_for(records, ranks_by(chain_of(keys)[..index], records))
  } by {
    before = (old keys)[index].column
    earlier = chain_of(keys)[..index]
    if change == :emptied {
      forgetting_leaves_enough(key.column, before, earlier, records, old_records, rows)
    } else {
      renumbering_leaves_enough(key.column, before, earlier, records, old_records, rows)
    }
  }
}

// True if making this change to these rows turns the records `before` into `after`.
spec fn RowChange.made_records<T>(self, after: [T?], before: [T?], rows: [Row]) -> Bool {
  match self {
    :emptied => are_emptied(after, before, rows)
    :renumbered => after.size <= before.size <= Size.max_items()
      and picks(after, before, rows)
      and rise_below(rows, before.size)
  }
}

// The same, for one key's values.
spec fn RowChange.made_values<T>(self, after: Column<T>, before: Column<T>, rows: [Row]) -> Bool {
  match self {
    :emptied => drops_rows(after.sources, before.sources, rows)
    :renumbered => moves_rows(after.sources, before.sources, rows)
  }
}
