// How an ordering compares its rows by the values that its keys have stored. No key is computed.

part of multisort

// True if row a is at an earlier position than row b.
fn Ordering.precedes(self, a: Row, b: Row) -> Bool {
  proved require record_in(@records, a) is not none, record_in(@records, b) is not none
  claim result == @ranks().precedes(a, b)

  if @first_difference(a, b) is some(difference) { difference.is_before } else { a < b }
}

// The index of a key that separates two rows, and whether it puts the first before the second.
type Difference { key: Int, is_before: Bool }

fn Ordering.first_difference(self, a: Row, b: Row) -> Difference? {
  spec chain = chain_of(@keys)
  proved require record_in(@records, a) is not none, record_in(@records, b) is not none
  claim (result is none) == (compare_in(chain, @records, a, b) == :tied)
  claim if result is some(found) {
    0 <= found.key < @keys.size
      and compare_in(chain[..found.key], @records, a, b) == :tied
      and compare_in(chain[..found.key + 1], @records, a, b) != :tied
      and found.is_before == (compare_in(chain, @records, a, b) == :before)
  }

  if a == b { return none }

  // While two rows are tied with each other, the next key is sure to have been computed for both.
  for index, key in @keys {
    invariant compare_in(chain[..index], @records, a, b) == :tied

    proof filled_column_breaks_ties(key.column, chain[..index], @records)
    prove key.column.compare_afresh(a, b) == compare_in(chain[..index + 1], @records, a, b)
    proof first_keys_decide(chain, index + 1, @records, a, b)
    comparison = key.column.compare(a, b)
    if comparison != :tied {
      return Difference { key: index, is_before: comparison == :before }
    }
  }

  none
}

// Says whether each row ties with the one before it on the first `count` keys.
fn Ordering.tie_marks(self, count: Int) -> List<Bool> {
  proved require 0 <= count <= @keys.size
  claim ranks_by(chain_of(@keys)[..count], @records).marks_ties(@rows, result)

  var is_tied = List.filled_by(@size(), position => position > 0)
  proof no_keys_tie_all(chain_of(@keys)[..0], @records)
  for index in 0..count {
    invariant ranks_by(chain_of(@keys)[..index], @records).marks_ties(@rows, is_tied)

    is_tied = @next_tie_marks(is_tied, index)
  }

  is_tied
}

// Turns the marks for the keys before an index into the marks for that key too.
fn Ordering.next_tie_marks(self, is_tied: [Bool], index: Int) -> List<Bool> {
  proved require 0 <= index < @keys.size
  proved require ranks_by(chain_of(@keys)[..index], @records).marks_ties(@rows, is_tied)
  claim ranks_by(chain_of(@keys)[..index + 1], @records).marks_ties(@rows, result)

  prove identical(chain_of(@keys)[..@keys.size], chain_of(@keys))
  if index == @keys.size - 1 { return @is_tied }

  column = @keys[index].column
  spec fine = ranks_by(chain_of(@keys)[..index + 1], @records)
  prove identical(chain_of(@keys)[..index] + [column.criterion], chain_of(@keys)[..index + 1])
  proof filled_column_breaks_ties(column, chain_of(@keys)[..index], @records)
  prove every at in 1..@size() {
    if is_tied[at] {
      column.compare_afresh(@rows[at - 1], @rows[at]) == fine.compare(@rows[at - 1], @rows[at])
    } else {
      fine.at(@rows[at - 1]) != fine.at(@rows[at])
    }
  }

  column.narrow_ties(@rows, is_tied)
}

// Ordering's claim about ranks, put in terms of the keys.
proof fn positions_follow_keys<T>(ordering: Ordering<T>) {
  claim every b in 0..ordering.size() {
    every a in 0..b {
      match compare_by(chain_of(ordering.keys), ordering.at(a), ordering.at(b)) {
        :before => true
        :tied => ordering.index_at(a) < ordering.index_at(b)
        :after => false
      }
    }
  } by {
    prove ordering.ranks().precedes(ordering.rows[a], ordering.rows[b])
  }
}
