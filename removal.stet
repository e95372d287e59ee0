// Takes rows out of a sorted list, and closes the gaps.

import ./cache { Row }
import ./ranks { Ranks }

// Removes the rows at the positions in `gone`, along with whether each tied with the one before it.
internal fn remove_rows<T>(
  edit rows: List<Row>,
  edit is_tied: List<Bool>,
  gone: [Int],
  ranks: ProofOnly<Ranks<T>>,
) {
  proved require ranks.orders(rows), ranks.marks_ties(rows, is_tied), rise_below(gone, rows.size)
  claim rows.size == old rows.size - gone.size
  claim every row in rows { (old rows).has(row) }
  claim every at, row in old rows { rows.has(row) == not gone.has(at) }
  claim ranks.orders(rows) and ranks.marks_ties(rows, is_tied)

  // A row ties with its new neighbor just if the tie ran through all the rows between them.
  for position in gone {
    if position + 1 < is_tied.size and not is_tied[position] { is_tied[position + 1] = false }
  }

  close_gaps(edit rows, gone)
  close_gaps(edit is_tied, gone)
}

// True if the numbers are in `0..limit`, and each is higher than the last.
pub spec fn rise_below(numbers: [Int], limit: Int) -> Bool {
  every later, number in numbers {
    0 <= number < limit and every earlier in 0..later { numbers[earlier] < number }
  }
}

// Removes the item at each of these positions. No other item moves twice.
fn close_gaps<Item: Plain>(edit items: List<Item>, gone: [Int]) {
  proved require rise_below(gone, items.size)

  for earlier, position in gone {
    end = gone.get(earlier + 1) else items.size
    items.copy_items(position + 1, position - earlier, end - position - 1)
  }

  items.truncate(items.size - gone.size)
}
