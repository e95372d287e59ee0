// Puts new rows into a sorted list, at the places that a Placement found for them.

import ./placement { Place, are_right }
import ./ranks { Ranks, neighbors_give_order }
import ./rows { Row }

// Adds each place's row to the sorted rows, along with whether it ties with the one before it.
internal fn merge_rows<T>(
  edit rows: List<Row>,
  edit is_tied: List<Bool>,
  places: [Place],
  ranks: ProofOnly<Ranks<T>>,
) {
  proved require ranks.orders(rows), ranks.marks_ties(rows, is_tied), are_right(places, rows, ranks)
  claim is_permutation(rows, old rows + places.map(place => place.row))
  claim ranks.orders(rows) and ranks.marks_ties(rows, is_tied)
  claim every earlier, place in places { rows.get(place.gap + earlier) == place.row }

  mark_followers(edit is_tied, places)
  spec marked = is_tied
  spread(edit rows, places, place => place.row)
  spread(edit is_tied, places, place => place.is_tied)
  prove every at in 0..rows.size {
    if at == 0 { not is_tied[at] } else { ranks.is_in_place(rows, is_tied, at) }
  } by {
    merged_row_is_in_place(old rows, old is_tied, marked, rows, is_tied, places, ranks, at)
  }
}

// Marks each old row that ties with a new one that's about to go before it.
fn mark_followers(edit is_tied: [Bool], places: [Place]) {
  claim are_marked(old is_tied, is_tied, places)

  for place in places {
    if place.ties_next { is_tied[place.gap] = true }
  }
}

spec fn are_marked(before: [Bool], after: [Bool], places: [Place]) -> Bool {
  after.size == before.size and every at, is_tied in after {
    is_tied == (before[at] or any place in places { place.ties_next and place.gap == at })
  }
}

// Returns the position that each of these new rows ends up at.
internal fn positions_of(places: [Place], rows: [Row]) -> List<Int> {
  claim result.size == rows.size
  claim every index, position in result {
    any earlier, place in places { place.row == rows[index] and place.gap + earlier == position }
  }

  var positions = Map<Row, Int>()
  for earlier, place in places {
    invariant every row: Row {
      if positions.get(row) is some(position) {
        any at in 0..earlier { places[at].row == row and places[at].gap + at == position }
      }
    }

    positions[place.row] = place.gap + earlier
  }

  rows.map(row => positions[row])
}

// The same for the rows from `old_count` on, which is quicker since it needs no Map.
internal fn positions_from(places: [Place], old_count: Size) -> List<Int> {
  proved require is_permutation(
    places.map(place => place.row),
    range_list(old_count, old_count + places.size),
  )
  claim result.size == places.size
  claim every index, position in result {
    any earlier, place in places {
      place.row == old_count + index and place.gap + earlier == position
    }
  }

  var positions = List.filled(places.size, 0)
  for earlier, place in places { positions[place.row - old_count] = place.gap + earlier }

  positions
}

// Inserts an item at each place. It works from the back, so that no old item moves twice.
fn spread<Item: Plain>(edit items: List<Item>, places: [Place], item_for: fn(Place) -> Item) {
  proved require gaps_rise(places, items.size)
  claim items.size == old items.size + places.size
  claim is_permutation(items, old items + places.map(item_for))
  claim every earlier, place in places {
    identical(items.get(place.gap + earlier), some(item_for(place)))
  }

  claim are_moved(old items, items, places, 0)

  var end = items.size
  items.append(places.map(item_for))
  for earlier, place in reverse places {
    invariant 0 <= end <= old items.size and items.size == old items.size + places.size
    invariant identical(items[..end], (old items)[..end])
    invariant is_permutation(
      items[end + earlier..],
      (old items)[end..] + places.map(item_for)[earlier..],
    )
    invariant end == gap_at(places, earlier, old items.size)
    invariant every later in earlier..places.size {
      identical(items.get(places[later].gap + later), some(item_for(places[later])))
    }

    invariant are_moved(old items, items, places, earlier + 1)

    spec done = items[end + earlier + 1..]
    items.copy_items(place.gap, place.gap + earlier + 1, end - place.gap)
    items[place.gap + earlier] = item_for(place)
    prove identical(
      items[place.gap + earlier..],
      [item_for(place)] + (old items)[place.gap..end] + done,
    )
    end = place.gap
  }
}

// The gap of the place at an index, as if there were one more place at each end of the list.
spec fn gap_at(places: [Place], index: Int, size: Int) -> Int {
  if index < 0 { 0 } else if index < places.size { places[index].gap } else { size }
}

spec fn gaps_rise(places: [Place], size: Int) -> Bool {
  every later, place in places {
    0 <= place.gap <= size and every earlier in 0..later { places[earlier].gap <= place.gap }
  }
}

// True if each old item that has at least `least` places before it has moved down by that many.
spec fn are_moved<Item: Exact>(before: [Item], after: [Item], places: [Place], least: Int) -> Bool {
  every earlier in least..places.size + 1 {
    every at in gap_at(places, earlier - 1, before.size)..gap_at(places, earlier, before.size) {
      0 <= at < before.size
        and 0 <= at + earlier < after.size
        and identical(after[at + earlier], before[at])
    }
  }
}

// The number of new rows that end up before a position.
spec fn count_before(places: [Place], position: Int) -> Int {
  claim 0 <= result <= places.size
  claim result == 0 or places[result - 1].gap + result - 1 < position
  claim result == places.size or position <= places[result].gap + result

  last = places.last() else return 0
  if last.gap + places.size - 1 < position {
    places.size
  } else {
    count_before(places[..places.size - 1], position)
  }
}

// A row and the one before it may each be old or new, which makes four cases.
proof fn merged_row_is_in_place<T>(
  sorted: [Row],
  was_tied: [Bool],
  marked: [Bool],
  rows: [Row],
  is_tied: [Bool],
  places: [Place],
  ranks: Ranks<T>,
  at: Int,
) {
  require ranks.orders(sorted), ranks.marks_ties(sorted, was_tied), are_right(places, sorted, ranks)
  require 0 <= at < rows.size, rows.size == sorted.size + places.size, is_tied.size == rows.size
  require are_moved(sorted, rows, places, 0), are_moved(marked, is_tied, places, 0)
  require are_marked(was_tied, marked, places)
  require every earlier, place in places {
    rows.get(place.gap + earlier) == place.row and is_tied.get(place.gap + earlier) == place.is_tied
  }

  claim if at == 0 { not is_tied[at] } else { ranks.is_in_place(rows, is_tied, at) }

  earlier = count_before(places, at)
  gap = at - earlier
  is_new = earlier < places.size and places[earlier].gap == gap
  follows_new = earlier > 0 and places[earlier - 1].gap == gap

  // This position is between two places' gaps.
  prove gap_at(places, earlier - 1, sorted.size) <= gap <= gap_at(places, earlier, sorted.size)

  // Where this row came from.
  prove rows[at] == if is_new { places[earlier].row } else { sorted[gap] }

  // Where its mark came from.
  prove is_tied[at] == if is_new { places[earlier].is_tied } else { marked[gap] }

  // Where the row before it came from.
  prove at == 0
    or rows[at - 1] == if follows_new { places[earlier - 1].row } else { sorted[gap - 1] }

  // Only the new row that's just before it can change an old row's mark.
  if not is_new {
    neighbors_give_order(ranks, places.map(place => place.row))
    gaps_follow_ranks(places, sorted, ranks)
    prove every index, place in places { (index < earlier) == (place.gap <= gap) }
    if follows_new {
      follower_is_marked(sorted, was_tied, marked, places, ranks, earlier - 1)
    } else {
      prove marked[gap] == was_tied[gap]
    }
  }
}

proof fn gaps_follow_ranks<T>(places: [Place], sorted: [Row], ranks: Ranks<T>) {
  require are_right(places, sorted, ranks), ranks.orders(places.map(place => place.row))
  claim gaps_rise(places, sorted.size)
}

// `last` is the last place in its gap, so its row will be just before the old row there.
proof fn follower_is_marked<T>(
  sorted: [Row],
  was_tied: [Bool],
  marked: [Bool],
  places: [Place],
  ranks: Ranks<T>,
  last: Int,
) {
  spec gap = places[last].gap

  require 0 <= last < places.size, 0 <= gap < sorted.size
  require ranks.marks_ties(sorted, was_tied), are_marked(was_tied, marked, places)
  require are_right(places, sorted, ranks), ranks.orders(places.map(place => place.row))
  require every later in last + 1..places.size { places[later].gap > gap }

  claim marked[gap] == (ranks.at(places[last].row) == ranks.at(sorted[gap]))

  rank = ranks.at(places[last].row)
  prove every earlier in 0..last { ranks.at(places[earlier].row) <= rank }
}
