// Claims about whole uses of the package.
//
// Generic code is proved for the types that it's called with. These calls have the package proved
// for keys that are Ints, Texts and floats, with and without missing values. Users can't import
// this file.

import ./criterion { Criterion }
import ./keys { chain_of }
import ./multisort { Direction, Missing, Ordering, always_present }
import ./rows { rise_below }
import ./rule { Rule }

pub data Sample { number: Int?, text: Text }

fn number(sample: Sample) -> Int? { sample.number }
fn text(sample: Sample) -> Text { sample.text }

pub fn sort_and_insert(
  take first: List<Sample>,
  take more: List<Sample>,
  direction: Direction,
  missing: Missing,
) -> Ordering<Sample> {
  // These say what a user sees, without the package's own idea of order.
  claim result.size() == first.size + more.size
  claim every position in 0..result.size() {
    (first + more).get(result.input_index(position)) == result.at(position)
  }

  claim every b in 0..result.size() {
    every a in 0..b {
      if result.at(a) == result.at(b) {
        result.input_index(a) < result.input_index(b)
      } else {
        goes_before(result.at(a), result.at(b), direction, missing)
      }
    }
  }

  var ordering = Ordering(first)
  ordering.then_by_optional("number", number, direction, missing)
  ordering.then_by("text", text, direction, missing)
  ordering.insert_all(more)

  // The order is proved of the sorted list, as a user's is, and `sorted` says that `at` agrees.
  // Two rows may tie, differ in number, or differ only in text, and each case has a step.
  sorted = ordering.sorted()
  prove every b in 0..sorted.size {
    every a in 0..b {
      sorted[a] != sorted[b] or ordering.index_at(a) < ordering.index_at(b)
    }
  }

  prove every b in 0..sorted.size {
    every a in 0..b {
      sorted[a].number == sorted[b].number or goes_before(sorted[a], sorted[b], direction, missing)
    }
  }

  prove every b in 0..sorted.size {
    every a in 0..b {
      if sorted[a].number == sorted[b].number and sorted[a].text != sorted[b].text {
        goes_before(sorted[a], sorted[b], direction, missing)
      }
    }
  }

  ordering
}

spec fn goes_before(a: Sample, b: Sample, direction: Direction, missing: Missing) -> Bool {
  if a.number == b.number {
    return if direction == :ascending { a.text < b.text } else { a.text > b.text }
  }

  x = a.number else return missing == :first
  y = b.number else return missing == :last
  if direction == :ascending { x < y } else { x > y }
}

// One call that changes which records a table has, or the direction of one of its keys.
pub type Edit =
  | insert(Sample)
  | insert_all(List<Sample>)
  | remove(Int)
  | remove_all(List<Int>)
  | replace(Int, Sample)
  | replace_all(List<(Int, Sample)>)
  | reverse(Int)

fn make(edit table: Ordering<Sample>, change: Edit) {
  match change {
    :insert(sample) => table.insert(sample)
    :insert_all(samples) => table.insert_all(samples)
    :remove(position) => table.remove(position)
    :remove_all(positions) => table.remove_all(positions)
    :replace(position, sample) => table.replace(position, sample)
    :replace_all(changes) => table.replace_all(changes)
    :reverse(key) => table.reverse(key)
  }
}

// The record that a user gets to from an input index.
fn look_up(table: Ordering<Sample>, index: Int) -> Sample? {
  claim result == table.record_of(index)

  position = try table.find(index)
  table.at(position)
}

// In any table, an edit changes where an input index leads only if it's about that row.
pub fn index_follows_record(take table: Ordering<Sample>, change: Edit, index: Int) -> Bool {
  claim result

  position = table.find(index) else return true
  before = look_up(table, index)
  make(edit table, change)
  after = look_up(table, index)
  match change {
    :insert(_) | :insert_all(_) | :reverse(_) => after == before
    :remove(at) => after == if at == position { none } else { before }
    :remove_all(asked) => after == if asked.has(position) { none } else { before }
    :replace(at, sample) => after == if at == position { some(sample) } else { before }
    :replace_all(changes) => after
      == if changes.first_where(it => it.0 == position) is some(it) { some(it.1) } else { before }
  }
}

// Once a record is removed, no later edits make its input index lead anywhere.
pub fn removed_index_stays_unused(
  take table: Ordering<Sample>,
  position: Int,
  later: [Edit],
) -> Bool {
  claim result

  index = table.input_index(position)
  table.remove(position)
  for change in later {
    invariant index < table.next_index() and table.record_of(index) is none

    make(edit table, change)
  }

  table.find(index) is none
}

// After any edits, a table is what you'd get by sorting afresh the records that are still there, in
// the order of their input indexes, and with the directions that the keys now have. That goes for
// the tie and the deciding key of any two rows too.
pub fn editing_is_like_sorting(
  first: List<Sample>,
  edits: [Edit],
  direction: Direction,
  missing: Missing,
  a: Int,
  b: Int,
) -> Bool {
  claim result

  var by_number = direction, by_text = direction
  var edited = table_of(first, by_number, by_text, missing), given = first.size
  spec unedited = edited
  for change in edits {
    invariant edited.has_names_of(unedited) and edited.next_index() == given
    invariant are_sample_keys(chain_of(edited.keys), by_number, by_text, missing)

    make(edit edited, change)
    if change is :insert(_) { given += 1 }
    if change is :insert_all(samples) { given += samples.size }
    if change is :reverse(0) { by_number = opposite(by_number) }
    if change is :reverse(1) { by_text = opposite(by_text) }
  }

  var remaining = List<Sample>()
  spec var indexes: List<Int> = []
  for index in 0..given {
    invariant rise_below(indexes, index) and remaining.size == indexes.size
    invariant every at, sample in remaining { edited.record_of(indexes[at]) == sample }
    invariant every earlier in 0..index {
      (edited.record_of(earlier) is not none) == indexes.has(earlier)
    }

    sample = look_up(edited, index) else continue
    remaining.push(sample)
    spec indexes = indexes + [index]
  }

  fresh = table_of(remaining, by_number, by_text, missing)
  proof multisort.edits_leave_no_trace(edited, fresh, indexes)
  edited.sorted() == fresh.sorted() and agree_about(edited, fresh, a, b)
}

// The claim says just what the keys are, so that a proof needn't look inside `then_by` to see that
// two tables have the same ones.
fn table_of(
  take samples: List<Sample>,
  by_number: Direction,
  by_text: Direction,
  missing: Missing,
) -> Ordering<Sample> {
  claim are_sample_keys(chain_of(result.keys), by_number, by_text, missing)

  var table = Ordering(samples)
  table.then_by_optional("number", number, by_number, missing)
  table.then_by("text", text, by_text, missing)
  table
}

spec fn are_sample_keys(
  chain: [Criterion<Sample>],
  by_number: Direction,
  by_text: Direction,
  missing: Missing,
) -> Bool {
  chain.size == 2
    and identical(chain[0], number_criterion(by_number, missing))
    and identical(chain[1], text_criterion(by_text, missing))
}

fn number_criterion(direction: Direction, missing: Missing) -> Criterion<Sample> {
  Criterion(Frozen<fn(Sample) -> Int?>.of(number), Rule { direction, missing })
}

fn text_criterion(direction: Direction, missing: Missing) -> Criterion<Sample> {
  Criterion(Frozen<fn(Sample) -> Text?>.of(always_present(_, text)), Rule { direction, missing })
}

table opposite(direction: Direction) -> Direction {
  :ascending  => :descending
  :descending => :ascending
}

// True if the two say the same of whether positions a and b tie, and of the key between them.
fn agree_about(one: Ordering<Sample>, other: Ordering<Sample>, a: Int, b: Int) -> Bool {
  proved require one.has_keys_of(other), one.size() == other.size()
  proved require every position in 0..one.size() { one.at(position) == other.at(position) }
  claim result

  if not (0 <= a < b < one.size()) { return true }
  proof multisort.first_differences_agree(one, other, a, b)
  one.deciding_key(a, b) == other.deciding_key(a, b)
    and one.ties().any(tie => tie.start <= a and b < tie.end)
      == other.ties().any(tie => tie.start <= a and b < tie.end)
}

// Reversing the same key twice in a row leaves any table as it was.
pub fn reverse_twice(edit table: Ordering<Sample>, key: Int) {
  claim table.is_same_as(old table)

  table.reverse(key)
  table.reverse(key)
  proof multisort.there_is_one_order(table, old table)
}

fn itself(reading: F64) -> F64 { reading }

// NaNs go where missing values do, and leave the numbers in order.
pub fn sort_floats(take readings: List<F64>, direction: Direction, missing: Missing) -> List<F64> {
  claim is_permutation(result, old readings)
  claim every b in 0..result.size {
    every a in 0..b {
      match (result[a].is_nan(), result[b].is_nan()) {
        (true, true) => true
        (true, false) => missing == :first
        (false, true) => missing == :last
        (false, false) => if direction == :ascending {
          result[a] <= result[b]
        } else {
          result[a] >= result[b]
        }
      }
    }
  }

  var ordering = Ordering(readings)
  ordering.then_by("reading", itself, direction, missing)
  sorted = ordering.sorted()
  spec held = (old readings).map(reading => some(reading))
  proof permutation_map(sorted.map(reading => some(reading)), held, reading => reading else 0.0)
  prove identical(sorted.map(reading => some(reading)).map(reading => reading else 0.0), sorted)
  sorted
}
