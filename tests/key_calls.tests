// Counts the calls that the package makes of its user's keys.
//
// A key has no effects that a test could see, but a tested claim sees every call of a function.
// Tests in a file that has one are much slower and get fewer runs, so keep other tests out of it.

import multisort { Ordering }
import ./model { Call, Choice, Field, Record, Table }

data Numbered { index: Int, record: Record }

// These two do nothing. The claim on `run_and_count` checks the calls of one against the other.
fn note(_call: Call) {}
fn expect_calls_so_far(_counts: Map<Call, Int>) {}

fn level(item: Numbered, field: Field) -> u8? {
  note(Call { field, index: item.index, record: item.record })
  model.level(item.record, field)
}

fn flag(item: Numbered) -> Bool {
  note(Call { field: :flag, index: item.index, record: item.record })
  item.record.flag
}

fn reading(item: Numbered) -> F64 { level(item, :reading).map(F64) else (0.0 / 0.0) }

type Batch = List<Record> where it.size <= 4
type Steps = List<Step> where it.size <= 8
type Picks = List<u8> where it.size <= 4
type Edits = List<(u8, Record)> where it.size <= 4

type Step =
  | then_by(Choice)
  | reverse(u8)
  | insert(Record)
  | insert_all(Batch)
  | remove(u8)
  | remove_all(Picks)
  | replace(u8, Record)
  | replace_all(Edits)

fn apply(edit ordering: Ordering<Numbered>, choice: Choice) {
  Choice { field, direction, missing } = choice
  match field {
    :number | :word => ordering.then_by_optional(field.name, level(_, field), direction, missing)
    :reading => ordering.then_by(field.name, reading, direction, missing)
    :flag => ordering.then_by(field.name, flag, direction, missing)
  }
}

// Adds a batch to the model's records, and returns it with each record's input index.
fn add(edit table: Table, batch: [Record]) -> List<Numbered> {
  first = table.given.size
  table.insert_all(batch)
  List.filled_by(batch.size, at => Numbered { index: first + at, record: batch[at] })
}

// Removes some of the model's records, and returns the positions that they had.
fn remove(edit table: Table, picks: [u8]) -> List<Int> {
  positions = table.pick(picks)
  table.remove_all(positions)
  positions
}

// Replaces some of the model's records, and returns the same changes for the real table.
fn edit_rows(edit table: Table, edits: [(u8, Record)]) -> List<(Int, Numbered)> {
  positions = table.pick(edits.map(change => change.0))
  indexes = table.order()
  table.replace_all(positions, edits.map(change => change.1))
  List.filled_by(positions.size, at => {
    (positions[at], Numbered { index: indexes[positions[at]], record: edits[at].1 })
  })
}

fn read_everything(ordering: Ordering<Numbered>) {
  _ = (ordering.sorted(), ordering.ties())
  for position in 0..ordering.size() {
    _ = (ordering.at(position), ordering.find(ordering.input_index(position)))
    _ = ordering.deciding_key(max(position - 1, 0), position)
  }
}

fn run_and_count(first: Batch, steps: Steps) {
  tested claim before expect_calls_so_far(counts) {
    note.calls.size == counts.values().sum()
      and every call, count in counts { note(call).calls.size == count }
  }

  var table = Table {}
  var ordering = Ordering(add(edit table, first))
  for step in steps {
    match step {
      :then_by(choice) => {
        apply(edit ordering, choice)
        table.then_by(choice)
      }
      :reverse(pick) => if table.pick_key(pick) is some(key) {
        expect ordering.reverse(key) == table.reverse(key)
      }
      :insert(record) => ordering.insert(add(edit table, [record])[0])
      :insert_all(batch) => ordering.insert_all(add(edit table, batch))
      :remove(pick) => for position in remove(edit table, [pick]) { ordering.remove(position) }
      :remove_all(picks) => ordering.remove_all(remove(edit table, picks))
      :replace(pick, record) => for (position, item) in edit_rows(edit table, [(pick, record)]) {
        ordering.replace(position, item)
      }
      :replace_all(edits) => ordering.replace_all(edit_rows(edit table, edits))
    }

    expect ordering.size() == table.records().size
    read_everything(ordering)
    expect_calls_so_far(table.calls)
  }
}

test "each value is computed once, by the step that first needs it" (first: Batch, steps: Steps) {
  set_time_limit(120s)
  run_and_count(first, steps)
}

test "a record that stands alone gets no more keys until another joins it" {
  set_time_limit(120s)
  loner = Record { number: 0, word: none, reading: none, flag: false }
  other = Record { ..loner, number: 1 }
  keys =
    Field.all.map(field => Step.then_by(Choice { field, direction: :ascending, missing: :last }))
  inserts: List<Step> = [
    :insert(other),
    :insert(loner),
    :insert(loner),
    :insert_all([other, other]),
  ]
  run_and_count([loner], keys + inserts)
}
