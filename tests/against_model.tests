import multisort { DecidingKey, Ordering }
import random
import ./model { Choice, Level, Record, Table, Value }

data Numbered { index: Int, record: Record }

// A key can't count its calls, but it can panic at a record that it shouldn't have been asked
// about.
fn needed(item: Numbered, is_needed: [Bool]) -> Record {
  if not is_needed[item.index] { panic("a key was computed for a record that wasn't tied") }
  item.record
}

fn number(item: Numbered, is_needed: [Bool]) -> Int? {
  [Int.min_value(), 0, Int.max_value()][try needed(item, is_needed).number]
}

fn word(item: Numbered, is_needed: [Bool]) -> Text? {
  ["", "a", "ab"][try needed(item, is_needed).word]
}

fn reading(item: Numbered, is_needed: [Bool]) -> F64 {
  level = needed(item, is_needed).reading else return 0.0 / 0.0
  [-F64.infinity(), if item.index % 2 == 0 { 0.0 } else { -0.0 }, 0.5][level]
}

fn flag(item: Numbered, is_needed: [Bool]) -> Bool { needed(item, is_needed).flag }

fn apply(edit ordering: Ordering<Numbered>, choice: Choice, is_needed: [Bool]) {
  Choice { field, direction, missing } = choice
  match field {
    :number => ordering.then_by_optional(field.name, number(_, is_needed), direction, missing)
    :word => ordering.then_by_optional(field.name, word(_, is_needed), direction, missing)
    :reading => ordering.then_by(field.name, reading(_, is_needed), direction, missing)
    :flag => ordering.then_by(field.name, flag(_, is_needed), direction, missing)
  }
}

fn numbered(records: [Record], first: Int) -> List<Numbered> {
  List.filled_by(records.size, at => Numbered { index: first + at, record: records[at] })
}

fn expect_same(ordering: Ordering<Numbered>, table: Table) {
  records = table.records()
  choices = table.choices
  order = table.order()
  expect ordering.size() == records.size
  expect ordering.sorted() == order.map(index => Numbered { index, record: table.record(index) })
  expect ordering.ties() == model.ties(records, choices)
  for position, index in order {
    expect ordering.input_index(position) == index and ordering.at(position).index == index
  }

  for index in -1..=table.given.size { expect ordering.find(index) == order.find(index) }

  ranks = order.map(index => model.ranks(table.record(index), choices))
  for a in 0..records.size {
    for b in 0..records.size {
      agreed = ranks[a].common_prefix(ranks[b]).size
      expected =
        choices.get(agreed).map(choice => DecidingKey { index: agreed, name: choice.field.name })
      expect ordering.deciding_key(a, b) == expected
    }
  }
}

fn sort_and_compare(records: [Record], choices: [Choice]) {
  var ordering = Ordering(numbered(records, 0))
  given = records.map(record => some(record))
  expect_same(ordering, Table { given })
  for count, choice in choices {
    apply(edit ordering, choice, model.are_tied(records, choices[..count]))
    expect_same(ordering, Table { given, choices: choices[..=count] })
  }
}

test "any chain of keys sorts as the model does" (records: List<Record>, choices: List<Choice>) {
  sort_and_compare(records, choices)
}

type Chain = List<Choice> where it.size <= 4
type Crowd = List<Record> where it.size <= 24

test "any key reverses as the model's does, and then turns back" (records: Crowd, choices: Chain) {
  set_time_limit(120s)
  var ordering = Ordering(numbered(records, 0))
  for count, choice in choices {
    apply(edit ordering, choice, model.are_tied(records, choices[..count]))
  }

  var table = Table { given: records.map(record => some(record)), choices }
  for key in 0..choices.size {
    for _ in 0..2 {
      expect ordering.reverse(key) == table.reverse(key)
      expect_same(ordering, table)
    }
  }
}

// The model is quadratic, and runs after each step.
type Batch = List<Record> where it.size <= 16
type Steps = List<Step> where it.size <= 24
type Picks = List<u8> where it.size <= 16
type Edits = List<(u8, Record)> where it.size <= 16

type Step =
  | then_by(Choice)
  | reverse(u8)
  | insert(Record)
  | insert_all(Batch)
  | remove(u8)
  | remove_all(Picks)
  | replace(u8, Record)
  | replace_all(Edits)

fn records_in(step: Step) -> List<Record> {
  match step {
    :then_by(_) | :reverse(_) | :remove(_) | :remove_all(_) => []
    :insert(record) => [record]
    :insert_all(records) => records
    :replace(_, record) => [record]
    :replace_all(edits) => edits.map(change => change.1)
  }
}

fn positions_in(step: Step, table: Table) -> List<Int> {
  match step {
    :then_by(_) | :reverse(_) | :insert(_) | :insert_all(_) => []
    :remove(pick) | :replace(pick, _) => table.pick([pick])
    :remove_all(picks) => table.pick(picks)
    :replace_all(edits) => table.pick(edits.map(change => change.0))
  }
}

fn advance(edit table: Table, step: Step) {
  match step {
    :then_by(choice) => table.then_by(choice)
    :reverse(pick) => if table.pick_key(pick) is some(key) { table.reverse(key) }
    :insert(_) | :insert_all(_) => table.insert_all(records_in(step))
    :remove(_) | :remove_all(_) => table.remove_all(positions_in(step, table))
    :replace(_, _) | :replace_all(_) =>
      table.replace_all(positions_in(step, table), records_in(step))
  }
}

fn run_and_compare(first: [Record], steps: [Step]) {
  var ordering = Ordering(numbered(first, 0))
  var table = Table { given: first.map(record => some(record)) }

  // This finds the values that are ever needed. key_calls.tests checks when each call is made, and
  // that none is repeated.
  var eventual = copy table, ever_needed = Set<Value>()
  for step in steps {
    advance(edit eventual, step)
    ever_needed.add_all(eventual.computed)
  }

  for step in steps {
    asked = positions_in(step, table)
    leaving = asked.map(position => copy ordering.at(position))
    changes = List.filled_by(
      if step is :replace(_, _) | :replace_all(_) { asked.size } else { 0 },
      at => (asked[at], Numbered { index: leaving[at].index, record: records_in(step)[at] }),
    )

    arrivals = if step is :insert(_) | :insert_all(_) {
      numbered(records_in(step), table.given.size)
    } else {
      changes.map(change => change.1)
    }

    var positions = List<Int>()
    match step {
      :then_by(choice) => {
        key = table.choices.size
        is_needed =
          List.filled_by(eventual.given.size, index => ever_needed.has(Value { key, index }))
        apply(edit ordering, choice, is_needed)
      }
      :reverse(pick) => if table.pick_key(pick) is some(key) {
        expect ordering.reverse(key) != table.choices[key].direction
      }
      :insert(_) => positions = [ordering.insert(arrivals[0])]
      :insert_all(_) => positions = ordering.insert_all(arrivals)
      :remove(_) => expect asked.map(position => ordering.remove(position)) == leaving
      :remove_all(_) => expect ordering.remove_all(asked) == leaving
      :replace(_, _) => positions = changes.map(((at, item)) => ordering.replace(at, item))
      :replace_all(_) => positions = ordering.replace_all(changes)
    }

    advance(edit table, step)
    expect_same(ordering, table)
    expect positions.map(position => ordering.input_index(position))
      == arrivals.map(item => item.index)
  }
}

test "any mix of calls gives what one sort would" (first: Batch, steps: Steps) {
  set_time_limit(120s)
  run_and_compare(first, steps)
}

// Generated lists are short, so this one fills several of the cache's pages.
test "a few hundred records, in batches, sort as the model does" {
  set_time_limit(120s)
  var rng = random.new(7)
  batches = [250, 1, 16].map(count => List.filled_by(count, _ => random_record(edit rng)))
  steps: List<Step> = [
    :then_by(Choice { field: :word, direction: :descending, missing: :last }),
    :then_by(Choice { field: :reading, direction: :ascending, missing: :first }),
    :then_by(Choice { field: :number, direction: :descending, missing: :first }),
    :reverse(1),
    :insert_all(batches[1]),
    :then_by(Choice { field: :flag, direction: :ascending, missing: :last }),
    :insert_all(batches[2]),
  ]

  run_and_compare(batches[0], steps)
}

fn random_record(edit rng: random.Rng) -> Record {
  levels = List.filled_by(3, _ => Level.of(u8(rng.below(4))))
  Record { number: levels[0], word: levels[1], reading: levels[2], flag: rng.below(2) == 0 }
}
