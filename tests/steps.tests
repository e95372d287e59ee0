// The steps that the generated tests draw, and how each is taken in a real table and in the model.

import multisort { Ordering }
import ./model { Call, Choice, Field, Record, Table, Value }

// A record of a real table, with its input index.
pub data Numbered { index: Int, record: Record }

pub fn numbered(records: [Record], first: Int) -> List<Numbered> {
  List.filled_by(records.size, at => Numbered { index: first + at, record: records[at] })
}

// This does nothing. Every key calls it, so that key_calls.tests can count their calls.
pub fn note(_call: Call) {}

// Every key reads its record through this. `is_needed` says which input indexes it may be asked
// about, which catches a needless call in tables that are too large to count the calls of.
fn read_field(item: Numbered, field: Field, is_needed: [Bool]) -> Record {
  note(Call { field, index: item.index, record: item.record })
  if not is_needed[item.index] { panic("a key was computed for a record that wasn't tied") }
  item.record
}

fn number(item: Numbered, is_needed: [Bool]) -> Int? {
  [Int.min_value(), 0, Int.max_value()][try read_field(item, :number, is_needed).number]
}

fn word(item: Numbered, is_needed: [Bool]) -> Text? {
  ["", "a", "ab"][try read_field(item, :word, is_needed).word]
}

fn reading(item: Numbered, is_needed: [Bool]) -> F64 {
  level = read_field(item, :reading, is_needed).reading else return 0.0 / 0.0
  [-F64.infinity(), if item.index % 2 == 0 { 0.0 } else { -0.0 }, 0.5][level]
}

fn flag(item: Numbered, is_needed: [Bool]) -> Bool { read_field(item, :flag, is_needed).flag }

pub fn add_key(edit ordering: Ordering<Numbered>, choice: Choice, is_needed: [Bool]) {
  Choice { field, direction, missing } = choice
  match field {
    :number => ordering.then_by_optional(field.name, number(_, is_needed), direction, missing)
    :word => ordering.then_by_optional(field.name, word(_, is_needed), direction, missing)
    :reading => ordering.then_by(field.name, reading(_, is_needed), direction, missing)
    :flag => ordering.then_by(field.name, flag(_, is_needed), direction, missing)
  }
}

pub type AtMost<T, n> = List<T> where it.size <= n

// One call, about at most n rows. The model turns each u8 into a position or a key that's there.
pub type Step<n> =
  | then_by(Choice)
  | reverse(u8)
  | insert(Record)
  | insert_all(AtMost<Record, n>)
  | remove(u8)
  | remove_all(AtMost<u8, n>)
  | replace(u8, Record)
  | replace_all(AtMost<(u8, Record), n>)

fn records_in<n>(step: Step<n>) -> List<Record> {
  match step {
    :then_by(_) | :reverse(_) | :remove(_) | :remove_all(_) => []
    :insert(record) => [record]
    :insert_all(records) => records
    :replace(_, record) => [record]
    :replace_all(edits) => edits.map(change => change.1)
  }
}

fn positions_in<n>(step: Step<n>, table: Table) -> List<Int> {
  match step {
    :then_by(_) | :reverse(_) | :insert(_) | :insert_all(_) => []
    :remove(pick) | :replace(pick, _) => table.pick([pick])
    :remove_all(picks) => table.pick(picks)
    :replace_all(edits) => table.pick(edits.map(change => change.0))
  }
}

// The records that a step brings into a table, each with the input index that it should get.
fn arrivals_in<n>(step: Step<n>, table: Table) -> List<Numbered> {
  records = records_in(step)
  if step is not :replace(_, _) | :replace_all(_) { return numbered(records, table.given.size) }
  order = table.order()
  positions = positions_in(step, table)
  List.filled_by(positions.size, at => Numbered {
    index: order[positions[at]],
    record: records[at],
  })
}

fn advance<n>(edit table: Table, step: Step<n>) {
  match step {
    :then_by(choice) => table.then_by(choice)
    :reverse(pick) => if table.pick_key(pick) is some(key) { table.reverse(key) }
    :insert(_) | :insert_all(_) => table.insert_all(records_in(step))
    :remove(_) | :remove_all(_) => table.remove_all(positions_in(step, table))
    :replace(_, _) | :replace_all(_) =>
      table.replace_all(positions_in(step, table), records_in(step))
  }
}

// Says, for each key that the steps add, which input indexes it's ever needed for.
fn needs_of<n>(take table: Table, steps: [Step<n>]) -> List<List<Bool>> {
  var ever_needed = Set<Value>()
  for step in steps {
    advance(edit table, step)
    ever_needed.add_all(table.computed)
  }

  List.filled_by(table.choices.size, key => {
    List.filled_by(table.given.size, index => ever_needed.has(Value { key, index }))
  })
}

// A real table and the model, which take the same steps.
pub type Trial {
  pub readonly ordering: Ordering<Numbered>,
  pub readonly table: Table,
  needs: List<List<Bool>>,
}

// `steps` are those that it's going to take.
pub fn Trial.new<n>(first: [Record], steps: [Step<n>]) -> Trial {
  table = Table { given: first.map(record => some(record)) }
  Trial { ordering: Ordering(numbered(first, 0)), table, needs: needs_of(table, steps) }
}

// Takes a step in both, and checks what the real call returns.
pub fn Trial.take_step<n>(edit self, step: Step<n>) {
  asked = positions_in(step, @table)
  leaving = asked.map(position => copy @ordering.at(position))
  arrivals = arrivals_in(step, @table)

  var positions = List<Int>()
  match step {
    :then_by(choice) => add_key(edit @ordering, choice, @needs[@table.choices.size])
    :reverse(pick) => if @table.pick_key(pick) is some(key) {
      expect @ordering.reverse(key) != @table.choices[key].direction
    }
    :insert(_) => positions = [@ordering.insert(arrivals[0])]
    :insert_all(_) => positions = @ordering.insert_all(arrivals)
    :remove(_) => expect asked.map(position => @ordering.remove(position)) == leaving
    :remove_all(_) => expect @ordering.remove_all(asked) == leaving
    :replace(_, _) => positions = asked.map(position => @ordering.replace(position, arrivals[0]))
    :replace_all(_) =>
      positions = @ordering.replace_all(List.filled_by(asked.size, at => (asked[at], arrivals[at])))
  }

  expect positions.map(position => @ordering.input_index(position))
    == arrivals.map(item => item.index)
  advance(edit @table, step)
}

// Makes each call that only reads the real table.
pub fn Trial.read_everything(self) {
  _ = (@ordering.sorted(), @ordering.ties())
  for position in 0..@ordering.size() {
    _ = (@ordering.at(position), @ordering.find(@ordering.input_index(position)))
    _ = @ordering.deciding_key(max(position - 1, 0), position)
  }
}
