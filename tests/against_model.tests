import multisort { DecidingKey, Ordering }
import ./model { Choice, Record }

data Numbered { index: Int, record: Record }

// A key can't count its calls, but it can panic at a record that it shouldn't have been asked
// about.
fn needed(item: Numbered, is_needed: [Bool]) -> Record {
  if not is_needed[item.index] { panic("a key was computed for a record that wasn't tied") }
  item.record
}

fn number(item: Numbered, is_needed: [Bool]) -> Int? {
  [Int.min_value(), 0, Int.max_value()][try needed(item, is_needed).number]
}

fn word(item: Numbered, is_needed: [Bool]) -> Text? {
  ["", "a", "ab"][try needed(item, is_needed).word]
}

fn reading(item: Numbered, is_needed: [Bool]) -> F64 {
  level = needed(item, is_needed).reading else return 0.0 / 0.0
  [-F64.infinity(), if item.index % 2 == 0 { 0.0 } else { -0.0 }, 0.5][level]
}

fn flag(item: Numbered, is_needed: [Bool]) -> Bool { needed(item, is_needed).flag }

fn apply(edit ordering: Ordering<Numbered>, choice: Choice, is_needed: [Bool]) {
  Choice { field, direction, missing } = choice
  match field {
    :number => ordering.then_by_optional(field.name, number(_, is_needed), direction, missing)
    :word => ordering.then_by_optional(field.name, word(_, is_needed), direction, missing)
    :reading => ordering.then_by(field.name, reading(_, is_needed), direction, missing)
    :flag => ordering.then_by(field.name, flag(_, is_needed), direction, missing)
  }
}

fn numbered(records: [Record], first: Int) -> List<Numbered> {
  List.filled_by(records.size, at => Numbered { index: first + at, record: records[at] })
}

fn expect_same(ordering: Ordering<Numbered>, records: [Record], choices: [Choice]) {
  order = model.order(records, choices)
  expect ordering.size() == records.size
  expect ordering.sorted() == order.map(index => Numbered { index, record: records[index] })
  expect ordering.ties() == model.ties(records, choices)
  for position, index in order {
    expect ordering.input_index(position) == index and ordering.at(position).index == index
  }

  ranks = order.map(index => model.ranks(records[index], choices))
  for a in 0..records.size {
    for b in 0..records.size {
      agreed = ranks[a].common_prefix(ranks[b]).size
      expected =
        choices.get(agreed).map(choice => DecidingKey { index: agreed, name: choice.field.name })
      expect ordering.deciding_key(a, b) == expected
    }
  }
}

fn sort_and_compare(records: [Record], choices: [Choice]) {
  var ordering = Ordering(numbered(records, 0))
  expect_same(ordering, records, [])
  for count, choice in choices {
    apply(edit ordering, choice, model.are_tied(records, choices[..count]))
    expect_same(ordering, records, choices[..=count])
  }
}

test "any chain of keys sorts as the model does" (records: List<Record>, choices: List<Choice>) {
  sort_and_compare(records, choices)
}
