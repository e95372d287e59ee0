// Compares real tables with the model, on generated records, keys and edits.

import multisort { DecidingKey, Ordering }
import random
import ./model { Choice, Level, Record, Table }
import ./steps { AtMost, Numbered, Step, Trial, add_key, numbered }

fn expect_same(ordering: Ordering<Numbered>, table: Table) {
  records = table.records()
  choices = table.choices
  order = table.order()
  expect ordering.size() == records.size
  expect ordering.sorted() == order.map(index => Numbered { index, record: table.record(index) })
  expect ordering.ties() == model.ties(records, choices)
  for position, index in order {
    expect ordering.input_index(position) == index and ordering.at(position).index == index
  }

  for index in -1..=table.given.size { expect ordering.find(index) == order.find(index) }

  ranks = order.map(index => model.ranks(table.record(index), choices))
  for a in 0..records.size {
    for b in 0..records.size {
      agreed = ranks[a].common_prefix(ranks[b]).size
      expected =
        choices.get(agreed).map(choice => DecidingKey { index: agreed, name: choice.field.name })
      expect ordering.deciding_key(a, b) == expected
    }
  }
}

fn sort_and_compare(records: [Record], choices: [Choice]) {
  var ordering = Ordering(numbered(records, 0))
  given = records.map(record => some(record))
  expect_same(ordering, Table { given })
  for count, choice in choices {
    add_key(edit ordering, choice, model.are_tied(records, choices[..count]))
    expect_same(ordering, Table { given, choices: choices[..=count] })
  }
}

test "any chain of keys sorts as the model does" (records: List<Record>, choices: List<Choice>) {
  sort_and_compare(records, choices)
}

test "any key reverses as the model's does, and then turns back" (
  records: AtMost<Record, 24>,
  choices: AtMost<Choice, 4>,
) {
  set_time_limit(120s)
  var ordering = Ordering(numbered(records, 0))
  for count, choice in choices {
    add_key(edit ordering, choice, model.are_tied(records, choices[..count]))
  }

  var table = Table { given: records.map(record => some(record)), choices }
  for key in 0..choices.size {
    for _ in 0..2 {
      expect ordering.reverse(key) == table.reverse(key)
      expect_same(ordering, table)
    }
  }
}

fn run_and_compare(first: [Record], steps: [Step<16>]) {
  var trial = Trial(first, steps)
  for step in steps {
    trial.take_step(step)
    expect_same(trial.ordering, trial.table)
  }
}

// The lists are short because the model is quadratic, and runs after each step.
test "any mix of calls gives what one sort would" (
  first: AtMost<Record, 16>,
  steps: AtMost<Step<16>, 24>,
) {
  set_time_limit(120s)
  run_and_compare(first, steps)
}

// Generated lists are short, so this one fills several of the cache's pages.
test "a few hundred records, in batches, sort as the model does" {
  set_time_limit(120s)
  var rng = random.new(7)
  batches = [250, 1, 16].map(count => List.filled_by(count, _ => random_record(edit rng)))
  steps: List<Step<16>> = [
    :then_by(Choice { field: :word, direction: :descending, missing: :last }),
    :then_by(Choice { field: :reading, direction: :ascending, missing: :first }),
    :then_by(Choice { field: :number, direction: :descending, missing: :first }),
    :reverse(1),
    :insert_all(batches[1]),
    :then_by(Choice { field: :flag, direction: :ascending, missing: :last }),
    :insert_all(batches[2]),
  ]

  run_and_compare(batches[0], steps)
}

fn random_record(edit rng: random.Rng) -> Record {
  levels = List.filled_by(3, _ => Level.of(u8(rng.below(4))))
  Record { number: levels[0], word: levels[1], reading: levels[2], flag: rng.below(2) == 0 }
}
