// Counts the calls that the package makes of its user's keys.
//
// A key has no effects that a test could see, but a tested claim sees every call of a function.
// Tests in a file that has one are much slower and get fewer runs, so keep other tests out of it.
// Keep helpers that take an Ordering out of it too, or Stet checks the claim for only some calls.

import ./model { Call, Choice, Field, Record }
import ./steps { AtMost, Step, Trial, note }

// This does nothing. The claim on `run_and_count` checks its argument against the calls of `note`.
fn expect_calls_so_far(_counts: Map<Call, Int>) {}

fn run_and_count<n>(first: [Record], steps: [Step<n>]) {
  tested claim before expect_calls_so_far(counts) {
    note.calls.size == counts.values().sum()
      and every call, count in counts { note(call).calls.size == count }
  }

  var trial = Trial(first, steps)
  for step in steps {
    trial.take_step(step)
    expect trial.ordering.size() == trial.table.records().size
    trial.read_everything()
    expect_calls_so_far(trial.table.calls)
  }
}

test "each value is computed once, by the step that first needs it" (
  first: AtMost<Record, 4>,
  steps: AtMost<Step<4>, 8>,
) {
  set_time_limit(120s)
  run_and_count(first, steps)
}

fn every_key<n>() -> List<Step<n>> {
  Field.all.map(field => Step<n>.then_by(Choice { field, direction: :ascending, missing: :last }))
}

test "no insert computes a key again, in a table that grows by large batches" (
  batches: AtMost<AtMost<Record, 32>, 8>,
) {
  set_time_limit(120s)
  run_and_count([], every_key<32>() + batches.map(batch => Step<32>.insert_all(batch)))
}

test "a record that stands alone gets no more keys until another joins it" {
  set_time_limit(120s)
  loner = Record { number: 0, word: none, reading: none, flag: false }
  other = Record { ..loner, number: 1 }
  inserts: List<Step<4>> = [
    :insert(other),
    :insert(loner),
    :insert(loner),
    :insert_all([other, other]),
  ]
  run_and_count([loner], every_key<4>() + inserts)
}
