// Counts the calls that the package makes of its user's keys.
//
// A key has no effects that a test could see, but a tested claim sees every call of a function.
// Tests in a file that has one are much slower and get fewer runs, so keep other tests out of it.
// Keep helpers that take an Ordering out of it too, or Stet checks the claim for only some calls.

import ./model { Call, Choice, Field, Record }
import ./steps { AtMost, Step, Trial, note }

type Batch = AtMost<Record, 4>
type Steps = AtMost<Step<4>, 8>

// This does nothing. The claim on `run_and_count` checks its argument against the calls of `note`.
fn expect_calls_so_far(_counts: Map<Call, Int>) {}

fn run_and_count(first: Batch, steps: Steps) {
  tested claim before expect_calls_so_far(counts) {
    note.calls.size == counts.values().sum()
      and every call, count in counts { note(call).calls.size == count }
  }

  var trial = Trial(first, steps)
  for step in steps {
    trial.take_step(step)
    expect trial.ordering.size() == trial.table.records().size
    trial.read_everything()
    expect_calls_so_far(trial.table.calls)
  }
}

test "each value is computed once, by the step that first needs it" (first: Batch, steps: Steps) {
  set_time_limit(120s)
  run_and_count(first, steps)
}

test "a record that stands alone gets no more keys until another joins it" {
  set_time_limit(120s)
  loner = Record { number: 0, word: none, reading: none, flag: false }
  other = Record { ..loner, number: 1 }
  keys =
    Field.all.map(field => Step<4>.then_by(Choice { field, direction: :ascending, missing: :last }))
  inserts: List<Step<4>> = [
    :insert(other),
    :insert(loner),
    :insert(loner),
    :insert_all([other, other]),
  ]
  run_and_count([loner], keys + inserts)
}
