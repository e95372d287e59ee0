// Generic code is proved for the types that it's called with. These calls have the package proved
// for keys that are Ints and Texts, with and without missing values. Users can't import this file.

import ./multisort { Direction, Missing, Ordering }
import ./rule { Rule }

pub data Sample { number: Int?, text: Text }

fn number(sample: Sample) -> Int? { sample.number }
fn text(sample: Sample) -> Text { sample.text }

pub fn sort_and_insert(
  take first: List<Sample>,
  take more: List<Sample>,
  direction: Direction,
  missing: Missing,
) -> Ordering<Sample> {
  var ordering = Ordering(first)
  ordering.then_by_optional("number", number, direction, missing)
  ordering.then_by("text", text, direction, missing)
  ordering.insert_all(more)
  ordering
}

// A sort is only right, and only stable, if its comparisons never contradict each other.
pub proof fn rule_is_consistent(rule: Rule, a: Int?, b: Int?, c: Int?) {
  claim (rule.compare(a, b) == :before) == (rule.compare(b, a) == :after)
  claim (rule.compare(a, b) == :tied) == (a == b)
  claim if rule.compare(a, b) == :before and rule.compare(b, c) == :before {
    rule.compare(a, c) == :before
  }
}
