// What a key says about two records. This is what the claims mean by "in order". It calls the key
// afresh each time, so it depends on no cache, and only claims ever ask it.

import ./rule { Comparison, Rule, answer }

// A key and its rule, with the type of the key's values hidden.
pub type Criterion<T> { judge: Judge<T> }
  // Its comparisons never contradict each other.
  claim every a: T {
    every b: T { (@compare(a, b) == :before) == (@compare(b, a) == :after) }
  }
  claim every a: T {
    every b: T {
      every c: T {
        if @compare(a, c) == :before { @compare(a, b) == :before or @compare(b, c) == :before }
      }
    }
  }

pub fn Criterion.new<T, K: Ordered + Copy + Owned>(
  key: Frozen<fn(T) -> K?>,
  rule: Rule,
) -> Criterion<T> {
  claim result.is_for(key.value, rule)

  Criterion { judge: Judge { comparer: compare_records(_, _, key, rule) } }
}

// Says where record a goes in relation to record b. A key may panic on records that it's never
// asked about. Those count as going last, so that any two records can be compared.
pub spec fn Criterion.compare(self, a: T, b: T) -> Comparison {
  match (@judge.verdict(a, a), @judge.verdict(b, b)) {
    (none, none) => :tied
    (none, some(_)) => :after
    (some(_), none) => :before
    (some(_), some(_)) => @judge.verdict(a, b) else :tied
  }
}

spec fn Judge.verdict(self, a: T, b: T) -> Comparison? {
  if @ask(a, b) returns _ { @ask(a, b) } else { none }
}

// True if it compares records by applying this rule to this key's values.
pub spec fn Criterion.is_for<T, K: Ordered + Copy + Owned>(
  self,
  key: fn(T) -> K?,
  rule: Rule,
) -> Bool {
  every a: T {
    every b: T {
      if answer(key, a) returns some(x) and answer(key, b) returns some(y) {
        @compare(a, b) == rule.compare(x.value, y.value)
      }
    }
  }
}

type Judge<T> { comparer: fn(T, T) -> Comparison? }

// To a proof, this is none if the key panics on either record.
fn Judge.ask(self, a: T, b: T) -> Comparison? { @comparer(a, b) }

fn compare_records<T, K: Ordered + Copy + Owned>(
  a: T,
  b: T,
  key: Frozen<fn(T) -> K?>,
  rule: Rule,
) -> Comparison? {
  rule.compare((try answer(key.value, a)).value, (try answer(key.value, b)).value)
}

// Compares two records by the first criterion on which they differ.
pub spec fn compare_by<T>(chain: [Criterion<T>], a: T, b: T) -> Comparison {
  last = chain.last() else return :tied
  earlier = compare_by(chain[..chain.size - 1], a, b)
  if earlier == :tied { last.compare(a, b) } else { earlier }
}

pub proof fn later_keys_never_overrule<T>(chain: [Criterion<T>], count: Int, a: T, b: T) {
  require 0 <= count <= chain.size
  claim compare_by(chain[..count], a, b) == :tied
    or compare_by(chain, a, b) == compare_by(chain[..count], a, b)

  if count < chain.size {
    later_keys_never_overrule(chain[..chain.size - 1], count, a, b)
  }
}
