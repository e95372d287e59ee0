// What a key says about two records. This is what the claims mean by "in order". It calls the key
// afresh each time, so it depends on no cache, and only claims ever ask it.

import ./ask { ask_key }
import ./rule { Comparison, Rule }

// A key and its rule, with the type of the key's values hidden.
pub type Criterion<T> { judge: Judge<T>, pub readonly rule: Rule }
  // Its comparisons never contradict each other.
  claim every a: T {
    every b: T { (@compare(a, b) == :before) == (@compare(b, a) == :after) }
  }
  claim every a: T {
    every b: T {
      every c: T {
        if @compare(a, c) == :before { @compare(a, b) == :before or @compare(b, c) == :before }
      }
    }
  }

pub fn Criterion.new<T, K: Ordered + Copy + Owned>(
  key: Frozen<fn(T) -> K?>,
  rule: Rule,
) -> Criterion<T> {
  claim result.is_for(key.value, rule)

  Criterion { judge: Judge { comparer: compare_records(_, _, key) }, rule }
}

pub fn Criterion.reversed(self) -> Criterion<T> { Criterion { ..self, rule: @rule.reversed() } }

// A key may panic on records that it's never asked about. Those count as missing, so that any two
// records can be compared.
pub spec fn Criterion.is_missing(self, record: T) -> Bool { @judge.compare(record, record) is none }

// Says where record a goes in relation to record b.
pub spec fn Criterion.compare(self, a: T, b: T) -> Comparison {
  match (@is_missing(a), @is_missing(b)) {
    (true, true) => :tied
    (true, false) => if @rule.missing == :first { :before } else { :after }
    (false, true) => if @rule.missing == :last { :before } else { :after }
    (false, false) => match @rule.direction {
      :ascending => @judge.compare(a, b) else :tied
      :descending => @judge.compare(b, a) else :tied
    }
  }
}

spec fn Judge.compare(self, a: T, b: T) -> Comparison? {
  if @ask(a, b) returns _ { @ask(a, b) } else { none }
}

// True if it compares records by applying this rule to this key's values.
pub spec fn Criterion.is_for<T, K: Ordered + Copy + Owned>(
  self,
  key: fn(T) -> K?,
  rule: Rule,
) -> Bool {
  @rule == rule and every a: T {
    every b: T {
      if ask_key(key, a) returns some(x) and ask_key(key, b) returns some(y) {
        @compare(a, b) == rule.compare(x.value, y.value) and @is_missing(a) == (x.value is none)
      }
    }
  }
}

// Compares two records by a key's values, in ascending order.
type Judge<T> { comparer: fn(T, T) -> Comparison? }

// This is none if either value is missing, or if the key gives no answer (see ask.stet).
fn Judge.ask(self, a: T, b: T) -> Comparison? { @comparer(a, b) }

fn compare_records<T, K: Ordered + Copy + Owned>(
  a: T,
  b: T,
  key: Frozen<fn(T) -> K?>,
) -> Comparison? {
  x = try (try ask_key(key.value, a)).value
  y = try (try ask_key(key.value, b)).value
  Rule { direction: :ascending, missing: :last }.compare(some(x), some(y))
}

// Compares two records by the first criterion on which they differ.
pub spec fn compare_by<T>(chain: [Criterion<T>], a: T, b: T) -> Comparison {
  last = chain.last() else return :tied
  earlier = compare_by(chain[..chain.size - 1], a, b)
  if earlier == :tied { last.compare(a, b) } else { earlier }
}

pub proof fn later_keys_never_overrule<T>(chain: [Criterion<T>], count: Int, a: T, b: T) {
  require 0 <= count <= chain.size
  claim compare_by(chain[..count], a, b) == :tied
    or compare_by(chain, a, b) == compare_by(chain[..count], a, b)

  if count < chain.size {
    later_keys_never_overrule(chain[..chain.size - 1], count, a, b)
  }
}
