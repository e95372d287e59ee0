// How one key orders two values.

pub type Direction = ascending | descending

// Where the rows that have no value go. The direction doesn't affect this.
pub type Missing = first | last

pub type Comparison = before | tied | after

pub data Rule { direction: Direction, missing: Missing }

pub fn Rule.reversed(self) -> Rule {
  Rule { ..self, direction: if @direction == :ascending { :descending } else { :ascending } }
}

// Says where a goes in relation to b. Neither may be a NaN, which `comparable` rules out.
pub fn Rule.compare<K: Ordered>(self, a: K?, b: K?) -> Comparison {
  claim if a is none and b is none { result == :tied }
  claim if a is none and b is not none {
    result == if @missing == :first { :before } else { :after }
  }

  claim if a is not none and b is none {
    result == if @missing == :last { :before } else { :after }
  }

  claim if a is some(x) and b is some(y) and x == x and y == y {
    (result == :tied) == (x == y)
      and (result == :before) == if @direction == :ascending { x < y } else { y < x }
      and (result == :after) == if @direction == :ascending { y < x } else { x < y }
  }

  match (a, b) {
    (none, none) => :tied
    (none, some(_)) => before_if(@missing == :first)
    (some(_), none) => before_if(@missing == :last)
    (some(x), some(y)) => if x == y {
      :tied
    } else {
      before_if((x < y) == (@direction == :ascending))
    }
  }
}

fn before_if(is_before: Bool) -> Comparison {
  if is_before { :before } else { :after }
}

// Turns a value that is or holds a NaN into a missing one. A NaN is neither before, after nor equal
// to anything, so one of them could leave the other rows out of order too.
pub fn comparable<K: Ordered>(take value: K?) -> K? {
  known = try take value
  if known == known { known } else { none }
}
