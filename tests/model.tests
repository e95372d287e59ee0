// A slow, plain version of SPEC.md, which calls nothing of the package's.

import multisort { Direction, Missing, Tie }

// There are only a few values, so that records often tie.
pub type Level = u8 where it < 3
pub data Record { number: Level?, word: Level?, reading: Level?, flag: Bool }

// The real keys have a different type for each of these.
pub type Field = number | word | reading | flag
pub data Choice { field: Field, direction: Direction, missing: Missing }

pub fn level(record: Record, field: Field) -> Level? {
  match field {
    :number => record.number
    :word => record.word
    :reading => record.reading
    :flag => if record.flag { 1 } else { 0 }
  }
}

// Gives a number that's smaller for a record that comes earlier by this key.
fn rank(record: Record, choice: Choice) -> Int {
  value = level(record, choice.field) else return if choice.missing == :first { -100 } else { 100 }
  if choice.direction == :ascending { Int(value) } else { -Int(value) }
}

pub fn ranks(record: Record, choices: [Choice]) -> List<Int> {
  choices.map(choice => rank(record, choice))
}

// Returns the input index at each position. A record's position is the number that come before it.
pub fn order(records: [Record], choices: [Choice]) -> List<Int> {
  places = List.filled_by(records.size, index => (ranks(records[index], choices), index))
  var indexes = List.filled(records.size, -1)
  for index, place in places { indexes[places.count(other => other < place)] = index }
  indexes
}

pub fn ties(records: [Record], choices: [Choice]) -> List<Tie> {
  var found = List<Tie>(), start = 0
  for group in order(records, choices).chunks_by(index => ranks(records[index], choices)) {
    if group.size > 1 { found.push(Tie { start, end: start + group.size }) }
    start += group.size
  }

  found
}

// Says, for each record, whether these keys leave it tied with another.
pub fn are_tied(records: [Record], choices: [Choice]) -> List<Bool> {
  all_ranks = records.map(record => ranks(record, choices))
  all_ranks.map(mine => all_ranks.count(other => other == mine) > 1)
}

// One call of a key, for the record with this input index.
pub data Call { field: Field, index: Int }

// Counts the calls that it takes to sort these records: one of each key, for each record that the
// keys before it leave tied.
pub fn calls(records: [Record], choices: [Choice]) -> Map<Call, Int> {
  var found = Map<Call, Int>()
  for count, choice in choices {
    for index, is_tied in are_tied(records, choices[..count]) {
      if is_tied { found.increment(Call { field: choice.field, index }) }
    }
  }

  found
}
