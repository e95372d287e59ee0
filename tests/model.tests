// A slow, plain version of SPEC.md and NOTES.md, which calls nothing of the package's.

import multisort { Direction, Missing, Tie }

// There are only a few values, so that records often tie.
pub type Level = u8 where it < 3
pub data Record { number: Level?, word: Level?, reading: Level?, flag: Bool }

// The real keys have a different type for each of these.
pub type Field = number | word | reading | flag
pub data Choice { field: Field, direction: Direction, missing: Missing }

pub fn level(record: Record, field: Field) -> Level? {
  match field {
    :number => record.number
    :word => record.word
    :reading => record.reading
    :flag => if record.flag { 1 } else { 0 }
  }
}

// Gives a number that's smaller for a record that comes earlier by this key.
fn rank(record: Record, choice: Choice) -> Int {
  value = level(record, choice.field) else return if choice.missing == :first { -100 } else { 100 }
  if choice.direction == :ascending { Int(value) } else { -Int(value) }
}

pub fn ranks(record: Record, choices: [Choice]) -> List<Int> {
  choices.map(choice => rank(record, choice))
}

// Returns the input index at each position. A record's position is the number that come before it.
pub fn order(records: [Record], choices: [Choice]) -> List<Int> {
  places = List.filled_by(records.size, index => (ranks(records[index], choices), index))
  var indexes = List.filled(records.size, -1)
  for index, place in places { indexes[places.count(other => other < place)] = index }
  indexes
}

pub fn ties(records: [Record], choices: [Choice]) -> List<Tie> {
  var found = List<Tie>(), start = 0
  for group in order(records, choices).chunks_by(index => ranks(records[index], choices)) {
    if group.size > 1 { found.push(Tie { start, end: start + group.size }) }
    start += group.size
  }

  found
}

// Says, for each record, whether these keys leave it tied with another.
pub fn are_tied(records: [Record], choices: [Choice]) -> List<Bool> {
  all_ranks = records.map(record => ranks(record, choices))
  all_ranks.map(mine => all_ranks.count(other => other == mine) > 1)
}

// One call of a key, for the record with this input index.
pub data Call { field: Field, index: Int, record: Record }

// What a key returned for the record with an input index. The first key is 0.
pub data Value { key: Int, index: Int }

// A table that's sorted afresh whenever it's asked about.
pub data Table {
  // The record for each input index that was ever given out, or none if it was removed.
  given: List<Record?> = [],
  choices: List<Choice> = [],
  computed: Set<Value> = Set(),
  calls: Map<Call, Int> = Map(),
}

// The records that are still there, in the order of their input indexes.
pub fn Table.records(self) -> List<Record> { @given.filter_map(record => record) }

fn Table.indexes(self) -> List<Int> {
  List.filled_by(@given.size, index => index).filter(index => @given[index] is not none)
}

pub fn Table.record(self, index: Int) -> Record { @given[index] else panic("it was removed") }

// Returns the input index at each position.
pub fn Table.order(self) -> List<Int> {
  indexes = @indexes()
  order(@records(), @choices).map(at => indexes[at])
}

// Turns any numbers into positions that are all different, for as long as there are rows left.
pub fn Table.pick(self, picks: [u8]) -> List<Int> {
  var left = List.filled_by(@records().size, position => position)
  picks.first_items(left.size).map(pick => left.remove(Int(pick) % left.size))
}

// Turns any number into a key's index, if there are any keys.
pub fn Table.pick_key(self, pick: u8) -> Int? {
  if @choices.is_empty() { none } else { Int(pick) % @choices.size }
}

pub fn Table.then_by(edit self, choice: Choice) {
  @choices.push(choice)
  @compute()
}

// Returns the key's new direction.
pub fn Table.reverse(edit self, key: Int) -> ignorable Direction {
  edit choice = @choices[key]
  choice.direction = if choice.direction == :descending { :ascending } else { :descending }
  choice.direction
}

pub fn Table.insert_all(edit self, records: [Record]) {
  for record in records { @given.push(record) }
  @compute()
}

pub fn Table.remove_all(edit self, positions: [Int]) {
  indexes = @order()
  for position in positions { @given[indexes[position]] = none }
}

pub fn Table.replace_all(edit self, positions: [Int], records: [Record]) {
  indexes = @order()
  for at, position in positions {
    @given[indexes[position]] = records[at]
    @computed.retain(value => value.index != indexes[position])
  }

  @compute()
}

// Calls each key for each record that the keys before it leave tied, unless it has been already.
fn Table.compute(edit self) {
  indexes = @indexes()
  records = @records()
  for key, choice in @choices {
    for at, is_tied in are_tied(records, @choices[..key]) {
      index = indexes[at]
      if not is_tied or @computed.has(Value { key, index }) { continue }
      @computed.add(Value { key, index })
      @calls.increment(Call { field: choice.field, index, record: records[at] })
    }
  }
}
