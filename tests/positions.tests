import multisort { Ordering }
import sim
import tasks
import ./staff { Employee, department, staff, table_of_six }

type Call =
  | at
  | input_index
  | first_of_two
  | second_of_two
  | both_of_two
  | remove
  | remove_all
  | replace
  | replace_all

fn stops(work: fn()) -> Bool {
  sim.allow_panics(1)
  tasks.isolated(() => work()) catch stop { return stop.reason == :panic }
  false
}

fn make(take ordering: Ordering<Employee>, call: Call, position: Int) {
  match call {
    :at => _ = ordering.at(position)
    :input_index => _ = ordering.input_index(position)
    :first_of_two => _ = ordering.deciding_key(position, 0)
    :second_of_two => _ = ordering.deciding_key(0, position)
    :both_of_two => _ = ordering.deciding_key(position, position)
    :remove => ordering.remove(position)
    :remove_all => ordering.remove_all([position])
    :replace => ordering.replace(position, staff()[0])
    :replace_all => ordering.replace_all([(position, staff()[0])])
  }
}

fn panics(ordering: Ordering<Employee>, call: Call, position: Int) -> Bool {
  stops(() => make(ordering, call, position))
}

// With no key, or two equal positions, `deciding_key` has no index of its own that would panic.
test "a position panics just if it's out of range" {
  count = each(0, 1, 7)
  var ordering = Ordering(copy staff()[..count])
  if each(false, true) { ordering.then_by("department", department) }
  position = each(Int.min_value(), -1, 0, count - 1, count, Int.max_value())
  expect panics(ordering, each(Call.all), position) == not (0 <= position < count)
}

test "an insert makes room for one more position" {
  var ordering = Ordering<Employee>([])
  ordering.insert(staff()[0])
  call = each(Call.all)
  expect not panics(ordering, call, 0)
  expect panics(ordering, call, 1)
}

test "a call for many panics just if a position is out of range or given twice" {
  positions = [1, 4, each(-1..=6)]
  is_bad = positions[2] is -1 | 1 | 4 | 6
  expect is_bad == stops(() => {
    var ordering = table_of_six()
    ordering.remove_all(positions)
  })

  expect is_bad == stops(() => {
    var ordering = table_of_six()
    ordering.replace_all(positions.map(position => (position, staff()[0])))
  })
}

test "reversing panics just if no key has the index" {
  count = each(0, 1, 2)
  index = each(Int.min_value(), -1, 0, 1, 2, Int.max_value())
  size = each(0, 6)
  is_bad = not (0 <= index < count)
  expect is_bad == stops(() => {
    var ordering = Ordering(copy staff()[..size])
    for _ in 0..count { ordering.then_by("department", department) }
    ordering.reverse(index)
  })
}
