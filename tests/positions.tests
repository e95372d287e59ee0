import multisort { Ordering }
import sim
import tasks
import ./staff { Employee, department, staff }

type Reader = at | input_index | first_of_two | second_of_two | both_of_two

fn panics(ordering: Ordering<Employee>, reader: Reader, position: Int) -> Bool {
  sim.allow_panics(1)
  tasks.isolated(() => match reader {
    :at => _ = ordering.at(position)
    :input_index => _ = ordering.input_index(position)
    :first_of_two => _ = ordering.deciding_key(position, 0)
    :second_of_two => _ = ordering.deciding_key(0, position)
    :both_of_two => _ = ordering.deciding_key(position, position)
  }) catch stop {
    return stop.reason == :panic
  }

  false
}

// With no key, or two equal positions, `deciding_key` has no index of its own that would panic.
test "a position panics just if it's out of range" {
  count = each(0, 1, 7)
  var ordering = Ordering(copy staff()[..count])
  if each(false, true) { ordering.then_by("department", department) }
  position = each(Int.min_value(), -1, 0, count - 1, count, Int.max_value())
  expect panics(ordering, each(Reader.all), position) == not (0 <= position < count)
}

test "an insert makes room for one more position" {
  var ordering = Ordering<Employee>([])
  ordering.insert(staff()[0])
  reader = each(Reader.all)
  expect not panics(ordering, reader, 0)
  expect panics(ordering, reader, 1)
}
