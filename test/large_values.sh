#!/bin/sh
# Builds and runs a program whose tasks sort by arrays of 128 numbers. The build works out how much
# stack their calls may take, and has to give no warning.
set -eu
. test/support/new_user.sh

cat > src/main.stet <<'END'
import acme/multisort { Ordering }
import tasks

fn copies(number: Int) -> [Int; 128] { [number; 128] }

fn sort_and_edit() -> Text {
  var ordering = Ordering<Int>([3, 1, 2])
  ordering.then_by("copies", copies)
  var report = "{ordering.sorted()}"
  position = ordering.insert(2)
  report += " {position} {ordering.ties().map(tie => (tie.start, tie.end))}"
  ordering.reverse(0)
  report += " {ordering.sorted()} {List.filled_by(4, at => ordering.input_index(at))}"
  report
}

fn main() {
  for report in tasks.map([1, 2], _ => sort_and_edit()) { Console.print(report) }
}
END

stet build -o main > build.log 2>&1 || { cat build.log; exit 1; }
if grep warning build.log; then exit 1; fi
report="[1, 2, 3] 2 [(1, 3)] [3, 2, 2, 1] [0, 2, 3, 1]"
test "$(./main)" = "$report
$report"
