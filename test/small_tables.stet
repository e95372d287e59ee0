// Keeps 20,000 tables of five rows and three keys, and checks that they fit in 120 MB.

import io
import multisort { Ordering }
import settings
import ./support/measure { check }

const status_file: Path = "/proc/self/status"

data Line { item: Text, colour: Text, count: Int }

fn item(line: Line) -> Text { line.item }
fn colour(line: Line) -> Text { line.colour }
fn count(line: Line) -> Int { line.count }

fn make_order() -> Ordering<Line> {
  var order = Ordering<Line>([
    Line { item: "pen", colour: "red", count: 3 },
    Line { item: "ink", colour: "blue", count: 1 },
    Line { item: "pen", colour: "red", count: 2 },
    Line { item: "ink", colour: "black", count: 5 },
    Line { item: "pen", colour: "blue", count: 4 },
  ])

  order.then_by("item", item)
  order.then_by("colour", colour)
  order.then_by("count", count)
  order
}

// The most memory that this process has had, as Linux reports it.
fn peak_megabytes() -> Int {
  status = io.read_text(status_file)
  line =
    status.lines().first_where(line => line.starts_with("VmHWM:")) else panic("no peak is given")
  kibibytes = line.words().get(1)?.to_int() else panic("the peak isn't a number")
  kibibytes * 1024 / 1_000_000
}

fn main() -> u8 {
  orders = List.filled_by(20_000, _ => make_order())
  for order in orders {
    check(List.filled_by(5, at => order.input_index(at)) == [3, 1, 4, 2, 0])
  }

  if not io.exists(status_file) and settings.path("SKIP_FILE") is some(file) {
    io.save(file, "this system doesn't report a process's memory")
    return 0
  }

  peak = peak_megabytes()
  Console.print("{orders.size} tables took {peak} MB")
  if peak <= 120 { 0 } else { 1 }
}
