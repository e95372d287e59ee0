# multisort
A Stet package for stable sorting by a chain of typed keys, each with its own direction and place
for missing values. It tells you which ties remain and which key decided between any two rows, and
it can place new records into an ordering that you already have.

Add it to your project with `stet add DIR acme/multisort`, where DIR is this folder.

```stet
import acme/multisort { Ordering, Tie }
import time { Date }

data Employee { name: Text, department: Text, hired: Date? }

fn department(employee: Employee) -> Text { employee.department }
fn hired(employee: Employee) -> Date? { employee.hired }

test "by department, then by newest hire, with blank dates last" {
  var table = Ordering<Employee>([
    Employee { name: "Ann", department: "Sales", hired: none },
    Employee { name: "Bo", department: "Sales", hired: Date.parse("2024-06-15") },
    Employee { name: "Cy", department: "Design", hired: Date.parse("2019-11-30") },
  ])

  table.then_by("department", department)
  table.then_by_optional("hired", hired, :descending, missing: :last)
  expect table.sorted().map(employee => employee.name) == ["Cy", "Bo", "Ann"]
  expect table.deciding_key(1, 2)?.name == "hired"

  expect table.insert(Employee { name: "Di", department: "Sales", hired: none }) == 3
  expect table.ties() == [Tie { start: 2, end: 4 }]
}
```

demo/main.stet is a whole program. Build it with `stet build demo/main.stet -o tmp/demo`, and run
`tmp/demo`.

## Calls
A *position* is a place in the sorted list, counted from 0. One that's out of range panics.

| Call | What it does |
|-|-|
| `Ordering(records)` | Takes a list of records. They start in input order, all tied. |
| `then_by(name, key, direction, missing)` | Sorts each group that's still tied by `key`. `direction` is `:ascending` (the default) or `:descending`. `missing` is `:last` (the default) or `:first`. |
| `then_by_optional(…)` | The same, for a key that returns none when a value is missing. |
| `sorted()` | Returns a copy of the records, in order. |
| `size()`, `at(position)` | Read the records in order without copying them. |
| `input_index(position)` | Says which of the records that you gave is there. Inserted ones count on from the end. |
| `ties()` | Returns each group that no key separated, as the positions `start..end`. |
| `deciding_key(a, b)` | Returns the `name` and `index` of the first key on which two positions differ, or none if they tie. |
| `insert(record)` | Adds a record, after any that it ties with, and returns its position. |
| `insert_all(records)` | Adds many in one pass, and returns their positions. |

## Keys
- A key returns any owned value that can be copied and has `<`: a number, a Text (not a Str), a
  Bool, a date, a tuple, or a record that `is Ordered`. Each key in a chain can have its own type,
  and the chain can be chosen while the program runs, as from clicks on a table's headings.
- A key is a named function and not a closure, because the ordering keeps it for later inserts. To
  give it more arguments, write `distance(_, origin)`.
- A key is computed at most once for a record, and only if the earlier keys left that record tied.
  Its value is kept, so put a costly key late in the chain, where few records will need it.
- Missing values tie with each other, so the next key sorts them. A NaN counts as missing.
- Texts compare by their bytes. To ignore case, have the key return `unicode.lower(name)`.

Sorting a million rows by three keys takes about 1.5 s, and inserting one row among them about
0.3 ms, since the rows after it have to move (test/large.stet).

## What's proved
- After any keys and inserts, `sorted()` returns every record that was put in, exactly once.
- A new key never moves a row out of the group that it was tied in, or ties rows that had been
  separated.
- Comparing two values follows the direction, and puts a missing one where you asked in either
  direction. For Ints, two comparisons never contradict each other.
- A key's cache gains exactly the rows that it's asked for, and never changes a value that it holds.
  The function that computes a row's value is never given a row that the cache already has.

These are about calls that return, and are checked for keys that are Ints and Texts.

## What's only tested
The rest is tested, mostly against a plain model on generated records, keys and inserts (tests/):
that the whole list is in order, that tied rows keep their input order, the ties and deciding keys
that are reported, where inserts go, and how NaNs are treated. So is the ordering's use of the
caches: that it asks only for tied rows, calls keys in no other way, and keeps each cache from one
call to the next.
