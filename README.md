# multisort
A Stet package for stable sorting by a chain of typed keys, each with its own direction and place
for missing values. It tells you which ties remain and which key decided between any two rows, and
it can insert, remove and replace records, or reverse a key, in an ordering that you already have.

Add it to your project with `stet add DIR acme/multisort`, where DIR is this folder.

```stet
import acme/multisort { Ordering, Tie }
import time { Date }

data Employee { name: Text, department: Text, hired: Date? }

fn department(employee: Employee) -> Text { employee.department }
fn hired(employee: Employee) -> Date? { employee.hired }

test "by department, then by newest hire, with blank dates last" {
  var table = Ordering<Employee>([
    Employee { name: "Ann", department: "Sales", hired: none },
    Employee { name: "Bo", department: "Sales", hired: Date.parse("2024-06-15") },
    Employee { name: "Cy", department: "Design", hired: Date.parse("2019-11-30") },
  ])

  table.then_by("department", department)
  table.then_by_optional("hired", hired, :descending, missing: :last)
  expect table.sorted().map(employee => employee.name) == ["Cy", "Bo", "Ann"]
  expect table.deciding_key(1, 2)?.name == "hired"

  expect table.insert(Employee { name: "Di", department: "Sales", hired: none }) == 3
  expect table.ties() == [Tie { start: 2, end: 4 }]

  // Di was the fourth record given, so her input index is 3 wherever she moves.
  expect table.remove(0).name == "Cy"
  expect table.replace(2, Employee { name: "Di", department: "Legal", hired: none }) == 0
  expect table.find(3) == 0 and table.find(2) is none

  // A second click on the first key's heading.
  expect table.reverse(0) == :descending
  expect table.sorted().map(employee => employee.name) == ["Bo", "Ann", "Di"]
}
```

demo/main.stet is a whole program. Build it with `stet build demo/main.stet -o tmp/demo`, and run
`tmp/demo`.

## Calls
A *position* is a place in the sorted list, counted from 0. One that's out of range panics. In a call
for many, the positions are those from before the call, and one that's given twice panics too.

An *input index* counts the records in the order that you gave or inserted them. It's a record's for
life, and is never given out again, so use it to keep track of a selected row.

| Call | What it does |
|-|-|
| `Ordering(records)` | Takes a list of records. They start in input order, all tied. |
| `then_by(name, key, direction, missing)` | Sorts each group that's still tied by `key`. `direction` is `:ascending` (the default) or `:descending`. `missing` is `:last` (the default) or `:first`. |
| `then_by_optional(…)` | The same, for a key that returns none when a value is missing. |
| `reverse(index)` | Gives the key with that index the other direction, moves the rows to match, and returns the new direction. An index that no key has panics. |
| `sorted()` | Returns a copy of the records, in order. |
| `size()`, `at(position)` | Read the records in order without copying them. |
| `input_index(position)` | Returns the input index of the record that's there. |
| `find(index)` | Returns the position that an input index is now at, or none if there's no such record. |
| `ties()` | Returns each group that no key separated, as the positions `start..end`. |
| `deciding_key(a, b)` | Returns the `name` and `index` of the first key on which two positions differ, or none if they tie. |
| `insert(record)` | Adds a record, after any that it ties with, and returns its position. |
| `insert_all(records)` | Adds many in one pass, and returns their positions. |
| `remove(position)` | Takes a record out, and returns it. The later rows close up. |
| `remove_all(positions)` | Takes many out in one pass, and returns them in the order asked. |
| `replace(position, record)` | Swaps in a new record, and returns the position where the keys put it. It takes over the old one's input index, and stands by that among any that it ties with. |
| `replace_all(changes)` | Takes a list of `(position, record)`, makes them one change, and returns the new positions in the order asked. |

## Keys
- A key returns any owned value that can be copied and has `<`: a number, a Text (not a Str), a
  Bool, a date, a tuple, or a record that `is Ordered`. Each key in a chain can have its own type,
  and the chain can be chosen while the program runs, as from clicks on a table's headings.
- A value may be large, such as an array of thousands of numbers. Values are kept on the heap, and a
  call has only a few on the stack at a time, as an ordinary sort does.
- A key is a named function and not a closure, because the ordering keeps it for later inserts. To
  give it more arguments, write `distance(_, origin)`.
- A key is computed at most once for a record, and only if the earlier keys left that record tied.
  Its value is kept, so put a costly key late in the chain, where few records will need it.
- Removing, finding and reversing compute no key. A replacement counts as a new record, and one that
  has gone ties with nothing. A record that stays keeps its values, even if it's no longer tied.
- A reversed key sorts as if you had given it the other direction, for later inserts too. So rows that
  it ties keep their order, and missing values stay at the end that you asked for.
- Missing values tie with each other, so the next key sorts them. A NaN counts as missing, and so
  does a whole tuple, list or record that holds one. So make a float that may be NaN a key of its own.
- Texts compare by their bytes. To ignore case, have the key return `unicode.lower(name)`.

## Time and memory
Sorting a million rows by three keys takes about 1.2 s, and inserting one row among them about
0.3 ms, since the rows after it have to move (test/large.stet). A row that goes at the end takes a
few microseconds. Removing one takes about 0.2 ms, replacing one about 0.4 ms, and finding one, by a
binary search, about a microsecond (test/large_edits.stet).

A table's memory follows its size. One of five rows and three keys takes about 3 KB
(test/small_tables.stet).

Inserting, replacing or removing one row costs about what that row's own values and comparisons do,
however long the other rows' values are, with these exceptions:
- Values that were computed together are packed in pages of 256 rows. The first single edit in a
  page copies its values apart, and later ones copy none. Each value then takes about 30 bytes more.
- Only about 32,000 rows are kept that way, so that a large table stays small. The newest always can
  be, counting any that were removed. Editing an older row may copy its page every time, and twice
  for a replacement.
- A call for more than a few rows copies the packed pages that it changes. A removal that drops the
  empty rows (see below) copies all the values that are left, and packs them again.

To avoid all of that copying, have a key with long values return them in a `Frozen`.

Reversing a key sorts nothing. It makes a pass over the rows for that key and for each one before it,
with two bytes a row of working memory. For a million rows and three keys, that takes about a tenth
of the sort's time (test/large_reversals.stet), or a larger part if the sort was unusually quick.

The ordering lets go of a removed or replaced record, and of its key values, at once. A removed row
leaves empty slots behind: one the size of a record and one the size of each key's value, not
counting anything that those owned, such as a Text's bytes. Once the empty rows outnumber the others,
that removal drops them all, in a pass over the whole table. They then take no memory, and each row
that's left takes 8 bytes more, for its input index. So a table's memory and speed depend on its size
now, and not on how many rows have passed through it.

## Proving that your own list is sorted
Claim the order in terms of your own fields, on a function that makes a table and returns `sorted()`.
It needs no proof steps. `stet prove` proves both of these functions as they're shown:

```stet
import acme/multisort { Ordering }

data Item { name: Text, price: Int }

fn price(item: Item) -> Int { item.price }

fn cheapest_first(take items: List<Item>) -> List<Item> {
  // No item costs more than a later one.
  claim every b in 0..result.size {
    every a in 0..b { result[a].price <= result[b].price }
  }

  var table = Ordering(items)
  table.then_by("price", price)
  table.sorted()
}

data Employee { name: Text, department: Text, hired: Int? }

fn department(employee: Employee) -> Text { employee.department }
fn hired(employee: Employee) -> Int? { employee.hired }

fn by_newest_hire(take staff: List<Employee>) -> List<Employee> {
  // Departments never fall.
  claim every b in 0..result.size {
    every a in 0..b { result[a].department <= result[b].department }
  }

  // Within a department, years never rise, and missing ones are last.
  claim every b in 0..result.size {
    every a in 0..b {
      if result[a].department == result[b].department and result[b].hired is some(later) {
        result[a].hired is some(earlier) and later <= earlier
      }
    }
  }

  var table = Ordering(staff)
  table.then_by("department", department)
  table.then_by_optional("hired", hired, :descending, missing: :last)
  table.sorted()
}
```

- Compare two rows of the result, as these do. The function may insert, remove and replace rows too.
  A claim about the order after `reverse`, or about what `at` returns, may not be proved.
- The prover has to see that your keys return. It can for a key that returns a field, but not for one
  whose arithmetic might overflow.
- The first proof takes up to a minute or so, since it proves the package's claims for your records.
  If you claim nothing, your release has nothing to prove.

## What's proved
After any keys, inserts, removals, replacements and reversals, in any order:
- `sorted()` returns every record that's still there, exactly once. `at`, `input_index` and `find`
  agree with it.
- Any two rows are in the order of the first key on which they differ, by that key's direction.
  Missing values and NaNs go where you asked, in either direction.
- Rows that tie on every key are in the order of their input indexes.
- `ties()` groups the rows that tie on every key, and no others. The groups are in order, and each
  has at least two rows.
- `deciding_key` gives the name and index of the first key on which two rows differ, or none if they
  tie on every key.
- Inserting records gives the order and the ties that they'd have had at the end of the input, and
  returns the positions that they're now at.
- Removing takes out just the records asked for, and returns them in the order asked. Replacing
  changes just the records asked for, and returns the positions that the new ones are now at.
- Reversing a key gives it the other direction, and returns that. The other keys, the names, the
  records, their input indexes and their stored key values all stay the same. Doing it twice in a row
  leaves the table as it was.
- An input index leads to the same record, or its replacement, until you remove it, and to none
  after that.
- A key's value is stored for a record once the earlier keys leave that record tied, and not before.
  It stays until you remove or replace the record, and no longer. That the key is *called* just once
  for it is only tested.

These rules go by what the keys would return if they were called afresh (criterion.stet), so a stale
stored value can't put a row in the wrong place.

proved.stet adds two proofs about a sample table, with a number key and a text key. One states the
order again, in terms that share no code with the package. The other shows that any edits and
reversals leave the same order, ties and deciding keys as sorting the remaining records afresh, with
the directions that the keys now have.

### Where the proofs stop
- They're about calls that return. It isn't proved that a call never panics.
- They're checked with this project's own records and key functions, whose values are Ints, Texts,
  F64s and Dates. Yours run through the same code, but adding the package doesn't prove it for them.
  To have that, put a claim on a function of yours that calls it, as shown above.
- They rely on std's claims for its sort and its binary search.
- They say nothing about time, or about what memory is freed.

## What's only tested
- That a key is called just once for each value that's stored, and at no other time.
  tests/key_calls.tests counts the calls after every step, on small generated tables.
- That valid calls don't panic. The tests compare them with a plain model on generated records, keys
  and edits (tests/against_model.tests), and with std's sort on a million rows (test/large.stet and
  test/large_edits.stet). test/large_reversals.stet compares a million reversed rows with a fresh sort.
- That a key ascends, with missing values last, unless you say otherwise (tests/sorting.tests).
- Keys of other types, such as Bools, Decimals, tuples and records. test/user_release.sh releases and
  runs a program with such keys, and tests/key_types.tests puts NaNs inside tuples, lists and records.
- That nothing still holds a removed or replaced record, or its key values (tests/letting_go.tests).
- That a small table takes little memory (tests/memory.tests), and that large values fit on the
  stack (tests/large_values.tests and test/large_values.sh).
- That a single edit copies no more of other rows' values than is said above
  (tests/long_values.tests).
- That a row at the end is about as cheap to add, replace or remove in a million rows as in a
  thousand, and that a small table is as cheap after many rows have passed through it.
  tests/costs.tests compares the bytes allocated, and not the time.

## What's checked at run time
A position's range is checked on every call, and so is that a call for many gives none twice. The
index of a key to reverse is checked too. tests/positions.tests tries each call just inside and
outside its range.
