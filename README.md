# multisort
This Stet package sorts a table by several keys, such as by department and then by newest hire. Each
key has its own type, its own direction and its own place for missing values. Rows that tie on every
key stay in the order that you gave them.

It can tell you which rows still tie, and which key decided between any two. It also keeps the table
in order as you insert, remove and replace rows, or reverse a key, without sorting it again.

## Sorting a table
Make a project and add the package to it. Replace DIR with the path of the folder that this file is
in.

```sh
stet new staff tool empty
cd staff
stet add DIR acme/multisort
```

Put this program in src/main.stet. An `Ordering` holds the records, and each key is a function that
takes a record and returns the value to sort it by.

```stet
import acme/multisort { Ordering }

data Employee { name: Text, department: Text, hired: Int? }

fn department(employee: Employee) -> Text { employee.department }
fn hired(employee: Employee) -> Int? { employee.hired }

fn main() {
  var table = Ordering<Employee>([
    Employee { name: "Ann", department: "Sales", hired: none },
    Employee { name: "Bo", department: "Sales", hired: 2024 },
    Employee { name: "Cy", department: "Design", hired: 2019 },
    Employee { name: "Di", department: "Sales", hired: 2021 },
  ])

  // Sort by department, and then by newest hire, with blank years last.
  table.then_by("department", department)
  table.then_by_optional("hired", hired, :descending, missing: :last)

  for employee in table.sorted() { Console.print("{employee.department}: {employee.name}") }
}
```

Run it with `stet run`, and it prints this:

```text
Design: Cy
Sales: Bo
Sales: Di
Sales: Ann
```

## Ties, edits and reversing
A *position* is a place in the sorted list, counted from 0. An *input index* counts the records in
the order that you gave or inserted them, also from 0. It's a record's for life, and is never given
out again, so use it to keep track of a selected row.

Add these lines at the end of `main`:

```stet
  // Ask why Bo, at position 1, comes before Di.
  if table.deciding_key(1, 2) is some(key) { Console.print("Bo is before Di by {key.name}.") }

  // Ed ties with Ann on both keys, so he goes after her.
  position = table.insert(Employee { name: "Ed", department: "Sales", hired: none })
  Console.print("Ed is at {position}.")
  for tie in table.ties() { Console.print("Positions {tie.start} to {tie.end - 1} tie.") }

  // Cy leaves, and Ed moves to Legal. He was the fifth record given, so his input index is 4.
  table.remove(0)
  if table.find(4) is some(now) {
    table.replace(now, Employee { name: "Ed", department: "Legal", hired: none })
  }

  Console.print(table.sorted().map(employee => employee.name).join(" "))

  // Reverse the first key, as a second click on its heading would.
  table.reverse(0)
  Console.print(table.sorted().map(employee => employee.name).join(" "))
```

The program then goes on to print this:

```text
Bo is before Di by hired.
Ed is at 4.
Positions 3 to 4 tie.
Ed Bo Di Ann
Bo Di Ann Ed
```

demo/main.stet is a longer program, which sorts by dates and shows the deciding key beside each row.
Run it from this folder with `stet run demo/main.stet`.

## Calls
A position that's out of range panics. A call for many rows is one change, so its positions are
those from before the call, and one that's given twice panics too.

| Call | What it does |
|-|-|
| `Ordering(records)` | Takes a list of records. They start in input order, all tied. |
| `then_by(name, key, direction, missing)` | Sorts each group that's still tied by `key`. `direction` is `:ascending` (the default) or `:descending`. `missing` is `:last` (the default) or `:first`. |
| `then_by_optional(…)` | The same, for a key that returns none when a value is missing. |
| `reverse(index)` | Gives the key with that index the other direction, moves the rows to match, and returns the new direction. The first key's index is 0. An index that no key has panics. |
| `sorted()` | Returns a copy of the records, in order. |
| `size()`, `at(position)` | Read the records in order without copying them. |
| `input_index(position)` | Returns the input index of the record that's there. |
| `find(index)` | Returns the position that an input index is now at, or none if there's no such record. |
| `ties()` | Returns each group that no key separated, as the positions `start..end`. |
| `deciding_key(a, b)` | Returns the `name` and `index` of the first key on which two positions differ, or none if they tie. |
| `insert(record)` | Adds a record, after any that it ties with, and returns its position. |
| `insert_all(records)` | Adds many in one pass, and returns their positions. |
| `remove(position)` | Takes a record out, and returns it. The later rows close up. |
| `remove_all(positions)` | Takes many out in one pass, and returns them in the order asked. |
| `replace(position, record)` | Swaps in a new record, and returns the position where the keys put it. It takes over the old one's input index, and stands by that among any that it ties with. |
| `replace_all(changes)` | Takes a list of `(position, record)`, makes them one change, and returns the new positions in the order asked. |

## Keys
- A key returns any owned value that can be copied and has `<`: a number, a Text (not a Str), a
  Bool, a date, a tuple, or a record that `is Ordered`. Each key in a chain can have its own type,
  and the chain can be chosen while the program runs, as from clicks on a table's headings.
- A value may be large, such as an array of thousands of numbers. Values are kept on the heap, and a
  call has only a few on the stack at a time, as an ordinary sort does.
- A key is a named function and not a closure, because the ordering keeps it for later inserts. To
  give it more arguments, write `distance(_, origin)`.
- A key is computed at most once for a record, and only if the earlier keys left that record tied.
  Its value is kept, so put a costly key late in the chain, where few records will need it.
- Removing, finding and reversing compute no key. A replacement counts as a new record, and one that
  has gone ties with nothing. A record that stays keeps its values, even if it's no longer tied.
- A reversed key sorts as if you had given it the other direction, for later inserts too. So rows
  that it ties keep their order, and missing values stay at the end that you asked for.
- Missing values tie with each other, so the next key sorts them. A NaN counts as missing, and so
  does a whole tuple, list or record that holds one. So make a float that may be NaN a key of its
  own.
- Texts compare by their bytes. To ignore case, have the key return `unicode.lower(name)`.

## Time and memory
Reading a table is cheap, and so are reversing a key and editing a row near the end. These times are
for a million rows, from test/large.stet, test/large_edits.stet and test/large_reversals.stet:

| Job | About how long it takes |
|-|-|
| Sorting by three keys | 1.2 s |
| Reversing one of those keys | A tenth of the sort's time, or more if the sort was unusually quick |
| Inserting one row | 0.3 ms, or a few microseconds if it goes at the end |
| Removing one row | 0.2 ms |
| Replacing one row | 0.4 ms |
| Finding one row, which is a binary search | A microsecond |

A table's memory and speed depend on its size now, and not on how many rows have passed through it.
One of five rows and three keys takes about 3 KB (test/small_tables.stet).

These things aren't cheap, and each has a remedy:
- **Editing many rows one by one** is slow in a large table, since the later rows have to move each
  time. Use `insert_all`, `remove_all` or `replace_all`, which move them once.
- **Calling `sorted()`** copies every record. To show a few rows, use `at`.
- **Editing a table whose key values are long,** such as Texts of many KB, sometimes copies other
  rows' values. Have such a key return its values in a `Frozen`, and none is ever copied.

### When an edit copies other rows' values
Inserting, replacing or removing one row costs about what that row's own values and comparisons do,
however long the other rows' values are. The exceptions come from how values are stored. To save
memory, those that were computed together are packed in pages of 256 rows.
- The first single edit in a page copies its values apart, and later ones copy none. Each value then
  takes about 30 bytes more.
- Only about 32,000 rows are kept apart in that way, so that a large table stays small. The newest
  always can be, counting any that were removed. Editing an older row may copy its page every time,
  and twice for a replacement.
- A call for more than a few rows copies the packed pages that it changes. A removal that drops the
  empty rows (see below) copies all the values that are left, and packs them again.

### What reversing and removing take
Reversing a key sorts nothing. It makes a pass over the rows for that key and for each one before
it, with two bytes a row of working memory.

The ordering lets go of a removed or replaced record, and of its key values, at once. A removed row
leaves empty slots behind: one the size of a record and one the size of each key's value, not
counting anything that those owned, such as a Text's bytes. Once the empty rows outnumber the
others, that removal drops them all, in a pass over the whole table. They then take no memory, and
each row that's left takes 8 bytes more, for its input index.

## Proving that your own list is sorted
Claim the order in terms of your own fields, on a function that makes a table and returns
`sorted()`. It needs no proof steps. `stet prove` proves both of these functions as they're shown:

```stet
import acme/multisort { Ordering }

data Item { name: Text, price: Int }

fn price(item: Item) -> Int { item.price }

fn cheapest_first(take items: List<Item>) -> List<Item> {
  // No item costs more than a later one.
  claim every b in 0..result.size {
    every a in 0..b { result[a].price <= result[b].price }
  }

  var table = Ordering(items)
  table.then_by("price", price)
  table.sorted()
}

data Employee { name: Text, department: Text, hired: Int? }

fn department(employee: Employee) -> Text { employee.department }
fn hired(employee: Employee) -> Int? { employee.hired }

fn by_newest_hire(take staff: List<Employee>) -> List<Employee> {
  // Departments never fall.
  claim every b in 0..result.size {
    every a in 0..b { result[a].department <= result[b].department }
  }

  // Within a department, years never rise, and missing ones are last.
  claim every b in 0..result.size {
    every a in 0..b {
      if result[a].department == result[b].department and result[b].hired is some(later) {
        result[a].hired is some(earlier) and later <= earlier
      }
    }
  }

  var table = Ordering(staff)
  table.then_by("department", department)
  table.then_by_optional("hired", hired, :descending, missing: :last)
  table.sorted()
}
```

- Compare two rows of the result, as these do. The function may insert, remove and replace rows too.
  A claim about the order after `reverse`, or about what `at` returns, may not be proved.
- The prover has to see that your keys return. It can for a key that returns a field, but not for
  one whose arithmetic might overflow.
- The first proof takes up to a minute or so, since it proves the package's claims for your records.
  If you claim nothing, your release has nothing to prove.

## What's proved
Stet's prover has checked these rules for all inputs, within the limits that are given below. They
hold after any keys, inserts, removals, replacements and reversals, in any order:
- `sorted()` returns every record that's still there, exactly once. `at`, `input_index` and `find`
  agree with it.
- Any two rows are in the order of the first key on which they differ, by that key's direction.
  Missing values and NaNs go where you asked, in either direction.
- Rows that tie on every key are in the order of their input indexes.
- `ties()` groups the rows that tie on every key, and no others. The groups are in order, and each
  has at least two rows.
- `deciding_key` gives the name and index of the first key on which two rows differ, or none if they
  tie on every key.
- Inserting records gives the order and the ties that they'd have had at the end of the input, and
  returns the positions that they're now at.
- Removing takes out just the records asked for, and returns them in the order asked. Replacing
  changes just the records asked for, and returns the positions that the new ones are now at.
- Reversing a key gives it the other direction, and returns that. The other keys, the names, the
  records, their input indexes and their stored key values all stay the same. Doing it twice in a
  row leaves the table as it was.
- An input index leads to the same record, or its replacement, until you remove it, and to none
  after that.
- A key's value is stored for a record once the earlier keys leave that record tied, and not before.
  It stays until you remove or replace the record, and no longer. That the key is *called* just once
  for it is only tested.

These rules go by what the keys would return if they were called afresh (criterion.stet), so a stale
stored value can't put a row in the wrong place.

proved.stet adds proofs about sample tables. Two state the order again, in terms that share no code
with the package: one for a number key and a text key, and one for a float key. Another shows, for
the number and the text, that any edits and reversals leave the same order, ties and deciding keys
as sorting the remaining records afresh, with the directions that the keys now have.

### Where the proofs stop
- They're about calls that return. It isn't proved that a call never panics.
- They're checked with this project's own records and key functions, whose values are Ints, Texts,
  F64s and Dates. Yours run through the same code, but adding the package doesn't prove it for them.
  To have that, put a claim on a function of yours that calls it, as shown above.
- They rely on std's claims for its sort and its binary search.
- They say nothing about time, or about what memory is freed.

## What's only tested
The rest is tested on examples and generated inputs, and isn't proved:
- That a key is called just once for each value that's stored, and at no other time.
  tests/key_calls.tests counts the calls after every step, on small generated tables.
- That valid calls don't panic. The tests compare them with a plain model on generated records, keys
  and edits (tests/against_model.tests), and with std's sort on a million rows (test/large.stet and
  test/large_edits.stet). test/large_reversals.stet compares a million reversed rows with a fresh
  sort.
- That a key ascends, with missing values last, unless you say otherwise (tests/sorting.tests).
- Keys of other types, such as Bools, Decimals, tuples and records. test/user_release.sh releases
  and runs a program with such keys, and tests/key_types.tests puts NaNs inside tuples, lists and
  records.
- That nothing still holds a removed or replaced record, or its key values (tests/letting_go.tests).
- That a small table takes little memory (tests/memory.tests), and that large values fit on the
  stack (tests/large_values.tests and test/large_values.sh).
- That a single edit copies no more of other rows' values than is said above
  (tests/long_values.tests).
- That a row at the end is about as cheap to add, replace or remove in a million rows as in a
  thousand, and that a small table is as cheap after many rows have passed through it.
  tests/costs.tests compares the bytes allocated, and not the time.
- That this file's first program prints what's shown, with and without the added lines
  (test/readme.sh).

## What's checked at run time
A position's range is checked on every call, and so is that a call for many gives none twice. The
index of a key to reverse is checked too. tests/positions.tests tries each call just inside and
outside its range.
