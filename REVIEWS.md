# Reviews
The owner has decided all seven points below. The first review's third and fourth are mended, and so
are both of the second's. The other three stay as they are.

## 2027-01-07, at e9c166e
No bug was found.

### What was tried
Each of these was a program that had added the package, as a user's would.
- About 800,000 random calls of every kind, each checked against a separate model for the order,
  ties, deciding keys and input indexes. The tables started with up to 140,000 rows, and had up to
  seven keys, many ties, missing values and NaNs. Some were emptied, or went back to an earlier copy.
- Counting a key's calls through 300 batch edits and reversals. None of 107,309 was repeated, or was
  for a record that the earlier keys didn't leave tied.
- Records that are optional, borrowed, unique, empty or themselves orderings, and a table that was
  given its own records again. Copies of one table, edited by eight tasks at once.
- Thirteen types of key, with values such as the largest u64 and i128, infinities, the years 1 and
  9999, and a Text that holds a zero byte. Five programs with such keys or records were released too.
- Times for a million rows that are sorted, shuffled, in pairs or all tied, with 1 to 300 keys, and
  for adding and removing a million rows one by one. README.md's example passes, and its times are
  about right.

### For the owner to decide
README.md or NOTES.md names the first three, so they aren't counted as bugs.
1. **A NaN inside a tuple splits a group, with no warning.** Sort (Sales, NaN), (Sales, 1),
   (Design, NaN) and (Design, 2) by one key that returns the pair. The order is (Design, 2),
   (Sales, 1), (Sales, NaN), (Design, NaN), and the last two are reported as a tie, though their
   departments differ. A user would expect each beside its own department, as two keys would give.
2. **Reversing a table's only key doesn't always turn it upside down,** as TICKET.md says it does.
   Ann (1), Bo (1), Cy (2), Di (blank) becomes Cy, Ann, Bo, Di. That's what SPEC.md asks for, and
   it's the open question in NOTES.md.
3. **A very large key value stops the program.** Sorting three rows by a key that returns
   `[Int; 16384]` ends with "stopped: Depth". Half that size works, and so does the same value in a
   `Frozen`, as README.md advises. In a program with tasks, 1 KB already gets a warning about the stack.
4. **Long key values make single edits slow,** which README.md doesn't say. It gives "a few
   microseconds" for a row that goes at the end. With Texts of 100 KB as the key's values, adding
   2,000 rows at the end took 2.7 s one by one, against 0.07 s at once, or 0.08 s one by one with each
   value in a `Frozen`. With Texts of 1 KB, replacing the last row took about 25 microseconds.
5. **Reversing can take a third of the sort's time,** where NOTES.md says "a small part". That was
   50 ms against 147 ms, for the first of two keys, on 100,000 equal Texts of 4 KB, each in a `Frozen`.
   Without the `Frozen` it was a fifth, and in every other table a tenth or less.

## 2027-01-07, a second review, at e9be3ae
No bug was found. The code is the same as in the review above, so this one looked elsewhere.

### What was tried
- The package's tests as JavaScript, as Wasm and optimized. All that can run there pass. Emoji and
  other Texts that UTF-16 would order differently, Ints past 2^53, and `find` of the largest and
  smallest Int give the same answers natively, in JavaScript and in Wasm.
- In those three too, 33 tables of about 256, 512, 65,536 and 131,072 rows, cut to just either side
  of half, and then reversed and edited. Each matched std's sort.
- A web page that keeps a table in its state, with clicks that reverse, edit, save and restore it.
- Keys that could give a wrong order without warning: an optional passed to `then_by`, a record with
  its own `equals`, a `big.Integer` and a variant. The compiler refuses each of them.
- A key that panics in an insert or a replacement, under `shared_state`. The table is left as it was,
  and no input index is used up.
- A key that sorts by itself recursively, and keys that store a Map or a List of a million entries.
  Records of 64 KB, records that own 1 MB, and key values just under 1 KB in a task and in Wasm.
- The process's memory. It stays at 1.2 MB through three million edits of a table of 1,000 rows, and
  doesn't grow as tables of 500,000 rows are each cut to ten and kept.

### For the owner to decide
The five above are still open. These two break no rule, so they aren't counted as bugs.
1. **A small table takes about 12 KB for each key,** which README.md doesn't say. Keeping 20,000
   tables of five rows, each sorted by two Texts and an Int, took 743 MB. The same 100,000 rows in one
   table took 19 MB. Sorting five rows took about 13 microseconds, some 18 times as long as std's
   `sorted_by`. That would hurt a user who keeps a table for each customer or each order.
2. **A user's own claim that her list comes out sorted isn't proved.** README.md tells her to put a
   claim on a function that calls the package. Take one that makes an `Ordering(items)`, calls
   `then_by("price", price)` and returns `sorted()`. A claim about the result's size is proved, and the
   ordering's own claims are then proved for her types. But
   `every b in 0..result.size { every a in 0..b { result[a].price <= result[b].price } }` ends with
   "no proof was found", whether the price is a Decimal or an Int. She can't copy the steps that
   proved.stet uses for this, since `chain`, `compare_by` and `positions_follow_keys` are refused
   outside the package. No other steps were tried.
