# Notes

## Rules that must always hold
1. Every record that I put in comes out exactly once, until I remove or replace it.
2. Two rows are in the order of the first key on which they differ. A later key never overrules it.
3. Rows that tie on every key are in the order of their input indexes, even under descending keys.
4. Missing values go where I asked, whichever the direction.
5. No key is ever computed twice for a record, or for a record that the earlier keys don't leave
   tied at that moment. A replacement is a new record, and one that has gone ties with nothing.
6. The ties and the deciding key that I'm told of are the real ones.
7. After any mix of calls, the order, ties and deciding keys are those that I'd get by sorting afresh
   the records still there, given in the order of their input indexes. Inserted records count as the
   end of my input, and each key has the direction that it has now.
8. An input index always leads to the same record, or its replacement, until I remove it, and to none
   after that. It's never given out again.
9. Reversing a key computes no key.
10. Reversing the same key twice in a row leaves the table as it was.
11. When I reverse a key, tied rows keep their input order, and missing values stay at the end that I
    asked for.

## Other rules
- Two keys may have the same name. A deciding key's `index` tells them apart.
- A row has no deciding key against itself.
- A call for many is one change. Its positions are those from before it, and one that's out of range
  or given twice panics.
- Removing and finding compute no key. A record that stays keeps its values, even if it's now untied.
- The ordering lets go of a removed or replaced record, and of its key values.
- Removing or replacing a row costs about what inserting one does, apart from the copying that
  README.md describes, and finding one scans nothing. A small table isn't slow because many rows
  once passed through it.
- Editing a copy of a table leaves the original alone.
- Reversing a key changes its direction and nothing else about the keys, until it's reversed again.
  Any key of any table can be reversed, and an index that no key has panics.
- Reversing a key takes a small part of the time that sorting the table does, or a larger part if the
  sort was unusually quick.
