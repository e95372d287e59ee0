# Notes

## Rules that must always hold
1. Every record that I put in comes out exactly once, until I remove or replace it.
2. Two rows are in the order of the first key on which they differ. A later key never overrules it.
3. Rows that tie on every key are in the order of their input indexes, even under a descending or
   reversed key.
4. Missing values go where I asked, whichever the direction, and stay there when I reverse the key.
5. No key is ever computed twice for a record, or for a record that the earlier keys don't leave
   tied at that moment. A replacement is a new record, and one that has gone ties with nothing.
   Reversing, removing and finding compute no key at all.
6. The ties and the deciding key that I'm told of are the real ones.
7. After any mix of calls, the order, ties and deciding keys are those that I'd get by sorting
   afresh the records still there, given in the order of their input indexes. Inserted records count
   as the end of my input, and each key has the direction that it has now.
8. An input index always leads to the same record, or its replacement, until I remove it, and to
   none after that. It's never given out again.
9. Reversing the same key twice in a row leaves the table as it was.

## Other rules
- Two keys may have the same name. A deciding key's `index` tells them apart.
- A row has no deciding key against itself.
- Editing a copy of a table leaves the original alone.
- Any key can be reversed, even in an empty table, or if it hasn't been computed for any record.
