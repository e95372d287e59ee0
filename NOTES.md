# Notes

## Open questions
- SPEC.md doesn't say whether a float that's NaN is a value. It has no place among the numbers, so
  it counts as missing here, and so does a tuple, a list or a record that holds one. So
  `("Design", NaN)` ties with `("Sales", NaN)`, away from the other rows of both. The alternative is
  to refuse such a value.
- SPEC.md doesn't say where a new record goes among those that it ties with. Here it counts as later
  input, so it goes after them.

## Rules that must always hold
1. Every record that I put in comes out exactly once.
2. Two rows are in the order of the first key on which they differ. A later key never overrules it.
3. Rows that tie on every key stay in my input order, even under descending keys.
4. Missing values go where I asked, whichever the direction.
5. A key is computed at most once for a record, and only if the earlier keys left that record tied.
   That goes for the whole life of an ordering, inserts included.
6. The ties and the deciding key that I'm told of are the real ones.
7. Inserting records gives the ordering that I'd have had if they'd been at the end of my input.

## Other rules
- Two keys may have the same name. A deciding key's `index` tells them apart.
- A row has no deciding key against itself.
