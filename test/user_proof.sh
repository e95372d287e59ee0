#!/bin/sh
# Proves README.md's example of claims about a user's own list, in a program that has added this
# package. Proofs there don't go as they do in proved.stet: they can't name anything internal, and
# they have to prove the package's claims again for her types, without proofs/found.
set -eu
. test/support/new_user.sh

sed -n '/^## Proving that your own list/,/^```$/p' "$package/README.md" | sed '1,/^```stet$/d; $d' \
  > src/main.stet
cat >> src/main.stet <<'END'

fn main() { Console.print("{cheapest_first([])} {by_newest_hire([])}") }
END

stet prove --time-limit none

# With the key descending, the same claim has to be refused.
sed 's/then_by("price", price)/then_by("price", price, :descending)/' src/main.stet > descending
mv descending src/main.stet
if stet prove cheapest_first > prove.log 2>&1; then exit 1; fi
grep '^src/main.stet:[0-9]*: this claim is false' prove.log
