#!/bin/sh
# Proves a user's claims about the order of her own list, in a program that has added this package.
# Proofs there don't go as they do in proved.stet: they can't name anything internal, and they have
# to prove the package's claims again for her types, without proofs/found.
set -eu

package=$PWD
folder=$(mktemp -d)
trap 'rm -rf "$folder"' EXIT
stet new "$folder/user" tool empty
cd "$folder/user"
stet add "$package" acme/multisort
rm -f src/*.tests

cat > src/main.stet <<'END'
import acme/multisort { Ordering }

data Item { name: Text, price: Int }

fn price(item: Item) -> Int { item.price }

fn cheapest_first(take items: List<Item>) -> List<Item> {
  // No item costs more than a later one.
  claim every b in 0..result.size {
    every a in 0..b { result[a].price <= result[b].price }
  }

  var table = Ordering(items)
  table.then_by("price", price)
  table.sorted()
}

fn main() { Console.print("{cheapest_first([])}") }
END

stet prove --time-limit none

# With the key descending, the same claim has to be refused.
sed 's/then_by("price", price)/then_by("price", price, :descending)/' src/main.stet > descending
mv descending src/main.stet
if stet prove cheapest_first > prove.log 2>&1; then exit 1; fi
grep '^src/main.stet:[0-9]*: this claim is false' prove.log
