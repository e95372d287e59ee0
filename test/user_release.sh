#!/bin/sh
# Releases and runs a program that has added this package, with key types that its proofs don't
# cover. That fails if the package makes its users prove something, as a `proved require` on a pub
# function does.
set -eu
. test/support/new_user.sh

cat > src/main.stet <<'END'
import acme/multisort { Ordering }

type Usd = Decimal(2)
data Version { major: Int, tag: Text }
Version is Ordered

// Each key splits the ties that the last one left.
fn float(n: Int) -> F64 { F64(n % 2) }
fn price(n: Int) -> Usd { if n % 4 < 2 { 1.50 } else { 1.25 } }
fn version(n: Int) -> Version { Version { major: n / 4 % 2, tag: "rc" } }
fn pair(n: Int) -> (Text, F64) { ("a", if n < 8 { 0.0 / 0.0 } else { 1.0 }) }

fn main() {
  var ordering = Ordering<Int>([0, 1, 2, 3, 4, 5])
  ordering.then_by("float", float)
  ordering.then_by("price", price)
  ordering.then_by("version", version, :descending)
  ordering.then_by("pair", pair)
  ordering.insert_all([6, 7, 8])
  Console.print("{ordering.sorted()}")
  ordering.remove(0)
  ordering.remove_all([7, 0, 1, 4])
  ordering.replace(0, 9)
  ordering.replace_all([(0, 10)])
  Console.print("{ordering.sorted()} {ordering.find(8) else -1}")
  direction = ordering.reverse(0)
  Console.print("{direction} {ordering.sorted()}")
}
END

stet release
test "$(out/main)" = "[6, 2, 4, 8, 0, 7, 3, 5, 1]
[10, 3, 5, 9] 3
descending [3, 5, 9, 10]"
