#!/bin/sh
# Like user_proof.sh, for each kind of order that a user may claim: either direction, missing values
# at either end, keys of several types, a long chain, and a table that was edited. Her program makes
# every call that changes a table, so the package's claims about those are proved for her types too.
set -eu
. test/support/new_user.sh

cat > src/main.stet <<'END'
import acme/multisort { Direction, Missing, Ordering }

data Part { name: Text, price: Int, shelf: Int?, stock: Int }

fn name(part: Part) -> Text { part.name }
fn price(part: Part) -> Int { part.price }
fn shelf(part: Part) -> Int? { part.shelf }
fn stock(part: Part) -> Int { part.stock }

spec fn shelves_follow(a: Part, b: Part, direction: Direction, missing: Missing) -> Bool {
  match (a.shelf, b.shelf) {
    (none, none) => true
    (none, some(_)) => missing == :first
    (some(_), none) => missing == :last
    (some(x), some(y)) => if direction == :ascending { x <= y } else { x >= y }
  }
}

fn by_shelf(take parts: List<Part>, direction: Direction, missing: Missing) -> List<Part> {
  claim every b in 0..result.size {
    every a in 0..b { shelves_follow(result[a], result[b], direction, missing) }
  }

  var table = Ordering(parts)
  table.then_by_optional("shelf", shelf, direction, missing)
  table.sorted()
}

spec fn follows_all_four(a: Part, b: Part) -> Bool {
  if a.name != b.name { return a.name > b.name }
  if a.price != b.price { return a.price < b.price }
  if a.shelf != b.shelf { return shelves_follow(a, b, :ascending, :first) }
  a.stock >= b.stock
}

fn by_all_four(take parts: List<Part>) -> List<Part> {
  claim every b in 0..result.size {
    every a in 0..b { follows_all_four(result[a], result[b]) }
  }

  var table = Ordering(parts)
  table.then_by("name", name, :descending)
  table.then_by("price", price)
  table.then_by_optional("shelf", shelf, missing: :first)
  table.then_by("stock", stock, :descending)
  table.sorted()
}

fn dearest_first(take parts: List<Part>, part: Part) -> List<Part> {
  claim every at in 1..result.size { result[at - 1].price >= result[at].price }

  var table = Ordering(parts)
  table.then_by("price", price, :descending)
  table.then_by("name", name)
  table.insert_all([part, part])
  table.replace(0, part)
  table.remove(1)
  table.sorted()
}

fn main() {
  part = Part { name: "bolt", price: 2, shelf: none, stock: 40 }
  var table = Ordering(by_all_four(by_shelf(dearest_first([], part), :ascending, :last)))
  table.then_by("price", price)
  table.reverse(0)
  Console.print("{table.size()}")
}
END

stet prove --time-limit none
