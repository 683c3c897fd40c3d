#!/bin/sh
# Importers whose proofs are too slow for the gate. Run this from the project's top.
set -eu

# A variant with just one case.
test/importer.sh Lone

# A program whose own claims rest on the package's has to prove those again, for its own types.
. test/helpers/new_importer.sh

cat >src/main.stet <<'END'
import nets/petri { Marking, Net, Quantity, are_independent }

type Seat = Int where 0 <= it <= 5
type Stage = queue | idle | busy

fn totals<Name: Key + Copy + Owned>(net: Net<Name, Name>) -> List<Quantity<Name>> {
  claim if succeeds { are_independent(result) and every each in result { net.balances(each) } }

  net.conserved_quantities()
}

fn judge<Name: Key + Copy + Owned>(net: Net<Name, Name>, total: Quantity<Name>) -> Bool {
  claim succeeds == net.has_places_for(total)
  claim if succeeds { result == net.balances(total) }
  claim if fails :unknown_place(place) { total.weight(place) != 0 and not net.has_place(place) }

  net.conserves(total)
}

fn piles<Name: Key + Copy + Owned>(net: Net<Name, Name>, start: Marking<Name>) -> List<Name> {
  claim if succeeds { every place: Name { result.has(place) == net.is_unbounded(start, place) } }

  net.analyze(start, budget: 1000).unbounded_places()
}

fn growing<Name: Key + Copy + Owned>(net: Net<Name, Name>, start: Marking<Name>) -> List<Name> {
  claim if succeeds { every place: Name { result.has(place) == net.is_unbounded(start, place) } }

  net.growing_places(start, budget: 1000)
}

fn room<Name: Key + Copy + Owned>(net: Net<Name, Name>, start: Marking<Name>, place: Name) -> Int? {
  claim if succeeds and result is some(most) { not net.can_hold(start, place, most + 1) }

  ceiling = try net.ceilings(start, budget: 1000).ceiling(place)
  ceiling.count
}

fn pools<Name: Key + Copy + Owned>(net: Net<Name, Name>) -> List<Quantity<Name>> {
  claim if succeeds { every pool in result { net.balances(pool) } }

  net.pools(budget: 1000)
}

fn step<Name: Key + Copy + Owned>(net: Net<Name, Name>, edit marking: Marking<Name>, name: Name) {
  claim if net.capacity_of(name) is some(most) {
    marking.tokens(name) <= max(most, (old marking).tokens(name))
  }

  net.fire(edit marking, name) catch _ {}
}

fn use_net<Name: Key + Copy + Owned>(net: Net<Name, Name>) {
  Console.print("{totals(net).size} {piles(net, Marking<Name>.new()).size}") catch _ {}
  Console.print("{totals(net).map(total => judge(net, total))}") catch _ {}
  Console.print("{pools(net).size} {growing(net, Marking<Name>.new()).size}") catch _ {}
  var marking = Marking<Name>.new()
  for place in net.places() {
    step(net, edit marking, place)
    Console.print("{room(net, Marking<Name>.new(), place) is none}") catch _ {}
  }
}

fn main() {
  use_net(Net<u8, u8>.new())
  use_net(Net<Seat, Seat>.new())
  use_net(Net<Stage, Stage>.new())
}
END

stet prove --thorough
