#!/bin/sh
# A program can claim that its own function never panics, though that calls the package. It has to
# prove so from the package's source, with less help than the package's own proofs have.
set -eu

. test/helpers/new_importer.sh

cat >src/main.stet <<'END'
import nets/petri { Count, Marking, Net, Quantity }

type Stage = queue | idle | busy

// These three call every function of the package. Each name is both a place and a transition.
fn use_net<Name: Key + Copy + Owned>(
  edit net: Net<Name, Name>,
  name: Name,
  arcs: [(Name, Count)],
  budget: Int,
) -> List<Bool> {
  claim never panics

  var marking = Marking<Name>.of(arcs)
  net.add_place(name)
  net.add_transition(name, arcs, arcs)
  marking.set(name, max(net.consumes(name, name), net.produces(name, name)))
  net.lift_capacity(name)
  net.set_capacity(name, net.capacity(name) else 2)
  net.fire(edit marking, name)
  analysis = net.analyze(marking, budget)
  [
    marking.tokens(name) > 0 and marking.covers(Marking<Name>.new()),
    net.has_place(name) and net.places() != Net<Name, Name>.new().places(),
    net.has_transition(name) and net.transitions().has(name),
    net.is_enabled(marking, name) and net.enabled(marking).has(name),
    analysis.bound(name) == :unbounded,
    analysis.unbounded_places().has(name),
    analysis.can_cover(marking),
  ]
}

fn use_quantities<Name: Key + Copy + Owned>(
  net: Net<Name, Name>,
  marking: Marking<Name>,
  own: Quantity<Name>,
) -> List<Int> {
  claim never panics except ["deep recursion"]

  var numbers = List<Int>()
  for quantity in net.conserved_quantities() {
    numbers.extend(net.places().map(place => quantity.weight(place)))
    if net.conserves(quantity) { numbers.push(quantity.total(marking)) }
  }

  if net.conserves(own) { numbers.push(own.total(marking)) }
  numbers
}

fn use_totals<Name: Key + Copy + Owned>(
  net: Net<Name, Name>,
  start: Marking<Name>,
  name: Name,
  budget: Int,
) -> List<Bool> {
  claim never panics except ["deep recursion"]

  [
    net.pools(budget).is_empty(),
    net.ceilings(start, budget).ceiling(name) is none,
    net.growing_places(start, budget).has(name),
  ]
}

fn use_both<Name: Key + Copy + Owned>(name: Name) {
  var net = Net<Name, Name>.new()
  Console.print("{use_net(edit net, name, [], 1000)}") catch _ {}
  own = Quantity { weights: Map.of_pairs([(name, 1)]) }
  Console.print("{use_quantities(net, Marking<Name>.new(), own)}") catch _ {}
  Console.print("{use_totals(net, Marking<Name>.new(), name, 1000)}") catch _ {}
}

fn main() {
  use_both<Stage>(:idle)
  use_both<Text>("idle")
  use_both<u8>(1)
}
END

stet prove --thorough
