#!/bin/sh
# Adds the package to a new program, as a user would, and proves that program with each of some
# place types. A user can't release a program that isn't proved.
#
# The arguments are the types to try, if they aren't the usual ones. importer_compound.sh and
# slow/importer.sh try more.
set -eu

[ $# -gt 0 ] || set -- u8 Seat Stage

. test/helpers/new_importer.sh

cat >src/main.stet <<'END'
import nets/petri { Count, Marking, Net }

pub type Seat = Int where 0 <= it <= 5
pub type Stage = queue | idle | busy
pub type Lone = | only
pub data Room { floor: Int, name: Text }

// Calls every function of the package. Each name is both a place and a transition.
fn use_net<Name: Key + Copy + Owned>(names: [Name]) {
  {
    arcs = names.map(name => (name, Count(1)))
    var net = Net<Name, Name>.new(), marking = Marking<Name>.of(arcs)
    for name in names {
      net.add_place(name)
      net.add_transition(name, arcs, [])
      marking.set(name, net.consumes(name, name) + net.produces(name, name))
      net.lift_capacity(name)
      net.set_capacity(name, net.capacity(name) else 2)
    }

    for name in net.enabled(marking) { net.fire(edit marking, name) }
    for quantity in net.conserved_quantities() {
      Console.print("{net.conserves(quantity)} {quantity.total(marking)}")
    }

    analysis = net.analyze(marking, budget: 1000)
    Console.print("{analysis.can_cover(marking)} {analysis.unbounded_places().size}")
    for name in net.places() { Console.print("{analysis.bound(name)}") }

    Console.print("{net.pools(budget: 1000).size} {net.growing_places(marking, budget: 1000).size}")
    ceilings = net.ceilings(marking, budget: 1000)
    for name in net.places() { Console.print("{ceilings.ceiling(name) is none}") }
  } catch _ {
    Console.print("refused")
  }
}

fn main() {
END
for type in "$@"; do echo "  use_net<$type>([])" >>src/main.stet; done
echo "}" >>src/main.stet

status=0
stet prove -v >report.txt 2>&1 || status=$?

# No list of types is complete. So no `proved require` may be left for a user to prove at their own
# types, even if it passes at these. The report says "for these instances" of each one that is.
if grep 'for these instances' report.txt; then
  echo 'Code that is generic over places has a `proved require`. Use `require` or `claim if`.'
  exit 1
fi

cat report.txt
exit $status
