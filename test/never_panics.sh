#!/bin/sh
# A program can claim that its own function never panics, though that calls the package. It has to
# prove so from the package's source, with less help than the package's own proofs have.
set -eu

package=$PWD
program=$(mktemp -d)
trap 'rm -rf "$program"' EXIT
cd "$program"
stet new . tool empty >/dev/null
stet add "$package" nets/petri >/dev/null

cat >src/main.stet <<'END'
import nets/petri { Bound, Marking, Net }

type Stage = queue | idle | busy

fn use_net(net: Net<Stage, Stage>, edit marking: Marking<Stage>, name: Stage) -> Bound {
  claim never panics

  net.fire(edit marking, name)
  net.analyze(marking, budget: 1000).bound(name)
}

fn main() {
  var marking = Marking<Stage>.new()
  Console.print("{use_net(Net.new(), edit marking, :idle)}")
}
END

stet prove --thorough
