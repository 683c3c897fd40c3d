# Notes

## Open questions about the spec
None.

## Rules that must always hold
1. A firing moves exactly what its arcs say, and no place ever holds a negative number of tokens. A
   firing that's refused changes nothing.
2. No firing raises a place to more than its capacity, and a transition that's listed as enabled is
   never refused as full.
3. A quantity that's reported as conserved keeps its value through any sequence of firings. The
   reported quantities are independent, and every conserved quantity is a combination of them.
4. `conserves` refuses a total exactly when it gives a weight other than 0 to a place that the net
   doesn't have, and the refusal names such a place. Any other total is called conserved exactly when
   no transition changes it, so each one that the package discovers is accepted.
5. A completed list of pools has every pool once, and nothing else.
6. No reachable marking has more tokens in a place than its ceiling. A ceiling is the least that any
   total gives, of those with positive weights that no transition raises, and its reason is such a
   total. A place has none only if no such total counts it.
7. A completed analysis or growth check names exactly the places that can grow without bound. An
   analysis says that some tokens can be covered exactly when a reachable marking holds at least those.
   Both are about the firings that capacities allow, even from a start that already holds too many.
8. A call that takes a budget keeps to it in time and memory, whatever the net's size and weights. One
   that runs out says so, and gives no partial answer. An analysis never says so sooner.
9. A call that answers on some budget answers on every larger one. If an analysis completes on some
   budget, the growth check completes on three times that, with or without capacities.
10. A number that's too large is reported. It never wraps, and is never mistaken for "unbounded". An
    overflow that's reported is real: it's a weight of a quantity or a pool, a ceiling or a weight of
    its reason, or a count that the place can reach.
11. Two orders of one net that are both answered give the same pools, ceiling counts and growing
    places.
12. If a transition needs a token from a place that starts empty and that no transition raises, the
    growth check answers about as readily as if it weren't there.
13. A program that imports the package can be released, whatever its types of places and transitions,
    and can prove `claim never panics` of any call, apart from the recursion in `big`. An importer
    proves each `proved require` again for their own types, so generic code neither has one nor calls a
    function that has one.

## Other rules
- Listing a place twice, in a marking or on one side of a transition, adds the counts.
- An arc of weight 0 is no arc, but its place is still added to the net.
- Adding a transition that the net already has is refused. Adding a place again does nothing, and nor
  does lifting a capacity that a place doesn't have.
- Places, transitions and a quantity's weights are listed in the order that the net got them.
- A firing takes its inputs before it adds its outputs. So a catalyst has to be there, and a place
  that gets back what it gave doesn't overflow.
- A place that holds more than its capacity may be lowered to a count that's still too many.
- An analysis or a list of ceilings is of the net as it was. A later place, transition or capacity
  doesn't reach it.
- Firing leaves alone any tokens in places that the net doesn't have. An analysis, the ceilings, their
  questions and the growth check refuse them, so that a misspelled place can't give a reassuring
  answer. That refusal comes first, even on a budget that has already run out.
- A transition counts against a conserved quantity or a pool whether or not it can ever fire. A place
  with no arcs is a quantity by itself.
- An analysis that overflows doesn't say whether the place is bounded. If a count passes an Int in
  the very firing that shows it to be unbounded, that's no overflow.
- The growth check may report an overflow at a place that's settled, but only while some other place
  isn't.
- A ceiling's overflow names the place that was asked about, even if the weight that's too large is
  another place's. If a ceiling fits and the reason that was found doesn't, the package looks once more
  for a reason before it reports that.
