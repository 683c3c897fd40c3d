# Notes

## Open questions about the spec
None.

## Rules that must always hold
1. No place ever holds a negative number of tokens, and a firing moves exactly what its arcs say.
2. A firing that's refused changes nothing.
3. A quantity that's reported as conserved keeps its value through any sequence of firings.
4. A completed analysis names exactly the places that can grow without bound.
5. A completed analysis says that some tokens can be covered exactly when a reachable state holds
   at least those tokens.
6. An analysis stops when its budget runs out, and says so. It never says so sooner, and never gives
   a partial answer.
7. A number that's too large is reported. It never wraps, and is never mistaken for "unbounded".
8. The reported quantities are independent, and every conserved quantity is a combination of them.
9. A search's budget limits its work, however many places and arcs the net has.
10. A program that imports the package can be released, whatever its types of places and transitions.
    An importer proves each `proved require` again for their own types, so generic code neither has
    one nor calls a function that has one.
11. An importer can prove `claim never panics` of any call, apart from the recursion in `big`.
12. `conserves` refuses a total exactly when it gives a weight other than 0 to a place that the net
    doesn't have, and the refusal names such a place.
13. Any other total is called conserved exactly when no transition changes it, so each one that the
    package discovers is accepted.
14. A completed list of pools has every pool once, and nothing else.
15. No reachable marking has more tokens in a place than its ceiling.
16. A ceiling is the least that any total gives, of those with positive weights that no transition
    raises, and its reason is such a total. A place has none only if no such total counts it.
17. A completed growth check names exactly the places that can grow without bound.
18. If an analysis completes on some budget, the growth check completes on three times that budget.
19. Pools, ceilings and the growth check keep to their budgets in time and memory, whatever the net's
    size and weights. One that runs out says so, and gives no partial answer.
20. Their overflows are real: a pool's weight, a ceiling or a weight of its reason, or for the growth
    check, a count that the place can reach.
21. No firing raises a place to more than its capacity.
22. A transition that's listed as enabled is never refused as full.
23. The analysis and the growth check are about the firings that capacities allow. So rules 4, 5, 17
    and 18 hold of a net with capacities too, even from a start that already holds too many.
24. An analysis, pools, ceilings or a growth check that answers on some budget answers on every larger
    one.
25. Two orders of one net that are both answered give the same pools, ceiling counts and growing
    places.
26. If a transition needs a token from a place that starts empty and that no transition raises, the
    growth check answers about as readily as if it weren't there. Pools and ceilings still take
    account of it.

## Other rules
- Listing a place twice, in a marking or on one side of a transition, adds the counts.
- An arc of weight 0 is no arc, but its place is still added to the net.
- Adding a transition that the net already has is refused. Adding a place again does nothing.
- Places, transitions and a quantity's weights are listed in the order that the net got them.
- A firing takes its inputs before it adds its outputs. So a catalyst has to be there, and a place
  that gets back what it gave is never too full, and doesn't overflow.
- A transition whose outputs would overflow still counts as enabled, unless it would also pass a
  capacity. Firing it is refused.
- Missing tokens are reported before a full place, and a full place before an overflow, even if
  they're different places.
- A place that holds more than its capacity may be lowered, even to a count that's still too many.
- Lifting a capacity that a place doesn't have does nothing.
- An analysis or a list of ceilings is of the net as it was. A later change of capacity doesn't reach
  it.
- Conserved quantities, pools and ceilings ignore capacities, so a ceiling may be above one.
- Firing leaves alone any tokens in places that the net doesn't have. An analysis, the ceilings,
  their questions and the growth check refuse them, so that a misspelled place can't give a
  reassuring answer.
- A conserved quantity is one that no transition changes, whether or not that transition can ever
  fire. Its weights have no common factor, and a place with no arcs is a quantity by itself.
- A quantity's weights are Ints. The package tries one basis, and returns no quantity at all if one of
  its weights overflows.
- An analysis that overflows doesn't say whether the place is bounded. If a count passes an Int in
  the very firing that shows it to be unbounded, that's no overflow.
- A budget of 0 or less has already run out. A start with an unknown place is refused before that.
- There's no separate limit on an analysis's memory. Only its budget limits that.
- A ceiling's overflow names the place that was asked about, even if the weight that's too large is
  another place's. A pool's overflow names the place with that weight.
- If a ceiling fits and the reason that was found doesn't, the package looks once more for a reason.
  It may still report an overflow where some other reason would fit.
- The growth check may report an overflow at a place that's settled, but only while some other place
  isn't.
