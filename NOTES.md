# Notes

## Open questions about the spec
- Should a conserved quantity have only positive weights? The spec says "weighted token totals", so
  negative weights are allowed. That finds totals such as "opened minus closed", and lets a short
  list stand for every conserved quantity.
- What is a unit of work? The spec leaves it open. Here it's about one place's count or one arc
  being read, so that one budget allows about the same time on a large net as on a small one.

## Rules that must always hold
1. No place ever holds a negative number of tokens, and a firing moves exactly what its arcs say.
2. A firing that's refused changes nothing.
3. A quantity that's reported as conserved keeps its value through any sequence of firings.
4. A completed analysis names exactly the places that can grow without bound.
5. A completed analysis says that some tokens can be covered exactly when a reachable state holds
   at least those tokens.
6. An analysis stops when its budget runs out, and says so. It never gives a partial answer.
7. A number that's too large is reported. It never wraps, and is never mistaken for "unbounded".
