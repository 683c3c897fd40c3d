// Which places can grow without bound, in a net that may be too large to analyze.

part of petri

// Returns the places that can grow without bound, in the net's order. It stops as soon as each
// place has a ceiling or has been shown to grow, so it answers on many nets that `analyze` can't.
// If that completes on some budget, this does on three times as much.
pub fn Net.growing_places(self, start: Marking<Place>, budget: Int) -> List<Place>
    fails AnalysisError<Place> {
  if unknown_place(@place_set, start) is some(place) { fail :unknown_place(place) }
  verdicts = settling.settle(@numbered(start), budget) catch e {
    match e {
      OutOfBudget(_) => fail :out_of_budget(budget)
      karp_miller.Overflow(overflow) => { fail :overflow(@place_set.key_at(overflow.place)) }
    }
  }

  var growing = List<Place>()
  for number, verdict in verdicts {
    if verdict == :grows { growing.push(@place_set.key_at(number)) }
  }

  growing
}
