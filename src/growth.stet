// Which places can grow without bound, in a net that may be too large to analyze.

part of petri

// Returns the places that can grow without bound, in the net's order. It stops as soon as each
// place has a ceiling or a capacity or has been shown to grow, so it answers on many nets that
// `analyze` can't. If that completes on some budget, this does on three times as much.
pub fn Net.growing_places(self, start: Marking<Place>, budget: Int) -> List<Place>
    fails AnalysisError<Place> {
  claim never panics except ["deep recursion"]
  claim terminates

  // It works on the budget that it was given.
  claim settling.settle.calls.size <= 1
  claim before settling.settle(_, given) { given == budget }
  claim if budget <= 0 { fails :out_of_budget(_) or fails :unknown_place(_) }

  // It names exactly the places that can grow without bound.
  claim if succeeds {
    every place: Place { result.has(place) == @is_unbounded(start, place) }
  }

  // An unknown place is refused before anything else, and these two refusals give true reasons.
  claim (fails :unknown_place(_)) == not @has_places_of(start)
  claim if fails :unknown_place(place) { start.tokens(place) > 0 and not @has_place(place) }
  claim if fails :overflow(place) { @can_hold(start, place, Int.max_value() + 1) }

  if unknown_place(@place_set, start) is some(place) { fail :unknown_place(place) }
  slotted = @slotted(start)
  proof overflows_are_real(self, start, slotted)
  verdicts = searched(@place_set, budget, () => settling.settle(slotted, budget))
  var growing = List<Place>()
  for number in 0..@place_set.size {
    invariant every place: Place {
      growing.has(place)
        == (@place_set.position(place) is some(at) and at < number and verdicts[at] == :grows)
    }

    if verdicts[number] == :grows { growing.push(@place_set.key_at(number)) }
  }

  prove every place: Place { growing.has(place) == @is_unbounded(start, place) } by {
    grows_by_slots(self, start, slotted, place)
  }

  growing
}
