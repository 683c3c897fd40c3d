// The smallest conserved quantities that have only positive weights.

part of petri

// Why there's no list of pools.
// - `:out_of_budget`: it needs more work than this budget allows.
// - `:overflow`: some pool's weight for the place is more than an Int holds.
pub type PoolError<Place: Owned> = out_of_budget(Int) | overflow(Place)

PoolError<Place: Owned + Shown> is Shown {
  fn text(self) -> Text {
    match self {
      :out_of_budget(budget) => "listing the pools needs more work than its budget of {budget}"
      :overflow(place) => "a pool's weight for the place {place} is too large for an Int"
    }
  }
}

// Returns every pool, once each. A pool is a conserved quantity whose weights are positive and have
// no common factor, and no other such quantity counts just some of its places. Weights are in the
// order of `places`, and pools are ordered by their places, as words are in a dictionary.
//
// A net can have enormously many pools. The budget is in the same units as `analyze`'s.
pub fn Net.pools(self, budget: Int) -> List<Quantity<Place>> fails PoolError<Place> {
  var work = Budget { left: budget }
  rows = cone.pools(@numbered(Marking.new()), edit work) catch _ { fail :out_of_budget(budget) }

  // Each row was paid for as it was made, at a price that covers this.
  var pools = List<Quantity<Place>>()
  for row in take in_dictionary_order(rows) {
    pools.push(unnumbered(@place_set, row) catch e { fail :overflow(e.place) })
  }

  pools
}

fn in_dictionary_order(take rows: List<Ledger>) -> List<Ledger> {
  rows.sorted_by(row => row.weights.keys().sorted())
}
