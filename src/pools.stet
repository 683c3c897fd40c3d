// The smallest conserved quantities that have only positive weights.

part of petri

// Why there's no list of pools.
// - `:out_of_budget`: it needs more work than this budget allows.
// - `:overflow`: some pool's weight for the place is more than an Int holds.
pub type PoolError<Place: Owned> = out_of_budget(Int) | overflow(Place)

PoolError<Place: Owned + Shown> is Shown {
  fn text(self) -> Text {
    match self {
      :out_of_budget(budget) => "listing the pools needs more work than its budget of {budget}"
      :overflow(place) => "a pool's weight for the place {place} is too large for an Int"
    }
  }
}

// Returns every pool, once each. A pool is a conserved quantity whose weights are positive and have
// no common factor, and no other such quantity counts just some of its places. Weights are in the
// order of `places`, and pools are ordered by their places, as words are in a dictionary.
//
// A net can have enormously many pools. The budget is in the same units as `analyze`'s.
pub fn Net.pools(self, budget: Int) -> List<Quantity<Place>> fails PoolError<Place> {
  claim never panics except ["deep recursion"]
  claim terminates

  // It works on the budget that it was given.
  claim cone.pools.calls.size <= 1
  claim before cone.pools(_, work) { work.left == budget }
  claim if budget <= 0 { fails :out_of_budget(_) }

  // It has every pool, once, and nothing else.
  claim if succeeds {
    every pool in result {
      @has_pool(pool.weighting()) and @balances(pool) and @has_places_for(pool)
    }
  }

  claim if succeeds {
    every wanted: Weighting<Place> {
      if @has_pool(wanted) {
        any pool in result { pool.matches(wanted) }
      }
    }
  }

  claim if succeeds {
    every later, pool in result {
      every at in 0..later { not pool.matches(result[at].weighting()) }
    }
  }

  // An overflow is only reported for a pool that really has such a weight.
  claim if fails :overflow(place) {
    any pool: Weighting<Place> { @has_pool(pool) and pool.weight(place) > Int.max_value() }
  }

  var work = Budget { left: budget }
  empty = Marking<Place>.new()
  by_number = @numbered(empty)
  rows = cone.pools(by_number, edit work) catch _ { fail :out_of_budget(budget) }
  var pools = List<Quantity<Place>>()
  for done, row in rows {
    invariant pools.size == done

    pool = unnumbered(@place_set, row) catch e {
      proof ray_is_pool(
        self,
        empty,
        by_number,
        rows,
        done,
        weighting_of(@place_set, row.weighting(), @place_set.size),
      )
      fail :overflow(e.place)
    }

    pools.push(pool)
  }

  prove every at, pool in pools {
    @has_pool(pool.weighting()) and @balances(pool) and @has_places_for(pool)
  } by {
    ray_is_pool(self, empty, by_number, rows, at, pool.weighting())
    balances_if_kept(self, pool, pool.weighting())
  }

  prove every wanted: Weighting<Place> {
    if @has_pool(wanted) {
      any pool in pools { pool.matches(wanted) }
    }
  } by {
    pool_is_ray(self, empty, by_number, rows, wanted)
  }

  prove every later, pool in pools {
    every at in 0..later { not pool.matches(pools[at].weighting()) }
  } by {
    counts_alike(
      @place_set,
      rays.all_fixed(by_number),
      pool.weighting(),
      rows[later].weighting(),
      pools[at].weighting(),
      rows[at].weighting(),
    )
  }

  pools
}

// Whether a weighting is conserved, counts some of the net's places, and has no negative weight.
spec fn Net.conserves_positively(self, weighting: Weighting<Place>) -> Bool {
  @admits(weighting, @arcs.size)
    and not weighting.is_zero()
    and every place: Place { weighting.weight(place) >= 0 }
}

// Whether it also has no common factor, and no other such weighting counts just some of its places.
spec fn Net.has_pool(self, weighting: Weighting<Place>) -> Bool {
  opaque

  @conserves_positively(weighting)
    and weighting.is_in_lowest_terms()
    and every other: Weighting<Place> {
      if @conserves_positively(other) { not other.counts_fewer_than(weighting) }
    }
}
