// Why a net's pools are just the rays that are left once every place is fixed. None of this is
// compiled.

part of petri

// Whether this is the net by numbers, with no tokens.
spec fn Net.is_empty_as(self, empty: Marking<Place>, by_number: NumberedNet) -> Bool {
  @is_numbered_as(empty, by_number.rules, by_number.start)
    and every count in by_number.start { count == 0 }
}

spec fn counts_within<Place: Key + Copy + Owned>(
  weighting: Weighting<Place>,
  other: Weighting<Place>,
) -> Bool {
  every place: Place { weighting.weight(place) == 0 or other.weight(place) != 0 }
}

proof fn counts_alike<Place: Key + Copy + Owned>(
  places: Set<Place>,
  is_fixed: [Bool],
  weighting: Weighting<Place>,
  total: Columns,
  other: Weighting<Place>,
  other_total: Columns,
) {
  require is_fixed.size == places.size, every fixed in is_fixed { fixed }
  require has_weights_of(weighting, places, total), has_weights_of(other, places, other_total)
  claim counts_within(weighting, other) == rays.is_within(total, other_total, is_fixed)
  claim counts_within(other, weighting) == rays.is_within(other_total, total, is_fixed)

  prove every number in 0..places.size {
    is_fixed[number]
      and total.weight(number) == weighting.weight(places.key_at(number))
      and other_total.weight(number) == other.weight(places.key_at(number))
  }
}

proof fn conserves_alike<Place: Key + Copy + Owned, Transition: Key + Copy + Owned>(
  net: Net<Place, Transition>,
  empty: Marking<Place>,
  by_number: NumberedNet,
  weighting: Weighting<Place>,
  total: Columns,
) {
  require net.is_empty_as(empty, by_number)
  require has_weights_of(weighting, net.place_set, total), by_number.is_consistent(total)
  claim net.conserves_positively(weighting)
    == (rays.is_in_cone(by_number, rays.all_fixed(by_number), total) and not total.is_zero())
  claim if net.conserves_positively(weighting) {
    weighting.is_in_lowest_terms() == total.is_in_lowest_terms()
  }

  places = net.place_set
  columns_agree(net, empty, by_number, weighting, total)
  prove every number in 0..places.size {
    rays.all_fixed(by_number)[number]
      and total.weight(number) == weighting.weight(places.key_at(number))
  }

  if net.keeps(weighting, net.arcs.size) { numbered_net.only_weights_are_left(by_number, total) }
}

proof fn ray_is_pool<Place: Key + Copy + Owned, Transition: Key + Copy + Owned>(
  net: Net<Place, Transition>,
  empty: Marking<Place>,
  by_number: NumberedNet,
  rows: [Ledger],
  at: Int,
  weighting: Weighting<Place>,
) {
  require net.is_empty_as(empty, by_number),
    rays.are_rays(by_number, rays.all_fixed(by_number), rows)
  require 0 <= at < rows.size, has_weights_of(weighting, net.place_set, rows[at].weighting())
  claim net.has_pool(weighting) and net.conserves_positively(weighting)

  (places, is_fixed) = (net.place_set, rays.all_fixed(by_number))
  conserves_alike(net, empty, by_number, weighting, rows[at].weighting())
  prove every other: Weighting<Place> {
    if net.conserves_positively(other) and counts_within(other, weighting) {
      counts_within(weighting, other)
    }
  } by {
    total = by_number.completed(columns_of(places, other, places.size))
    conserves_alike(net, empty, by_number, other, total)
    rays.ray_is_alone(by_number, is_fixed, rows, at, total)
  }
}

proof fn pool_is_ray<Place: Key + Copy + Owned, Transition: Key + Copy + Owned>(
  net: Net<Place, Transition>,
  empty: Marking<Place>,
  by_number: NumberedNet,
  rows: [Ledger],
  pool: Weighting<Place>,
) {
  require net.is_empty_as(empty, by_number),
    rays.are_rays(by_number, rays.all_fixed(by_number), rows)
  require net.has_pool(pool)
  claim any row in rows { has_weights_of(pool, net.place_set, row.weighting()) }

  (places, is_fixed) = (net.place_set, rays.all_fixed(by_number))
  total = by_number.completed(columns_of(places, pool, places.size))
  conserves_alike(net, empty, by_number, pool, total)
  if rows.find_where(row => rays.is_within(row.weighting(), total, is_fixed)) is some(at) {
    // That ray is a pool too, so it can't count fewer places.
    ray = weighting_of(places, rows[at].weighting(), places.size)
    ray_is_pool(net, empty, by_number, rows, at, ray)
    counts_alike(places, is_fixed, pool, total, ray, rows[at].weighting())
    prove not ray.counts_fewer_than(pool)
    rays.ray_is_alone(by_number, is_fixed, rows, at, total)
  }
}
