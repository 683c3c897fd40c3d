// What the rows are while pools are being found. None of this is compiled.
//
// The conserved totals with no negative weight in a fixed place make a cone. Its rays are those
// that count as few fixed places as they can.

import ./ledger { Ledger, has_sign_of }
import ./numbered_net { Columns, NumberedNet, is_column }
import ./ratios
import ./echelon

pub spec fn is_in_cone(net: NumberedNet, is_fixed: [Bool], total: Columns) -> Bool {
  is_fixed.size == net.start.size
    and net.admits(total, net.rules.size)
    and every place, fixed in is_fixed {
      if fixed { total.weight(place) >= 0 }
    }
}

// Whether a total counts no fixed place that another doesn't.
pub spec fn is_within(total: Columns, other: Columns, is_fixed: [Bool]) -> Bool {
  every place, fixed in is_fixed {
    if fixed and other.weight(place) == 0 { total.weight(place) == 0 }
  }
}

pub spec fn is_between(total: Columns, first: Columns, second: Columns, is_fixed: [Bool]) -> Bool {
  every place, fixed in is_fixed {
    if fixed and first.weight(place) == 0 and second.weight(place) == 0 { total.weight(place) == 0 }
  }
}

// Whether a total is in the cone, and counts this fixed place.
pub spec fn is_anchored(net: NumberedNet, is_fixed: [Bool], total: Columns, place: Int) -> Bool {
  is_in_cone(net, is_fixed, total) and is_fixed.get(place) == true and total.weight(place) > 0
}

pub spec fn is_member(net: NumberedNet, is_fixed: [Bool], row: Ledger) -> Bool {
  is_anchored(net, is_fixed, row.weighting(), row.home) and row.weighting().is_in_lowest_terms()
}

// Whether the rows are the cone's rays, once each.
pub spec fn are_rays(net: NumberedNet, is_fixed: [Bool], rows: [Ledger]) -> Bool {
  is_fixed.size == net.start.size
    and is_pointed(net, is_fixed)
    and miss_nothing(net, is_fixed, rows)
    and are_apart(rows, is_fixed)
    and every row in rows { is_member(net, is_fixed, row) }
}

// Whether every conserved total counts some fixed place.
pub spec fn is_pointed(net: NumberedNet, is_fixed: [Bool]) -> Bool {
  opaque

  every total: Columns {
    if net.admits(total, net.rules.size) and not total.is_zero() {
      any place, fixed in is_fixed { fixed and total.weight(place) != 0 }
    }
  }
}

// Whether every total in the cone has one of the rows within it.
pub spec fn miss_nothing(net: NumberedNet, is_fixed: [Bool], rows: [Ledger]) -> Bool {
  opaque

  every total: Columns {
    if is_in_cone(net, is_fixed, total) and not total.is_zero() {
      any row in rows { is_within(row.weighting(), total, is_fixed) }
    }
  }
}

// Whether no row is within another.
pub spec fn are_apart(rows: [Ledger], is_fixed: [Bool]) -> Bool {
  every later in 0..rows.size {
    every at in 0..later { is_apart_from(rows[at], rows[later], is_fixed) }
  }
}

pub spec fn is_apart_from(row: Ledger, other: Ledger, is_fixed: [Bool]) -> Bool {
  not is_within(row.weighting(), other.weighting(), is_fixed)
    and not is_within(other.weighting(), row.weighting(), is_fixed)
}

pub spec fn all_fixed(net: NumberedNet) -> [Bool] {
  opaque

  claim result.size == net.start.size and every fixed in result { fixed }

  net.start.map(_ => true)
}

pub proof fn order_is_free(net: NumberedNet, is_fixed: [Bool], rows: [Ledger], earlier: [Ledger]) {
  require are_rays(net, is_fixed, earlier), is_permutation(rows, earlier), are_apart(rows, is_fixed)
  claim are_rays(net, is_fixed, rows)
}

// The first rays are a basis, with just its homes fixed.
pub proof fn basis_is_rays(net: NumberedNet, is_fixed: [Bool], rows: [Ledger]) {
  require echelon.is_basis(net, rows, net.rules.size), is_fixed.size == net.start.size
  require every row in rows { is_fixed.get(row.home) == true }
  require every place, fixed in is_fixed {
    if fixed {
      any row in rows { row.home == place }
    }
  }

  claim are_rays(net, is_fixed, rows)
}

// How many fixed places a total counts.
pub spec fn breadth(total: Columns, is_fixed: [Bool]) -> Int {
  require is_column(is_fixed.size)
  claim result >= 0

  fixed = is_fixed.last() else return 0
  breadth(total, is_fixed[..is_fixed.size - 1])
    + if fixed and total.weight(is_fixed.size - 1) != 0 { 1 } else { 0 }
}

pub proof fn within_is_narrower(total: Columns, other: Columns, is_fixed: [Bool]) {
  require is_column(is_fixed.size)
  require is_within(total, other, is_fixed)
  decreases is_fixed.size
  claim breadth(total, is_fixed) <= breadth(other, is_fixed)
  claim is_within(other, total, is_fixed) or breadth(total, is_fixed) < breadth(other, is_fixed)

  if is_fixed.size > 0 {
    within_is_narrower(total, other, is_fixed[..is_fixed.size - 1])
  }
}

// Of `anchor` and the fixed places that a part counts, the one where a total has least for it.
spec fn scarcest(total: Columns, part: Columns, anchor: Int, is_fixed: [Bool]) -> Int {
  opaque

  require is_column(is_fixed.size)
  require part.weight(anchor) > 0
  claim part.weight(result) > 0 and (result == anchor or is_fixed.get(result) == true)
  claim every place, fixed in is_fixed {
    if fixed and part.weight(place) > 0 { is_as_scarce(total, part, result, place) }
  }

  fixed = is_fixed.last() else return anchor
  last = is_fixed.size - 1
  best = scarcest(total, part, anchor, is_fixed[..last])
  if not fixed or part.weight(last) <= 0 or is_as_scarce(total, part, best, last) { return best }
  prove every place in 0..last {
    if is_fixed[..last][place] and part.weight(place) > 0 { is_as_scarce(total, part, last, place) }
  } by {
    ratios.stay_in_order(
      total.weight(last),
      part.weight(last),
      total.weight(best),
      part.weight(best),
      total.weight(place),
      part.weight(place),
    )
  }

  last
}

spec fn is_as_scarce(total: Columns, part: Columns, place: Int, other: Int) -> Bool {
  total.weight(place) * part.weight(other) <= total.weight(other) * part.weight(place)
}

// What's left of `own` times a total, once `taken` times a part is taken from it.
pub spec data Peeling { rest: Columns, own: Int, taken: Int }

// Takes as much of a part from a total as leaves it in the cone. So it loses one of the part's
// places.
pub spec fn peel(
  net: NumberedNet,
  is_fixed: [Bool],
  total: Columns,
  part: Columns,
  anchor: Int,
) -> Peeling {
  opaque

  require is_in_cone(net, is_fixed, total), is_anchored(net, is_fixed, part, anchor)
  require is_within(part, total, is_fixed)
  claim is_in_cone(net, is_fixed, result.rest) and result.own > 0 and result.taken > 0
  claim is_within(result.rest, total, is_fixed) and not is_within(part, result.rest, is_fixed)
  claim every column: Int {
    result.rest.weight(column)
      == result.own * total.weight(column) - result.taken * part.weight(column)
  }

  place = scarcest(total, part, anchor, is_fixed)
  proof echelon.admits_cleared_by(net, net.rules.size, total, part, place)
  prove total.cleared_by(part, place).weight(place) == 0 and is_fixed[place]
  Peeling {
    rest: total.cleared_by(part, place),
    own: part.weight(place),
    taken: total.weight(place),
  }
}

// Where a total is positive or negative, so is some ray within it.
pub proof fn some_ray_shares_sign(
  net: NumberedNet,
  is_fixed: [Bool],
  rows: [Ledger],
  total: Columns,
  place: Int,
) {
  require are_rays(net, is_fixed, rows), is_in_cone(net, is_fixed, total)
  require 0 <= place < is_fixed.size, total.weight(place) != 0
  decreases breadth(total, is_fixed)
  claim any row in rows {
    is_within(row.weighting(), total, is_fixed)
      and has_sign_of(row.weight(place), total.weight(place))
  }

  if rows.first_where(row => is_within(row.weighting(), total, is_fixed)) is some(row)
      and not has_sign_of(row.weight(place), total.weight(place)) {
    rest = peel(net, is_fixed, total, row.weighting(), row.home).rest
    within_is_narrower(rest, total, is_fixed)
    some_ray_shares_sign(net, is_fixed, rows, rest, place)
  }
}

// A total that's within a ray, and in lowest terms, is that ray.
pub proof fn ray_is_alone(
  net: NumberedNet,
  is_fixed: [Bool],
  rows: [Ledger],
  at: Int,
  total: Columns,
) {
  require are_rays(net, is_fixed, rows), is_in_cone(net, is_fixed, total), not total.is_zero()
  require 0 <= at < rows.size, is_within(total, rows[at].weighting(), is_fixed)
  claim is_within(rows[at].weighting(), total, is_fixed)
  claim if total.is_in_lowest_terms() {
    every column: Int { total.weight(column) == rows[at].weight(column) }
  }

  ray = rows[at].weighting()
  peeling = peel(net, is_fixed, total, ray, rows[at].home)
  if not peeling.rest.is_zero() { ray_is_narrowest(net, is_fixed, rows, at, peeling.rest) }
  if total.is_in_lowest_terms() {
    ratios.lowest_terms_are_unique(total, peeling.own, ray, peeling.taken)
  }
}

proof fn ray_is_narrowest(
  net: NumberedNet,
  is_fixed: [Bool],
  rows: [Ledger],
  at: Int,
  total: Columns,
) {
  require are_rays(net, is_fixed, rows), is_in_cone(net, is_fixed, total), not total.is_zero()
  require 0 <= at < rows.size, is_within(total, rows[at].weighting(), is_fixed)
  claim is_within(rows[at].weighting(), total, is_fixed)

  if rows.find_where(row => is_within(row.weighting(), total, is_fixed)) is some(other) {
    prove is_within(rows[other].weighting(), rows[at].weighting(), is_fixed)
  }
}
