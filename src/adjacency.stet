// Why the blends of adjacent rays are just the new rays that fixing a place calls for. None of this
// is compiled.

import ./echelon
import ./ledger { Ledger, has_sign_of }
import ./numbered_net { Columns, NumberedNet, is_column }
import ./rays {
  are_apart, are_rays, breadth, is_anchored, is_apart_from, is_between, is_in_cone, is_member,
  is_within, peel,
}

// The positions of a row that's positive in some place, and of one that's negative there.
pub data Pair { positive: Size, negative: Size }

// Whether two rows have those signs, and no third row is between them.
pub spec fn are_adjacent(
  rows: [Ledger],
  is_fixed: [Bool],
  place: Int,
  positive: Int,
  negative: Int,
) -> Bool {
  0 <= positive < rows.size
    and 0 <= negative < rows.size
    and rows[negative].weight(place) < 0 < rows[positive].weight(place)
    and have_none_between(rows, is_fixed, positive, negative)
}

pub spec fn have_none_between(rows: [Ledger], is_fixed: [Bool], first: Int, second: Int) -> Bool {
  opaque

  require 0 <= first < rows.size, 0 <= second < rows.size

  every at, row in rows {
    at == first
      or at == second
      or not is_between(
        row.weighting(),
        rows[first].weighting(),
        rows[second].weighting(),
        is_fixed,
      )
  }
}

// Whether these are adjacent pairs, once each.
pub spec fn are_pairs(pairs: [Pair], rows: [Ledger], is_fixed: [Bool], place: Int) -> Bool {
  every later, pair in pairs {
    are_adjacent(rows, is_fixed, place, pair.positive, pair.negative)
      and every at in 0..later { pairs[at] != pair }
  }
}

pub spec fn has_pair(pairs: [Pair], positive: Int, negative: Int) -> Bool {
  any pair in pairs { pair.positive == positive and pair.negative == negative }
}

pub spec fn are_all_pairs(pairs: [Pair], rows: [Ledger], is_fixed: [Bool], place: Int) -> Bool {
  are_pairs(pairs, rows, is_fixed, place) and every positive in 0..rows.size {
    every negative in 0..rows.size {
      if are_adjacent(rows, is_fixed, place, positive, negative) {
        has_pair(pairs, positive, negative)
      }
    }
  }
}

// Whether a total has nothing in a place, and counts just the fixed places that either parent does.
pub spec fn is_child(
  total: Columns,
  first: Ledger,
  second: Ledger,
  is_fixed: [Bool],
  place: Int,
) -> Bool {
  total.weight(place) == 0
    and is_between(total, first.weighting(), second.weighting(), is_fixed)
    and is_within(first.weighting(), total, is_fixed)
    and is_within(second.weighting(), total, is_fixed)
}

// Whether each blend is the child of the pair at its position.
pub spec fn are_children(
  net: NumberedNet,
  blends: [Ledger],
  pairs: [Pair],
  rows: [Ledger],
  is_fixed: [Bool],
  place: Int,
) -> Bool {
  blends.size <= pairs.size and every at, blend in blends {
    is_member(net, is_fixed, blend)
      and pairs[at].positive < rows.size
      and pairs[at].negative < rows.size
      and is_child(
        blend.weighting(),
        rows[pairs[at].positive],
        rows[pairs[at].negative],
        is_fixed,
        place,
      )
  }
}

pub proof fn blend_is_child(
  net: NumberedNet,
  is_fixed: [Bool],
  blend: Ledger,
  first: Ledger,
  second: Ledger,
  place: Int,
) {
  require is_column(place)
  require is_member(net, is_fixed, first), is_member(net, is_fixed, second)
  require second.weight(place) < 0 < first.weight(place),
    ledger.is_blend(blend, first, second, place)
  claim is_member(net, is_fixed, blend)
    and is_child(blend.weighting(), first, second, is_fixed, place)

  echelon.cleared_is_admitted(net, net.rules.size, blend, first, second, :weight_at(place))
  prove every other, fixed in is_fixed {
    if fixed {
      has_sign_of(blend.weight(other), first.weight(other) + second.weight(other))
    }
  } by {
    ledger.sign_of_blend(blend, first, second, place, other)
    prove first.weight(other) >= 0 and second.weight(other) >= 0
  }
}

spec fn are_opposed(first: Ledger, second: Ledger, place: Int) -> Bool {
  first.weight(place) != 0 and has_sign_of(first.weight(place), -second.weight(place))
}

// A child of two rows, which needn't be adjacent.
spec fn child_of(
  net: NumberedNet,
  is_fixed: [Bool],
  first: Ledger,
  second: Ledger,
  place: Int,
) -> Columns {
  opaque

  require is_column(place)
  require is_member(net, is_fixed, first),
    is_member(net, is_fixed, second),
    are_opposed(first, second, place)
  claim every column: Int {
    result.weight(column)
      == second.weight(place).abs() * first.weight(column)
        + first.weight(place).abs() * second.weight(column)
  }

  claim is_anchored(net, is_fixed, result, first.home)
    and is_child(result, first, second, is_fixed, place)

  (positive, negative) = if first.weight(place) > 0 { (first, second) } else { (second, first) }
  child = negative.weighting().cleared_by(positive.weighting(), place)
  proof echelon.admits_cleared_by(
    net,
    net.rules.size,
    negative.weighting(),
    positive.weighting(),
    place,
  )
  prove every other, fixed in is_fixed {
    if fixed {
      has_sign_of(child.weight(other), first.weight(other) + second.weight(other))
    }
  } by {
    prove first.weight(other) >= 0 and second.weight(other) >= 0
  }

  child
}

// If a rival is between a row and its mate, then its own child with that mate can be peeled from
// theirs. This is what's left.
spec fn narrower_child(
  net: NumberedNet,
  is_fixed: [Bool],
  row: Ledger,
  mate: Ledger,
  rival: Ledger,
  place: Int,
) -> Columns {
  opaque

  require is_column(place)
  require is_member(net, is_fixed, row),
    is_member(net, is_fixed, mate),
    is_member(net, is_fixed, rival)
  require are_opposed(row, mate, place), are_opposed(rival, mate, place)
  require is_between(rival.weighting(), row.weighting(), mate.weighting(), is_fixed),
    is_apart_from(row, rival, is_fixed)
  claim is_in_cone(net, is_fixed, result) and result.weight(place) == 0 and not result.is_zero()
  claim is_between(result, row.weighting(), mate.weighting(), is_fixed)
  claim not (is_within(row.weighting(), result, is_fixed)
    and is_within(mate.weighting(), result, is_fixed))

  peeling = peel(
    net,
    is_fixed,
    child_of(net, is_fixed, row, mate, place),
    child_of(net, is_fixed, rival, mate, place),
    rival.home,
  )
  of_row = peeling.own * mate.weight(place).abs()
  of_rival = peeling.taken * mate.weight(place).abs()
  of_mate = peeling.own * row.weight(place).abs() - peeling.taken * rival.weight(place).abs()
  prove of_row > 0 and of_rival > 0

  // Something is left in a place that only one of the row and its rival counts.
  prove every other, fixed in is_fixed {
    if fixed and peeling.rest.weight(other) == 0 {
      if of_mate >= 0 {
        rival.weight(other) != 0 or row.weight(other) == 0
      } else {
        row.weight(other) != 0 or rival.weight(other) == 0
      }
    }
  } by {
    prove of_row * row.weight(other) + of_mate * mate.weight(other)
      == of_rival * rival.weight(other)
    prove row.weight(other) >= 0 and mate.weight(other) >= 0 and rival.weight(other) >= 0
  }

  peeling.rest
}

// Whether a total has within it a row with nothing in the place, or else an adjacent pair.
spec fn is_served(
  rows: [Ledger],
  pairs: [Pair],
  is_fixed: [Bool],
  place: Int,
  total: Columns,
) -> Bool {
  (any row in rows {
    row.weight(place) == 0 and is_within(row.weighting(), total, is_fixed)
  })
    or any pair in pairs {
      pair.positive < rows.size
        and pair.negative < rows.size
        and is_within(rows[pair.positive].weighting(), total, is_fixed)
        and is_within(rows[pair.negative].weighting(), total, is_fixed)
    }
}

// A total with nothing in the place has rays of both signs within it, or of neither. If two of
// those aren't adjacent, it has a narrower such total within it.
proof fn all_are_served(
  net: NumberedNet,
  is_fixed: [Bool],
  rows: [Ledger],
  pairs: [Pair],
  place: Int,
  total: Columns,
) {
  require are_rays(net, is_fixed, rows),
    are_all_pairs(pairs, rows, is_fixed, place),
    0 <= place < is_fixed.size
  require is_in_cone(net, is_fixed, total), not total.is_zero(), total.weight(place) == 0
  decreases breadth(total, is_fixed)
  claim is_served(rows, pairs, is_fixed, place, total)

  if every row in rows {
    row.weight(place) != 0 or not is_within(row.weighting(), total, is_fixed)
  } {
    has_both_signs(net, is_fixed, rows, place, total)
    if rows.find_where(row => row.weight(place) > 0 and is_within(row.weighting(), total, is_fixed))
          is some(positive)
        and rows.find_where(
          row => row.weight(place) < 0 and is_within(row.weighting(), total, is_fixed)
        ) is some(negative) {
      if not have_none_between(rows, is_fixed, positive, negative) {
        prove every at, rival in rows {
          if at != positive
              and at != negative
              and is_between(
                rival.weighting(),
                rows[positive].weighting(),
                rows[negative].weighting(),
                is_fixed,
              ) {
            is_served(rows, pairs, is_fixed, place, total)
          }
        } by {
          (own, mate) = if rival.weight(place) > 0 {
            (positive, negative)
          } else {
            (negative, positive)
          }

          narrower = narrower_child(net, is_fixed, rows[own], rows[mate], rival, place)
          rays.within_is_narrower(narrower, total, is_fixed)
          all_are_served(net, is_fixed, rows, pairs, place, narrower)
        }
      }
    }
  }
}

proof fn has_both_signs(
  net: NumberedNet,
  is_fixed: [Bool],
  rows: [Ledger],
  place: Int,
  total: Columns,
) {
  require are_rays(net, is_fixed, rows), 0 <= place < is_fixed.size
  require is_in_cone(net, is_fixed, total), not total.is_zero(), total.weight(place) == 0
  require every row in rows {
    row.weight(place) != 0 or not is_within(row.weighting(), total, is_fixed)
  }

  claim any row in rows {
    row.weight(place) > 0 and is_within(row.weighting(), total, is_fixed)
  }

  claim any row in rows {
    row.weight(place) < 0 and is_within(row.weighting(), total, is_fixed)
  }

  if rows.first_where(row => is_within(row.weighting(), total, is_fixed)) is some(row) {
    rest = peel(net, is_fixed, total, row.weighting(), row.home).rest
    rays.some_ray_shares_sign(net, is_fixed, rows, rest, place)
  }
}

// Whether these are the rows that aren't negative in a place.
pub spec fn are_kept(kept: [Ledger], rows: [Ledger], place: Int) -> Bool {
  (every each in kept {
    each.weight(place) >= 0 and any row in rows { identical(each, row) }
  })
    and every row in rows {
      row.weight(place) < 0 or any each in kept { identical(each, row) }
    }
}

pub proof fn fixing_leaves_rays(
  net: NumberedNet,
  is_fixed: [Bool],
  rows: [Ledger],
  place: Int,
  pairs: [Pair],
  kept: [Ledger],
  blends: [Ledger],
) {
  require are_rays(net, is_fixed, rows), 0 <= place < is_fixed.size
  require are_all_pairs(pairs, rows, is_fixed, place), blends.size == pairs.size
  require are_children(net, blends, pairs, rows, is_fixed, place)
  require are_kept(kept, rows, place), are_apart(kept, is_fixed)
  claim are_rays(net, is_fixed.with_item_at(place, true), kept + blends)

  now_fixed = is_fixed.with_item_at(place, true)
  prove rays.is_pointed(net, now_fixed)
  prove every row in kept + blends { is_member(net, now_fixed, row) }
  fixing_leaves_apart(net, is_fixed, rows, place, pairs, kept, blends)
  prove every total: Columns {
    if is_in_cone(net, now_fixed, total) and not total.is_zero() {
      (any row in kept { is_within(row.weighting(), total, now_fixed) })
        or any row in blends { is_within(row.weighting(), total, now_fixed) }
    }
  } by {
    prove every part: Columns {
      if is_within(part, total, is_fixed) and (part.weight(place) == 0 or total.weight(place) > 0) {
        is_within(part, total, now_fixed)
      }
    }

    if total.weight(place) > 0 {
      rays.some_ray_shares_sign(net, is_fixed, rows, total, place)
    } else {
      all_are_served(net, is_fixed, rows, pairs, place, total)
      prove every at, pair in pairs {
        if is_within(rows[pair.positive].weighting(), total, is_fixed)
            and is_within(rows[pair.negative].weighting(), total, is_fixed) {
          is_within(blends[at].weighting(), total, now_fixed)
        }
      }
    }
  }
}

// If a blend were within another row, so would its parents be. And a row that's within a blend
// would be between its parents.
proof fn fixing_leaves_apart(
  net: NumberedNet,
  is_fixed: [Bool],
  rows: [Ledger],
  place: Int,
  pairs: [Pair],
  kept: [Ledger],
  blends: [Ledger],
) {
  require is_fixed.size == net.start.size
  require are_apart(rows, is_fixed),
    0 <= place < is_fixed.size,
    are_pairs(pairs, rows, is_fixed, place)
  require are_children(net, blends, pairs, rows, is_fixed, place)
  require are_kept(kept, rows, place), are_apart(kept, is_fixed)
  claim are_apart(kept + blends, is_fixed.with_item_at(place, true))

  now_fixed = is_fixed.with_item_at(place, true)

  prove are_apart(kept, now_fixed)
  prove every at, blend in blends {
    every other, row in rows {
      if is_within(row.weighting(), blend.weighting(), is_fixed) {
        other == pairs[at].positive or other == pairs[at].negative
      }
    }
  } by {
    prove have_none_between(rows, is_fixed, pairs[at].positive, pairs[at].negative)
  }

  prove every at, blend in blends {
    every row in rows {
      if row.weight(place) >= 0 { is_apart_from(row, blend, now_fixed) }
    }
  } by {
    prove is_apart_from(row, rows[pairs[at].negative], is_fixed)
    prove not is_within(blend.weighting(), row.weighting(), is_fixed)
  }

  // So one blend is only within another if they have the same parents.
  prove every at, blend in blends {
    every other, wider in blends {
      if is_within(blend.weighting(), wider.weighting(), is_fixed) { at == other }
    }
  } by {
    prove is_within(rows[pairs[at].positive].weighting(), wider.weighting(), is_fixed)
    prove is_within(rows[pairs[at].negative].weighting(), wider.weighting(), is_fixed)
    prove pairs[at] == pairs[other]
  }
}
