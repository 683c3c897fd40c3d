// Finds a net's pools, by the double description method.
//
// It starts with a basis of the conserved totals, and then fixes one place at a time, by ruling out
// negative weights there. The rows that had one give way to their blends with rows that are
// positive there. Every conserved total with no negative weight in a fixed place stays a sum of the
// rows, and no row is a sum of others. So once all places are fixed, the rows are the pools.

import ./adjacency { Pair, are_adjacent, are_all_pairs, are_children, are_pairs, has_pair }
import ./budget { Budget, OutOfBudget }
import ./ledger_elimination
import ./ledger { Ledger, lookup_cost }
import ./numbered_net { NumberedNet }
import ./rays { are_rays, is_between }

// The units that it takes to keep a Pair.
const pair_cost = 8

// How many rows are positive in some place, and how many are negative.
type Tally { positive: Size = 0, negative: Size = 0 }

// Returns the pools, ordered by their places as words are in a dictionary.
pub fn pools(net: NumberedNet, edit budget: Budget) -> List<Ledger> fails OutOfBudget {
  require net.start.all(count => count == 0)
  claim never panics except ["deep recursion"]
  claim terminates
  claim budget.remains_of(old budget) and if succeeds { budget.left < old budget.left }
  claim if succeeds { are_rays(net, rays.all_fixed(net), result) }

  var rows = ledger_elimination.conserved(net, edit budget)
  var is_fixed = List.filled(net.start.size, false)
  for done, row in rows {
    invariant is_fixed.size == net.start.size
    invariant every place, fixed in is_fixed {
      fixed == any at in 0..done { rows[at].home == place }
    }

    is_fixed[row.home] = true
  }

  proof rays.basis_is_rays(net, is_fixed, rows)
  loop {
    decreases max(budget.left, 0)
    invariant are_rays(net, is_fixed, rows)

    prove every row in rows { has_only_places(row, is_fixed.size) } by {
      numbered_net.only_weights_are_left(net, row.weighting())
    }

    place = cheapest_place(rows, is_fixed, edit budget) else break
    fix(edit rows, place, is_fixed, edit budget, proof_only(net))
    is_fixed[place] = true
  }

  // Each row was paid for as it was made, at a price that covers this.
  spec unsorted = rows
  rows.sort_by(row => row.weights.keys().sorted())
  proof rays.order_is_free(net, is_fixed, rows, unsorted)
  prove is_fixed == rays.all_fixed(net)
  rows
}

// Of the places that aren't fixed, returns the one that can add the fewest rows. In the net's own
// order, a net with few pools could have enormously many rows before its last place.
fn cheapest_place(rows: [Ledger], is_fixed: [Bool], edit budget: Budget) -> Size?
    fails OutOfBudget {
  proved require every row in rows { has_only_places(row, is_fixed.size) }
  claim never panics
  claim budget.remains_of(old budget) and if succeeds { budget.left < old budget.left }
  claim if succeeds {
    if result is some(place) {
      place < is_fixed.size
    } else {
      every fixed in is_fixed { fixed }
    }
  }

  budget.spend_each(is_fixed.size, 4)
  var tallies = List.filled(is_fixed.size, Tally {})
  for done, row in rows {
    budget.spend(row.weights.size)
    for place, weight in row.weights {
      invariant tallies.size == is_fixed.size and every each, tally in tallies {
        tally.positive + tally.negative <= if _rest.has(each) { done } else { done + 1 }
      }

      if weight.negative { tallies[place].negative += 1 } else { tallies[place].positive += 1 }
    }
  }

  var cheapest: Size? = none
  for place, tally in tallies {
    if is_fixed[place] { continue }
    if cheapest is some(best) and tallies[best].added_rows() <= tally.added_rows() { continue }
    cheapest = place
  }

  cheapest
}

fn Tally.added_rows(self) -> i128 { i128(@positive) * @negative - @negative }

// Replaces the rows that are negative in a place with blends that have nothing there.
fn fix(
  edit rows: List<Ledger>,
  place: Size,
  is_fixed: [Bool],
  edit budget: Budget,
  net: ProofOnly<NumberedNet>,
) fails OutOfBudget {
  proved require are_rays(net, is_fixed, rows) and place < is_fixed.size
  proved require every row in rows { has_only_places(row, is_fixed.size) }
  claim never panics except ["deep recursion"]
  claim terminates
  claim budget.remains_of(old budget)
  claim if succeeds { are_rays(net, is_fixed.with_item_at(place, true), rows) }

  pairs = adjacent_pairs(rows, place, is_fixed, edit budget)
  var blends = List<Ledger>()
  for done, pair in pairs {
    invariant blends.size == done and are_children(net, blends, pairs, rows, is_fixed, place)

    var blend = ledger.copy_of(rows[pair.positive], edit budget)
    spec parent = blend
    prove ledger.keeps_home(parent, rows[pair.negative], place)
    ledger.clear(edit blend, rows[pair.negative], place, edit budget)
    proof adjacency.blend_is_child(net, is_fixed, blend, parent, rows[pair.negative], place)
    blends.push(blend)
  }

  spec earlier = rows
  rows.retain(row => row.sign(place) >= 0)
  proof adjacency.fixing_leaves_rays(net, is_fixed, earlier, place, pairs, rows, blends)
  rows.append(blends)
}

// Returns the pairs that have no third row between them. Any other pair's blend would be a sum of
// other rows.
fn adjacent_pairs(rows: [Ledger], place: Size, is_fixed: [Bool], edit budget: Budget) -> List<Pair>
    fails OutOfBudget {
  proved require every row in rows { has_only_places(row, is_fixed.size) }
  claim never panics
  claim budget.remains_of(old budget)
  claim if succeeds { are_all_pairs(result, rows, is_fixed, place) }

  budget.spend_each(rows.size, 3 * lookup_cost)
  var negatives = List<Size>()
  for at, row in rows {
    invariant every later, each in negatives {
      each < at
        and rows[each].weight(place) < 0
        and every earlier in 0..later { negatives[earlier] < each }
    }

    invariant every each in 0..at { rows[each].weight(place) >= 0 or negatives.has(each) }

    if row.sign(place) < 0 { negatives.push(at) }
  }

  var pairs = List<Pair>()
  for positive, row in rows {
    if row.sign(place) <= 0 { continue }
    for done, negative in negatives {
      invariant are_pairs(pairs, rows, is_fixed, place) and every pair in pairs {
        pair.positive < positive
          or (pair.positive == positive and negatives[..done].has(pair.negative))
      }

      invariant every each in 0..positive {
        has_partners(pairs, rows, is_fixed, place, each, negatives)
      }

      invariant has_partners(pairs, rows, is_fixed, place, positive, negatives[..done])

      budget.spend(pair_cost)
      pair = Pair { positive, negative }
      if has_none_between(rows, pair, is_fixed, edit budget) { pairs.push(pair) }
    }
  }

  pairs
}

fn has_none_between(rows: [Ledger], pair: Pair, is_fixed: [Bool], edit budget: Budget) -> Bool
    fails OutOfBudget {
  proved require pair.positive < rows.size and pair.negative < rows.size
  proved require every row in rows { has_only_places(row, is_fixed.size) }
  claim never panics
  claim budget.remains_of(old budget)
  claim if succeeds {
    result == adjacency.have_none_between(rows, is_fixed, pair.positive, pair.negative)
  }

  for at, row in rows {
    if at == pair.positive or at == pair.negative { continue }
    if lies_between(row, rows[pair.positive], rows[pair.negative], is_fixed, edit budget) {
      return false
    }
  }

  true
}

// Returns whether each fixed place that a row counts is counted by one of two others.
fn lies_between(
  row: Ledger,
  first: Ledger,
  second: Ledger,
  is_fixed: [Bool],
  edit budget: Budget,
) -> Bool fails OutOfBudget {
  proved require has_only_places(row, is_fixed.size)
  claim never panics
  claim budget.remains_of(old budget)
  claim if succeeds {
    result == is_between(row.weighting(), first.weighting(), second.weighting(), is_fixed)
  }

  for place, _ in row.weights {
    budget.spend(lookup_cost)
    if is_fixed[place] and not first.weights.has(place) and not second.weights.has(place) {
      return false
    }
  }

  true
}

spec fn has_only_places(row: Ledger, width: Int) -> Bool {
  every column, _ in row.weights { 0 <= column < width }
}

// Whether a row is paired with each of these others that it's adjacent to.
spec fn has_partners(
  pairs: [Pair],
  rows: [Ledger],
  is_fixed: [Bool],
  place: Int,
  positive: Int,
  negatives: [Size],
) -> Bool {
  every negative in negatives {
    if are_adjacent(rows, is_fixed, place, positive, negative) {
      has_pair(pairs, positive, negative)
    }
  }
}
