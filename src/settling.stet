// Decides which places can grow without bound, with as little of a search as it can.

import ./budget { Budget, OutOfBudget }
import ./duality
import ./karp_miller { Overflow }
import ./numbered_net { Columns, NumberedNet, value_column }
import ./pruning
import ./pumping { Amount, overflows }
import ./simplex { Tableau }
import ./slot_runs
import ./slots { SlottedNet }
import ./verdict { Verdict, are_right }

// Returns each place's verdict, none of which is `:unsettled`.
pub fn settle(slotted: SlottedNet, budget: Int) -> List<Verdict> fails OutOfBudget | Overflow {
  claim never panics except ["deep recursion"]
  claim terminates
  claim if budget <= 0 { fails OutOfBudget(_) }
  claim if succeeds {
    are_right(slotted.net.rules, slotted.net.start, result) and not result.has(:unsettled)
  }

  claim if fails Overflow(overflow) {
    overflows(slotted.net.rules, slotted.net.start, overflow.place)
  }

  if budget <= 0 { fail OutOfBudget {} }
  net = pruning.without_starved_rules(slotted.net)
  var verdicts = List.filled(net.start.size, Verdict.unsettled)
  for place, edit each in verdicts {
    if slotted.is_limited(place) { each = :bounded }
  }

  prove every place in 0..net.start.size {
    if slotted.is_limited(place) { not verdict.is_unbounded(net.rules, net.start, place) }
  } by {
    slot_runs.limited_is_bounded(slotted, place)
  }

  // Each attempt gets 8 times as much as the one before, so that a way which leads nowhere can't
  // use up a large budget while a quick one waits. They get 8/7 of it in all, and spend 5/6 of
  // that.
  for later in reverse 1..21 {
    // What a failed attempt has settled is still right.
    invariant are_right(net.rules, net.start, verdicts)

    attempt(net, edit verdicts, budget >> (3 * later)) catch _ { continue }
    return verdicts
  }

  attempt(net, edit verdicts, budget)
  verdicts
}

// Tries three ways in turn to settle the places that are left, on at most 5/6 of a budget.
fn attempt(net: NumberedNet, edit verdicts: List<Verdict>, budget: Int)
    fails OutOfBudget | Overflow {
  proved require are_right(net.rules, net.start, verdicts)
  claim never panics except ["deep recursion"]
  claim terminates
  claim are_right(net.rules, net.start, verdicts) and succeeds == not verdicts.has(:unsettled)
  claim if fails Overflow(overflow) { overflows(net.rules, net.start, overflow.place) }

  // If this runs out, the places that it has settled stay settled.
  var work = Budget { left: budget / 3 }
  settle_by_ceilings(net, edit verdicts, edit work) catch _ {}

  // A dive follows one long run. So it finds growth at the end of a long line, where the next
  // search would first try every way to fill the line.
  work = Budget { left: budget / 6 }
  karp_miller.find_growth(net.rules, net.start, :newest_first, edit verdicts, edit work) catch _ {}

  // This is the analysis's own search, so it completes on a third of the budget if that would.
  work = Budget { left: budget / 3 }
  karp_miller.find_growth(net.rules, net.start, :oldest_first, edit verdicts, edit work)
}

// Settles each place that has a ceiling.
fn settle_by_ceilings(net: NumberedNet, edit verdicts: List<Verdict>, edit budget: Budget)
    fails OutOfBudget {
  proved require are_right(net.rules, net.start, verdicts)
  claim never panics except ["deep recursion"]
  claim terminates
  claim budget.remains_of(old budget)
  claim are_right(net.rules, net.start, verdicts)

  var tableau = Tableau.new(net, edit budget)
  places = tableau.flow.sorted(0, net.start.size)
  for place in places {
    invariant tableau.is_of(net) and are_right(net.rules, net.start, verdicts)

    if verdicts[place] != :unsettled { continue }
    limit = tableau.limit(place, edit budget, proof_only(net)) else continue

    // The reason limits every place that it counts.
    for column, _ in limit.reason.weights {
      invariant are_right(net.rules, net.start, verdicts)

      if not net.is_place(column) { continue }
      proof counted_is_bounded(net, limit.reason.weighting(), column)
      verdicts[column] = :bounded
    }
  }
}

proof fn counted_is_bounded(net: NumberedNet, total: Columns, place: Int) {
  require duality.never_rises(net, total), 0 <= place < net.start.size, total.weight(place) != 0
  claim not verdict.is_unbounded(net.rules, net.start, place)

  too_many = Amount { value: total.weight(value_column) / total.weight(place) + 1 }
  duality.total_limits_place(net, total, place, too_many.value)
}
