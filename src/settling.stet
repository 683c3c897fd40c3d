// Decides which places can grow without bound, with as little of a search as it can.

import ./budget { Budget, OutOfBudget }
import ./karp_miller { Overflow }
import ./numbered_net { NumberedNet }
import ./simplex { Tableau }
import ./verdict { Verdict }

// Returns each place's verdict, none of which is `:unsettled`.
pub fn settle(net: NumberedNet, budget: Int) -> List<Verdict> fails OutOfBudget | Overflow {
  if budget <= 0 { fail OutOfBudget {} }
  var verdicts = List.filled(net.start.size, Verdict.unsettled)

  // Each attempt gets 8 times as much as the one before, so that a way which leads nowhere can't
  // use up a large budget while a quick one waits. They get 8/7 of it in all, and spend 5/6 of
  // that.
  for later in reverse 1..21 {
    attempt(net, edit verdicts, budget >> (3 * later)) catch _ { continue }
    return verdicts
  }

  attempt(net, edit verdicts, budget)
  verdicts
}

// Tries three ways in turn to settle the places that are left, on at most 5/6 of a budget.
fn attempt(net: NumberedNet, edit verdicts: List<Verdict>, budget: Int)
    fails OutOfBudget | Overflow {
  // If this runs out, the places that it has settled stay settled.
  var work = Budget { left: budget / 3 }
  settle_by_ceilings(net, edit verdicts, edit work) catch _ {}

  // A dive follows one long run. So it finds growth at the end of a long line, where the next
  // search would first try every way to fill the line.
  work = Budget { left: budget / 6 }
  karp_miller.find_growth(net.rules, net.start, :newest_first, edit verdicts, edit work) catch _ {}

  // This is the analysis's own search, so it completes on a third of the budget if that would.
  work = Budget { left: budget / 3 }
  karp_miller.find_growth(net.rules, net.start, :oldest_first, edit verdicts, edit work)
}

// Settles each place that has a ceiling.
fn settle_by_ceilings(net: NumberedNet, edit verdicts: List<Verdict>, edit budget: Budget)
    fails OutOfBudget {
  var tableau = Tableau.new(net, edit budget)
  for place in 0..net.start.size {
    if verdicts[place] != :unsettled { continue }
    limit = tableau.limit(place, edit budget, proof_only(net)) else continue

    // The reason limits every place that it counts.
    for column, _ in limit.reason.weights {
      if net.is_place(column) { verdicts[column] = :bounded }
    }
  }
}
