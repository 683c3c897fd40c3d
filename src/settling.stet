// Decides which places can grow without bound, with as little of a search as it can.

import ./budget { Budget, OutOfBudget }
import ./duality
import ./karp_miller { Overflow, Strategy }
import ./ledger { Ledger }
import ./marking { Count }
import ./numbered_net { Columns, NumberedNet, value_column }
import ./pruning
import ./pumping { Amount, overflows }
import ./simplex { Tableau }
import ./slot_runs
import ./slots { SlottedNet }
import ./verdict { Verdict, are_right }

// The share doubles in each round. By the last of these, the six shares that a round allows are
// more than the turns can be given, and in one more they wouldn't fit in an Int.
const round_count = 61

// How a search's turn ended. It's `:done` if a larger share couldn't settle more, because no place
// is unsettled or because the search overflowed.
type Ending = done | out_of_share | out_of_budget

// The work on ceilings so far, and the places that it hasn't got to, with the next one last.
type Survey { tableau: Tableau, places: List<Size> }

// Returns each place's verdict, none of which is `:unsettled`.
pub fn settle(slotted: SlottedNet, budget: Int) -> List<Verdict> fails OutOfBudget | Overflow {
  claim never panics except ["deep recursion"]
  claim terminates
  claim if budget <= 0 { fails OutOfBudget(_) }
  claim if succeeds {
    are_right(slotted.net.rules, slotted.net.start, result) and not result.has(:unsettled)
  }

  claim if fails Overflow(overflow) {
    overflows(slotted.net.rules, slotted.net.start, overflow.place)
  }

  if budget <= 0 { fail OutOfBudget {} }
  net = pruning.without_starved_rules(slotted.net)
  var verdicts = List.filled(net.start.size, Verdict.unsettled)
  for place, edit each in verdicts {
    if slotted.is_capped(place) { each = :bounded }
  }

  prove every place in 0..net.start.size {
    if slotted.is_capped(place) { not verdict.is_unbounded(net.rules, net.start, place) }
  } by {
    slot_runs.capped_is_bounded(slotted, place)
  }

  // What this has settled is still right if it runs out.
  var work = Budget { left: budget - budget / 3 }
  take_turns(net, edit verdicts, edit work) catch _ {}

  // This is the analysis's own search, so it completes on a third of the budget if that would.
  // What's settled already can only make it stop sooner.
  work = Budget { left: budget / 3 }
  karp_miller.find_growth(net, :breadth, edit verdicts, edit work)
  verdicts
}

// Gives turns to the ceilings, a dive and a search in breadth, with twice as much in each round. So
// a way that leads nowhere can't use up a large budget while a quick one waits.
//
// What a turn costs depends on what earlier ones have settled. So the budget must never decide a
// turn's size, but only where the turns stop. Then a larger one starts with the same steps, and
// can't settle less.
fn take_turns(net: NumberedNet, edit verdicts: List<Verdict>, edit budget: Budget)
    fails OutOfBudget {
  proved require are_right(net.rules, net.start, verdicts)
  claim never panics except ["deep recursion"]
  claim terminates
  claim budget.remains_of(old budget)
  claim are_right(net.rules, net.start, verdicts)

  if not verdicts.has(:unsettled) { return }
  at_first = budget.left
  tableau = Tableau.new(net, edit budget)
  var survey = Survey { places: tableau.flow.sorted(0, net.start.size).reversed(), tableau }

  // A dive follows one long run. So it finds growth at the end of a long line, where the other
  // search would first try every way to fill the line.
  var searches: List<Strategy> = [:dive, :breadth]
  for round in 0..round_count {
    // Counting the earlier rounds, that's four shares for the ceilings, and two for the searches.
    share = 1 << round
    survey.go_on(net, at_first - 6 * share, edit verdicts, edit budget)
    for strategy in replace(edit searches, []) {
      match search(net, strategy, share, edit verdicts, edit budget) {
        :done => {}
        :out_of_share => searches.push(strategy)
        :out_of_budget => fail OutOfBudget {}
      }
    }

    if not verdicts.has(:unsettled) { return }
  }
}

// Settles each place that has a ceiling, but pauses once the budget is down to `pause_at`.
fn Survey.go_on(
  edit self,
  net: NumberedNet,
  pause_at: Int,
  edit verdicts: List<Verdict>,
  edit budget: Budget,
) fails OutOfBudget {
  proved require @is_of(net) and are_right(net.rules, net.start, verdicts)
  claim never panics except ["deep recursion"]
  claim terminates
  claim budget.remains_of(old budget)
  claim are_right(net.rules, net.start, verdicts) and if succeeds { @is_of(net) }

  while budget.left > pause_at and @places.last() is some(place) {
    decreases max(budget.left, 0) + @places.size
    invariant @is_of(net) and are_right(net.rules, net.start, verdicts)

    if verdicts[place] == :unsettled {
      match @tableau.step(place, edit budget, proof_only(net)) {
        :pivoted => continue
        :has_ceiling => settle_counted(net, @tableau.rows[place], edit verdicts)
        :has_no_ceiling => {}
      }
    }

    _ = @places.pop()
  }
}

// A total that never rises limits every place that it counts.
fn settle_counted(net: NumberedNet, total: Ledger, edit verdicts: List<Verdict>) {
  proved require duality.never_rises(net, total.weighting())
    and are_right(net.rules, net.start, verdicts)
  claim never panics
  claim are_right(net.rules, net.start, verdicts)

  for column, _ in total.weights {
    if not net.is_place(column) { continue }
    proof counted_is_bounded(net, total.weighting(), column)
    verdicts[column] = :bounded
  }
}

// Searches from the start, on a share of the budget.
fn search(
  net: NumberedNet,
  strategy: Strategy,
  share: Count,
  edit verdicts: List<Verdict>,
  edit budget: Budget,
) -> Ending {
  proved require are_right(net.rules, net.start, verdicts) and budget.left >= 0
  claim never panics
  claim terminates
  claim budget.remains_of(old budget)
  claim are_right(net.rules, net.start, verdicts)

  has_whole_share = budget.left >= share
  var work = budget.split_off(share), ending = Ending.done
  karp_miller.find_growth(net, strategy, edit verdicts, edit work) catch e {
    if e is OutOfBudget(_) {
      ending = if has_whole_share { :out_of_share } else { :out_of_budget }
    }
  }

  budget.put_back(work)
  ending
}

spec fn Survey.is_of(self, net: NumberedNet) -> Bool {
  @tableau.is_of(net) and every place in @places { place < net.start.size }
}

proof fn counted_is_bounded(net: NumberedNet, total: Columns, place: Int) {
  require duality.never_rises(net, total), 0 <= place < net.start.size, total.weight(place) != 0
  claim not verdict.is_unbounded(net.rules, net.start, place)

  too_many = Amount { value: total.weight(value_column) / total.weight(place) + 1 }
  duality.total_limits_place(net, total, place, too_many.value)
}
