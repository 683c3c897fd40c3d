// The Karp-Miller search, which describes all that a net can reach by finitely many states.
//
// It drops a new state if one that it has found covers it, and doesn't expand a state that a later
// one covers. It never deletes a state or its descendants, since pruning of that kind is known to
// lose reachable markings.
//
// The analysis and the growth check share one loop, `run`. The analysis searches in breadth to the
// end. The growth check also dives, and stops either search once it has a verdict on every place.

import ./ancestry { Ancestry }
import ./budget { Budget, OutOfBudget }
import ./closure
import ./numbered_net { NumberedNet }
import ./pending { Pending }
import ./pumping { is_ancestor, is_genuine, overflows }
import ./state_index { StateIndex }
import ./states { Rule, State, covers, fits, is_at_least, omega, overflowing_place }
import ./rule_queue { RuleQueue }
import ./verdict { Verdict, are_noted, are_right, note_growth }

// The place with this number can get more tokens than an Int holds.
pub data Overflow { place: Int }

// How a search goes on from one step to the next.
// - `:breadth` adds all the successors of the oldest pending state.
// - `:dive` adds one successor of the newest, and so follows one run for as long as that finds new
//   states.
pub type Strategy = breadth | dive

type Search { found: StateIndex, ancestry: Ancestry, pending: Pending }

// Returns states that cover every reachable marking, and that cover nothing which a reachable
// marking doesn't.
pub fn explore(net: NumberedNet, edit budget: Budget) -> List<State> fails OutOfBudget | Overflow {
  claim never panics
  claim terminates

  // However the search ends, its budget has paid for each count and arc that it compared, and for
  // each state that it made. The calls are counted from the code, and not by `spend`.
  claim budget.remains_of(old budget) and reads(net.start.size) <= budget.spent_since(old budget)
  claim before Rule.is_enabled(rule, _) {
    last Budget.spend(_, size) returned _ and size == rule.inputs.counts.size
  }

  claim if succeeds {
    result.size * (net.start.size + 1) <= budget.spent_since(old budget)
  }

  // It doesn't give up early.
  claim if fails OutOfBudget(_) { budget.is_used_up(net.start.size) }

  claim if succeeds { closure.misses_nothing(net.rules, net.start, result) }
  claim if succeeds {
    result.size > 0 and every state in result {
      state.size == net.start.size and fits(state) and is_genuine(net.rules, net.start, state)
    }
  }

  claim if fails Overflow(overflow) { overflows(net.rules, net.start, overflow.place) }

  var no_verdicts = List<Verdict>()
  run(net, :breadth, edit no_verdicts, edit budget)
}

// Settles the places that are unsettled, and stops once all of those have been shown to grow. Until
// then, in breadth, it takes the same steps as `explore`, at the same cost.
pub fn find_growth(
  net: NumberedNet,
  strategy: Strategy,
  edit verdicts: List<Verdict>,
  edit budget: Budget,
) fails OutOfBudget | Overflow {
  proved require are_right(net.rules, net.start, verdicts)
  claim never panics
  claim terminates
  claim budget.remains_of(old budget) and reads(net.start.size) <= budget.spent_since(old budget)
  claim are_right(net.rules, net.start, verdicts) and if succeeds { not verdicts.has(:unsettled) }

  // It only fails while some place is unsettled.
  claim if fails { verdicts.has(:unsettled) }
  claim if fails Overflow(overflow) { overflows(net.rules, net.start, overflow.place) }

  if not verdicts.has(:unsettled) { return }
  found = run(net, strategy, edit verdicts, edit budget)
  proof if verdicts.has(:unsettled) { verdict.others_are_bounded(net.rules, net.start, found) }
  for edit each in verdicts {
    if each == :unsettled { each = :bounded }
  }
}

// Takes steps until no state is pending, and returns the states. It notes the growth that it finds
// in the verdicts, if there are any, and stops early if that settles the last of them.
fn run(
  net: NumberedNet,
  strategy: Strategy,
  edit verdicts: List<Verdict>,
  edit budget: Budget,
) -> List<State> fails OutOfBudget | Overflow {
  proved require verdicts.is_empty()
    or (are_right(net.rules, net.start, verdicts) and verdicts.has(:unsettled))
  claim never panics
  claim terminates
  claim budget.remains_of(old budget) and reads(net.start.size) <= budget.spent_since(old budget)
  claim verdicts.size == old verdicts.size
    and (verdicts.is_empty() or are_right(net.rules, net.start, verdicts))
  claim if succeeds and (verdicts.is_empty() or verdicts.has(:unsettled)) {
    closure.misses_nothing(net.rules, net.start, result)
      and are_noted(verdicts, result)
      and result.size > 0
      and every state in result {
        state.size == net.start.size and fits(state) and is_genuine(net.rules, net.start, state)
      }
  }

  claim if fails { verdicts.is_empty() or verdicts.has(:unsettled) }
  claim if fails Overflow(overflow) { overflows(net.rules, net.start, overflow.place) }

  // Only the analysis needs these two.
  claim if succeeds and strategy == :breadth and verdicts.is_empty() {
    result.size * (net.start.size + 1) <= budget.spent_since(old budget)
  }

  claim if fails OutOfBudget(_) and strategy == :breadth { budget.is_used_up(net.start.size) }

  budget.spend(net.start.size)
  var search = Search.new(net.start, strategy)

  // Only a dive uses this, so a search in breadth doesn't spend memory on it.
  var queue = RuleQueue.new(if strategy == :dive { net.rules.size } else { 0 })
  proof pumping.start_is_genuine(net.rules, net.start)
  while not search.pending.is_empty() {
    decreases max(budget.left, 0)

    // Every state is genuine, and is either pending or settled. So at the end, all are settled.
    invariant search.start() == net.start
      and search.is_valid(net.rules)
      and search.has_lost_nothing(net.rules)
    invariant verdicts.size == old verdicts.size and are_noted(verdicts, search.found.states)
    invariant verdicts.is_empty()
      or (are_right(net.rules, net.start, verdicts) and verdicts.has(:unsettled))

    known = search.found.states.size
    {
      match strategy {
        :breadth => search.settle_next(net.rules, edit budget)
        :dive => search.dive_on(net.rules, edit queue, edit budget)
      }
    } catch e {
      // The states that it found before it failed may be enough.
      if note_growth(edit verdicts, search.found.states[known..]) { return search.found.states }
      fail e
    }

    if note_growth(edit verdicts, search.found.states[known..]) { return search.found.states }
  }

  proof closure.settled_misses_nothing(net.rules, net.start, search.found.states)
  search.found.states
}

fn Search.new(start: State, strategy: Strategy) -> Search {
  var pending = Pending.new(match strategy {
    :breadth => :oldest_first
    :dive => :newest_first
  })

  pending.push(0, omegas: 0)
  Search { found: StateIndex.new(start), ancestry: Ancestry.new(start), pending }
}

// Expands the first pending state, or skips it if a later state covers it.
fn Search.settle_next(edit self, rules: [Rule], edit budget: Budget) fails OutOfBudget | Overflow {
  proved require @is_valid(rules) and @has_lost_nothing(rules) and not @pending.is_empty()
  claim never panics
  claim terminates
  claim budget.remains_of(old budget)
    and reads((old self).start().size) <= budget.spent_since(old budget)
  claim if succeeds {
    @held() - (old self).held() <= budget.spent_since(old budget)
  }

  claim if succeeds { budget.left < old budget.left }
  claim if succeeds { (old @found.states).is_prefix_of(@found.states) }
  claim if succeeds {
    @is_valid(rules) and @has_lost_nothing(rules) and @start() == (old self).start()
  }

  claim if fails { @is_genuine_since(old self, rules) }
  claim if fails OutOfBudget(_) { budget.is_used_up((old self).start().size) }
  claim if fails Overflow(overflow) { overflows(rules, (old self).start(), overflow.place) }

  spec earlier = self
  next = @pending.pop() else panic("a state is pending")
  state = copy @found.states[next]
  if @found.find_cover(state, next + 1, edit budget) is none { @expand(rules, next, edit budget) }
  proof closure.all_stay_settled(rules, earlier.found.states, @found.states)
}

// Adds one new successor of the first pending state. That only stops pending once it has none.
fn Search.dive_on(edit self, rules: [Rule], edit queue: RuleQueue, edit budget: Budget)
    fails OutOfBudget | Overflow {
  proved require @is_valid(rules) and @has_lost_nothing(rules) and not @pending.is_empty()
  proved require queue.has_rules(rules.size) and queue.has_followed_at_most(@found.states.size - 1)
  claim never panics
  claim terminates
  claim budget.remains_of(old budget)
    and reads((old self).start().size) <= budget.spent_since(old budget)
  claim if succeeds { budget.left < old budget.left }
  claim if succeeds { (old @found.states).is_prefix_of(@found.states) }
  claim if succeeds {
    @is_valid(rules) and @has_lost_nothing(rules) and @start() == (old self).start()
  }

  claim if succeeds {
    queue.has_rules(rules.size) and queue.has_followed_at_most(@found.states.size - 1)
  }

  claim if fails { @is_genuine_since(old self, rules) }
  claim if fails Overflow(overflow) { overflows(rules, (old self).start(), overflow.place) }

  spec earlier = self
  next = @pending.peek() else panic("a state is pending")
  known = @found.states.size
  budget.spend(@found.states[next].size)
  state = copy @found.states[next]
  if next + 1 == known or @found.find_cover(state, next + 1, edit budget) is none {
    for at in 0..queue.entries.size {
      invariant identical(self, earlier) and identical(queue, old queue)
      invariant every entry in queue.entries[..at] {
        closure.is_handled(@found.states, rules[entry.step], state)
      }

      @follow(rules, queue.entries[at].step, state, next, edit budget)
      if @found.states.size > known {
        budget.spend(rules.size)
        queue.note_followed(at, proof_only(known))
        proof closure.all_stay_settled(rules, earlier.found.states, @found.states)
        return
      }
    }
  }

  prove closure.is_settled(rules, @found.states, next)
  _ = @pending.pop()
}

// Visits each successor of the state at a position.
fn Search.expand(edit self, rules: [Rule], at: Size, edit budget: Budget)
    fails OutOfBudget | Overflow {
  proved require @is_valid(rules) and at < @found.states.size
  claim never panics
  claim terminates
  claim budget.remains_of(old budget)
    and reads((old self).start().size) <= budget.spent_since(old budget)
  claim if succeeds {
    @held() - (old self).held() <= budget.spent_since(old budget)
  }

  claim if succeeds { @is_valid(rules) and @extends(old self) }
  claim if succeeds {
    closure.is_expanded(rules, @found.states, (old @found.states)[at])
  }

  claim if fails { @is_genuine_since(old self, rules) }
  claim if fails OutOfBudget(_) { budget.is_used_up((old self).start().size) }
  claim if fails Overflow(overflow) { overflows(rules, (old self).start(), overflow.place) }

  state = copy @found.states[at]
  for step in 0..rules.size {
    // Each rule's work is paid for, even if it isn't enabled.
    invariant budget.remains_of(old budget) and reads(state.size) <= budget.spent_since(old budget)

    @follow(rules, step, state, at, edit budget)
  }
}

// Visits one rule's successor of the state at a position, if the rule is enabled there.
fn Search.follow(edit self, rules: [Rule], step: Size, state: State, at: Size, edit budget: Budget)
    fails OutOfBudget | Overflow {
  proved require @is_valid(rules) and step < rules.size
  proved require at < @found.states.size and state == @found.states[at]
  claim never panics
  claim terminates
  claim budget.remains_of(old budget) and reads(state.size) <= budget.spent_since(old budget)
  claim if succeeds {
    @held() - (old self).held() <= budget.spent_since(old budget)
  }

  claim if succeeds { @is_valid(rules) and @extends(old self) }
  claim if succeeds and @found.states.size == old @found.states.size { identical(self, old self) }
  claim if succeeds { closure.is_handled(@found.states, rules[step], state) }
  claim if fails { @is_genuine_since(old self, rules) }
  claim if fails OutOfBudget(_) { budget.is_used_up(state.size) }
  claim if fails Overflow(overflow) { overflows(rules, (old self).start(), overflow.place) }

  rule = rules[step]
  proof pigeonhole_in_range(rule.inputs.counts.keys(), place => place, 0, state.size)
  budget.spend(rule.inputs.counts.size)
  if rule.is_enabled(state) {
    budget.spend(state.size)
    successor = rule.successor(state)
    proof pumping.successor_is_genuine(rules, @start(), step, state, successor)
    @visit(successor, at, edit budget, proof_only(rules))
  }
}

// Records a successor of the state at `parent`, unless it adds nothing to what's been found.
fn Search.visit(
  edit self,
  successor: State,
  parent: Size,
  edit budget: Budget,
  rules: ProofOnly<List<Rule>>,
) fails OutOfBudget | Overflow {
  proved require @is_valid(rules)
    and parent < @found.states.size
    and successor.size == @start().size
  proved require is_genuine(rules, @start(), successor)
    and is_ancestor(rules, @found.states[parent], successor)
  claim never panics
  claim terminates
  claim budget.remains_of(old budget)
    and reads((old self).start().size) <= budget.spent_since(old budget)
  claim if succeeds {
    @held() - (old self).held() <= budget.spent_since(old budget)
  }

  claim if succeeds { @is_valid(rules) and @extends(old self) }
  claim if succeeds and @found.states.size == old @found.states.size { identical(self, old self) }
  claim if succeeds {
    any cover in @found.states { is_at_least(cover, successor) }
  }

  claim if fails { @is_genuine_since(old self, rules) }
  claim if fails OutOfBudget(_) { budget.is_used_up((old self).start().size) }
  claim if fails Overflow(overflow) { overflows(rules, (old self).start(), overflow.place) }

  if @found.find_cover(successor, 0, edit budget) is not none { return }
  state = @ancestry.accelerated(@found.states, successor, parent, edit budget, rules)

  // This comes after acceleration, since a count that has become omega needn't fit.
  if overflowing_place(state) is some(place) { fail Overflow { place } }

  omegas = state.count(count => count == omega)
  at = @found.states.size
  @pending.push(at, omegas)
  @ancestry.add(state, parent, rules, proof_only(@found.states))
  @found.add(state, edit budget)
}

// The work so far: a state's width for each comparison and successor, and 1 for each of those and
// for each rule that's tested.
spec fn reads(width: Int) -> Int {
  (covers.calls.size + Rule.successor.calls.size) * (width + 1) + Rule.is_enabled.calls.size
}

// The same measure of the states that have been kept.
spec fn Search.held(self) -> Int { @found.states.size * (@start().size + 1) }

spec fn Search.start(self) -> [u64] { @found.states.first() else [] }

spec fn Search.is_valid(self, rules: [Rule]) -> Bool {
  @found.states.size > 0
    and @found.is_valid(@start().size)
    and @ancestry.describes(rules, @found.states)
    and @ancestry.is_well_formed(@start().size)
    and (every rule in rules { rule.is_for_width(@start().size) })
    and (every at: Int {
      if @pending.has(at) { at < @found.states.size }
    })
    and every state in @found.states {
      state.size == @start().size and fits(state) and is_genuine(rules, @start(), state)
    }
}

spec fn Search.has_lost_nothing(self, rules: [Rule]) -> Bool {
  every at in 0..@found.states.size {
    @pending.has(at) or closure.is_settled(rules, @found.states, at)
  }
}

// Whether this search only differs from an earlier one by more states, which are all pending.
spec fn Search.extends(self, earlier: Search) -> Bool {
  earlier.found.states.is_prefix_of(@found.states) and every at in 0..@found.states.size {
    if at >= earlier.found.states.size or earlier.pending.has(at) { @pending.has(at) }
  }
}

// Whether this search has no fewer states than an earlier one, and all of them are still genuine.
spec fn Search.is_genuine_since(self, earlier: Search, rules: [Rule]) -> Bool {
  earlier.found.states.size <= @found.states.size and every state in @found.states {
    state.size == earlier.start().size and is_genuine(rules, earlier.start(), state)
  }
}
