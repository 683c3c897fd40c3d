// Leaves out the rules that need a token from a place which no token can get to.
//
// Such a rule never fires, but it can keep a place from having a ceiling, and then only a whole
// search would show that the place doesn't grow.

import ./flow { Flow }
import ./numbered_net { NumberedNet }
import ./pumping { Amount, overflows }
import ./runs { Run, are_rules, can_hold, can_run, effect, need }
import ./states { Rule }
import ./verdict { is_unbounded }

// Returns the net without them, in about the time that it takes to read it. The other rules keep
// their order, so a search takes the same steps as it would have.
pub fn without_starved_rules(net: NumberedNet) -> NumberedNet {
  claim never panics
  claim terminates
  claim result.start == net.start
  claim every place in 0..net.start.size {
    is_unbounded(result.rules, result.start, place) == is_unbounded(net.rules, net.start, place)
  }

  claim every place: Int {
    if overflows(result.rules, result.start, place) { overflows(net.rules, net.start, place) }
  }

  is_fed = fed_places(net)
  rules = net.rules.filter(rule => has_fed_inputs(rule, is_fed))
  prove every place: Int {
    is_unbounded(rules, net.start, place) == is_unbounded(net.rules, net.start, place)
      and overflows(rules, net.start, place) == overflows(net.rules, net.start, place)
  } by {
    pruning_keeps_growth(net, is_fed, rules, place)
  }

  NumberedNet { rules, start: net.start }
}

// Returns whether each place starts with a token, or gets one from a rule whose inputs all may.
fn fed_places(net: NumberedNet) -> List<Bool> {
  claim never panics
  claim terminates
  claim is_closed(net, result)

  // In this order, the first pass finds them all, and the second finds nothing more.
  steps = Flow.new(net).sorted(net.start.size, net.rules.size)
  var is_fed = net.start.map(count => count > 0)
  loop {
    decreases is_fed.count(fed => not fed)
    invariant has_start(net, is_fed)

    earlier = copy is_fed
    for done, step in steps {
      invariant includes(is_fed, earlier)
      invariant every each in steps[..done] { feeds_only(net.rules[each], earlier, is_fed) }

      rule = net.rules[step]
      if has_fed_inputs(rule, is_fed) { feed_outputs(edit is_fed, rule) }
    }

    if is_fed == earlier { return is_fed }
  }
}

fn feed_outputs(edit is_fed: [Bool], rule: Rule) {
  proved require rule.is_for_width(is_fed.size)
  claim is_fed.size == old is_fed.size
  claim every place, fed in is_fed { fed == ((old is_fed)[place] or rule.gives(place) > 0) }

  for place, _ in rule.outputs.counts { is_fed[place] = true }
}

fn has_fed_inputs(rule: Rule, is_fed: [Bool]) -> Bool {
  proved require rule.is_for_width(is_fed.size)
  claim result == is_supplied(rule, is_fed)

  rule.inputs.counts.all((place, _) => is_fed[place])
}

spec fn is_supplied(rule: Rule, is_fed: [Bool]) -> Bool {
  every place, fed in is_fed { fed or rule.takes(place) == 0 }
}

// Whether a rule only gives to the second set of places, if the first has all that it needs.
spec fn feeds_only(rule: Rule, earlier: [Bool], is_fed: [Bool]) -> Bool {
  not is_supplied(rule, earlier) or every place, fed in is_fed { fed or rule.gives(place) == 0 }
}

spec fn includes(is_fed: [Bool], earlier: [Bool]) -> Bool {
  is_fed.size == earlier.size and every place, fed in earlier { is_fed[place] or not fed }
}

spec fn has_start(net: NumberedNet, is_fed: [Bool]) -> Bool {
  is_fed.size == net.start.size and every place, fed in is_fed { fed or net.start[place] == 0 }
}

// Whether the other places start empty, and only rules that need one of those give to any.
spec fn is_closed(net: NumberedNet, is_fed: [Bool]) -> Bool {
  has_start(net, is_fed) and every rule in net.rules { feeds_only(rule, is_fed, is_fed) }
}

spec fn is_among(rule: Rule, rules: [Rule]) -> Bool {
  any each in rules { identical(each, rule) }
}

// The other places stay empty, so no rule that needs one ever fires.
proof fn only_supplied_rules_fire(net: NumberedNet, is_fed: [Bool], steps: [Int]) {
  require is_closed(net, is_fed), can_run(net.rules, net.start, steps)
  decreases steps.size
  claim every place, fed in is_fed { fed or effect(net.rules, steps, place) == 0 }
  claim every step in steps { is_supplied(net.rules[step], is_fed) }

  if steps.size > 0 {
    only_supplied_rules_fire(net, is_fed, steps[..steps.size - 1])
  }
}

// The same firings, by the positions that their rules have in another list.
spec fn renumbered(steps: [Int], rules: [Rule], others: [Rule]) -> [Int] {
  opaque

  require are_rules(rules, steps), every step in steps { is_among(rules[step], others) }
  decreases steps.size
  claim are_rules(others, result)
  claim every place: Int {
    effect(others, result, place) == effect(rules, steps, place)
      and need(others, result, place) == need(rules, steps, place)
  }

  last = steps.last() else return []
  step = others.find_where(each => identical(each, rules[last])) else -1
  renumbered(steps[..steps.size - 1], rules, others) + [step]
}

proof fn pruning_keeps_counts(
  net: NumberedNet,
  is_fed: [Bool],
  kept: [Rule],
  place: Int,
  count: Int,
) {
  require is_closed(net, is_fed), every rule in kept { is_among(rule, net.rules) }
  require every rule in net.rules { is_among(rule, kept) or not is_supplied(rule, is_fed) }
  claim can_hold(kept, net.start, place, count) == can_hold(net.rules, net.start, place, count)

  if 0 <= place < net.start.size {
    prove every run: Run {
      if can_run(kept, net.start, run.steps)
          and net.start[place] + effect(kept, run.steps, place) >= count {
        can_hold(net.rules, net.start, place, count)
      }
    } by {
      same = Run { steps: renumbered(run.steps, kept, net.rules) }
      prove can_run(net.rules, net.start, same.steps)
    }

    prove every run: Run {
      if can_run(net.rules, net.start, run.steps)
          and net.start[place] + effect(net.rules, run.steps, place) >= count {
        can_hold(kept, net.start, place, count)
      }
    } by {
      only_supplied_rules_fire(net, is_fed, run.steps)
      same = Run { steps: renumbered(run.steps, net.rules, kept) }
      prove can_run(kept, net.start, same.steps)
    }
  }
}

proof fn pruning_keeps_growth(net: NumberedNet, is_fed: [Bool], kept: [Rule], place: Int) {
  require is_closed(net, is_fed), every rule in kept { is_among(rule, net.rules) }
  require every rule in net.rules { is_among(rule, kept) or not is_supplied(rule, is_fed) }
  claim is_unbounded(kept, net.start, place) == is_unbounded(net.rules, net.start, place)
  claim overflows(kept, net.start, place) == overflows(net.rules, net.start, place)

  // An overflow is one count that a place can hold, and growth is all of them.
  pruning_keeps_counts(net, is_fed, kept, place, Int.max_value() + 1)
  prove every many: Amount {
    can_hold(kept, net.start, place, many.value)
      == can_hold(net.rules, net.start, place, many.value)
  } by {
    pruning_keeps_counts(net, is_fed, kept, place, many.value)
  }
}
