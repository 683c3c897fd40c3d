// Why a net's runs, and the counts that they reach, are the same by numbers as by the user's own
// types. None of this is compiled.

part of petri

// Whether the steps are the positions of a run's transitions.
spec fn Net.are_steps_of(self, steps: [Int], run: [Transition]) -> Bool {
  steps.size == run.size
    and every at, step in steps { 0 <= step < @arcs.size and @arcs.key_at(step) == run[at] }
}

// The same run, by the numbers of its transitions.
spec fn steps_of<Place: Key + Copy + Owned, Transition: Key + Copy + Owned>(
  net: Net<Place, Transition>,
  start: Marking<Place>,
  run: Run<Transition>,
) -> runs.Run {
  require net.can_run(start, run.steps)
  claim net.are_steps_of(result.steps, run.steps)

  proof has_every_transition(net, start, run.steps)

  runs.Run { steps: run.steps.map(transition => net.arcs.position(transition) else -1) }
}

// The transitions that have these numbers.
spec fn run_of<Place: Key + Copy + Owned, Transition: Key + Copy + Owned>(
  net: Net<Place, Transition>,
  steps: [Int],
) -> [Transition] {
  require every step in steps { 0 <= step < net.arcs.size }
  claim net.are_steps_of(steps, result)

  last = steps.last() else return []
  run_of(net, steps[..steps.size - 1]) + [net.arcs.key_at(last)]
}

// Whether a run leaves the same tokens as some steps do.
spec fn Net.ends_alike(
  self,
  start: Marking<Place>,
  run: [Transition],
  rules: [Rule],
  first: [u64],
  steps: [Int],
) -> Bool {
  first.size >= @place_set.size and every number in 0..@place_set.size {
    @tokens_after(start, run, @place_set.key_at(number))
      == first[number] + runs.effect(rules, steps, number)
  }
}

// A place that the net doesn't have stays empty.
proof fn stays_empty<Place: Key + Copy + Owned, Transition: Key + Copy + Owned>(
  net: Net<Place, Transition>,
  start: Marking<Place>,
  run: [Transition],
  place: Place,
) {
  require has_tokens_only_in(start, net.place_set), not net.has_place(place)
  claim net.tokens_after(start, run, place) == 0
}

// The arcs move the same tokens, and a run that the net allows has all that they need.
proof fn runs_by_arcs<Place: Key + Copy + Owned, Transition: Key + Copy + Owned>(
  net: Net<Place, Transition>,
  start: Marking<Place>,
  run: [Transition],
  rules: [Rule],
  first: [u64],
  steps: [Int],
) {
  require net.is_numbered_in(start, rules, first), net.are_steps_of(steps, run)
  decreases steps.size
  claim net.ends_alike(start, run, rules, first, steps)
  claim if net.can_run(start, run) {
    every number in 0..net.place_set.size { runs.need(rules, steps, number) <= first[number] }
  }

  if steps.last() is some(step) {
    places = net.place_set
    last = run[run.size - 1]
    runs_by_arcs(net, start, run[..run.size - 1], rules, first, steps[..steps.size - 1])
    prove every number in 0..places.size {
      rules[step].takes(number) == net.consumes(last, places.key_at(number))
        and rules[step].change(number) == net.change(last, places.key_at(number))
    }
  }
}

// With slots, the steps can run exactly when the net allows it.
proof fn runs_alike<Place: Key + Copy + Owned, Transition: Key + Copy + Owned>(
  net: Net<Place, Transition>,
  start: Marking<Place>,
  run: [Transition],
  slotted: SlottedNet,
  steps: [Int],
) {
  require net.is_slotted_as(start, slotted), net.are_steps_of(steps, run)
  decreases steps.size
  claim net.ends_alike(start, run, slotted.net.rules, slotted.net.start, steps)
  claim net.can_run(start, run) == runs.can_run(slotted.net.rules, slotted.net.start, steps)

  (rules, first) = (slotted.net.rules, slotted.net.start)
  runs_by_arcs(net, start, run, rules, first, steps)
  if steps.last() is some(step) {
    places = net.place_set
    last = run[run.size - 1]
    earlier = run[..run.size - 1]
    earlier_steps = steps[..steps.size - 1]
    runs_alike(net, start, earlier, slotted, earlier_steps)
    slot_runs.slots_are_room(slotted, steps)
    prove every number in 0..places.size {
      slot_runs.allows(slotted, earlier_steps, rules[step], number) == net.allows(
        last,
        places.key_at(number),
        net.tokens_after(start, earlier, places.key_at(number)),
      )
    }

    if runs.can_run(rules, first, steps) {
      prove every place: Place {
        net.allows(last, place, net.tokens_after(start, earlier, place))
      } by {
        if places.position(place) is none { stays_empty(net, start, earlier, place) }
      }
    }
  }
}

proof fn has_every_transition<Place: Key + Copy + Owned, Transition: Key + Copy + Owned>(
  net: Net<Place, Transition>,
  start: Marking<Place>,
  run: [Transition],
) {
  require net.can_run(start, run)
  decreases run.size
  claim every transition in run { net.has_transition(transition) }

  if run.size > 0 { has_every_transition(net, start, run[..run.size - 1]) }
}

// Capacities only rule firings out, so the arcs alone reach all that the net does.
proof fn holds_by_arcs<Place: Key + Copy + Owned, Transition: Key + Copy + Owned>(
  net: Net<Place, Transition>,
  start: Marking<Place>,
  rules: [Rule],
  first: [u64],
  number: Int,
  count: Int,
) {
  require net.is_numbered_as(start, rules, first), 0 <= number < first.size
  claim if net.can_hold(start, net.place_set.key_at(number), count) {
    runs.can_hold(rules, first, number, count)
  }

  place = net.place_set.key_at(number)
  prove every run: Run<Transition> {
    if net.can_run(start, run.steps) and net.tokens_after(start, run.steps, place) >= count {
      runs.can_hold(rules, first, number, count)
    }
  } by {
    runs_by_arcs(net, start, run.steps, rules, first, steps_of(net, start, run).steps)
  }
}

proof fn holds_by_slots<Place: Key + Copy + Owned, Transition: Key + Copy + Owned>(
  net: Net<Place, Transition>,
  start: Marking<Place>,
  slotted: SlottedNet,
  number: Int,
  count: Int,
) {
  require net.is_slotted_as(start, slotted), 0 <= number < slotted.width
  claim net.can_hold(start, net.place_set.key_at(number), count)
    == runs.can_hold(slotted.net.rules, slotted.net.start, number, count)

  (rules, first) = (slotted.net.rules, slotted.net.start)
  place = net.place_set.key_at(number)
  prove every run: Run<Transition> {
    if net.can_run(start, run.steps) and net.tokens_after(start, run.steps, place) >= count {
      runs.can_hold(rules, first, number, count)
    }
  } by {
    runs_alike(net, start, run.steps, slotted, steps_of(net, start, run).steps)
  }

  prove every by_number: runs.Run {
    if runs.can_run(rules, first, by_number.steps)
        and first[number] + runs.effect(rules, by_number.steps, number) >= count {
      net.can_hold(start, place, count)
    }
  } by {
    run = Run<Transition> { steps: run_of(net, by_number.steps) }
    runs_alike(net, start, run.steps, slotted, by_number.steps)
  }
}

proof fn grows_by_slots<Place: Key + Copy + Owned, Transition: Key + Copy + Owned>(
  net: Net<Place, Transition>,
  start: Marking<Place>,
  slotted: SlottedNet,
  place: Place,
) {
  require net.is_slotted_as(start, slotted)
  claim net.is_unbounded(start, place)
    == (net.place_set.position(place) is some(number)
      and verdict.is_unbounded(slotted.net.rules, slotted.net.start, number))

  (rules, first) = (slotted.net.rules, slotted.net.start)
  if net.place_set.position(place) is some(number) {
    prove every many: Amount {
      net.can_hold(start, place, many.value) == runs.can_hold(rules, first, number, many.value)
    } by {
      holds_by_slots(net, start, slotted, number, many.value)
    }
  } else {
    prove every run: Run<Transition> { net.tokens_after(start, run.steps, place) == 0 }

    prove not net.can_hold(start, place, Amount { value: 1 }.value)
  }
}

// A search only overflows at one of the net's own places, and one that really can.
proof fn overflows_are_real<Place: Key + Copy + Owned, Transition: Key + Copy + Owned>(
  net: Net<Place, Transition>,
  start: Marking<Place>,
  slotted: SlottedNet,
) {
  require net.is_slotted_as(start, slotted)
  claim every number: Int {
    if pumping.overflows(slotted.net.rules, slotted.net.start, number) {
      0 <= number < net.place_set.size
        and net.can_hold(start, net.place_set.key_at(number), Int.max_value() + 1)
    }
  } by {
    if slotted.is_capped(number) { slot_runs.capped_is_bounded(slotted, number) }
    holds_by_slots(net, start, slotted, number, Int.max_value() + 1)
  }
}
