// A program that uses the package, to find a queue that can pile up in a print shop.

import petri { Marking, Net }

type Stage = desk | queue | idle | printing | free_slot
type Action = submit | start | finish

// With `is_limited`, an order has to take a slot in the queue, and gives it back when it starts.
fn print_shop(is_limited: Bool) -> Net<Stage, Action> {
  slots: petri.Count = if is_limited { 1 } else { 0 }
  var net = Net<Stage, Action>.new()

  // Each transition lists its inputs, and then its outputs.
  net.add_transition(:submit, [(:desk, 1), (:free_slot, slots)], [(:desk, 1), (:queue, 1)])
  net.add_transition(:start, [(:queue, 1), (:idle, 1)], [(:printing, 1), (:free_slot, slots)])
  net.add_transition(:finish, [(:printing, 1)], [(:idle, 1)])
  net
}

fn print_bounds(net: Net<Stage, Action>, start: Marking<Stage>) {
  analysis = net.analyze(start, budget: 100_000_000) catch :out_of_budget(_) {
    Console.print("  This net is too large to analyze.")
    return
  }

  for stage in [Stage.queue, Stage.printing] {
    match analysis.bound(stage) {
      :at_most(most) => Console.print("  {stage.name} holds at most {most}")
      :unbounded => Console.print("  {stage.name} can pile up forever")
    }
  }

  is_possible = analysis.can_cover(Marking<Stage>.of([(:queue, 10), (:idle, 1)]))
  verb = if is_possible { "can" } else { "can't" }
  Console.print("  10 orders {verb} wait beside an idle printer")
}

fn main() {
  start = Marking<Stage>.of([(:desk, 1), (:idle, 2), (:free_slot, 5)])
  Console.print("A shop that takes every order:")
  print_bounds(print_shop(is_limited: false), start)
  Console.print("A shop with five slots in its queue:")
  print_bounds(print_shop(is_limited: true), start)
}
