// A transition that can never fire is an ordinary mistake, and mustn't stop the growth check.

import ./nets { net }

const billion = 1_000_000_000
const logging: List<Text> = ["key -> key + log"]

test "the philosophers' log only grows if there's a key" {
  made = net(nets.philosophers(30) + logging)
  var start = nets.laid_table(30)
  expect made.growing_places(start, 10_000_000).is_empty()

  // The ceilings still take account of the transition.
  ceilings = made.ceilings(start, billion)
  expect ceilings.ceiling("key")?.count == 0 and ceilings.ceiling("log") is none

  start.set("key", 1)
  expect made.growing_places(start, 10_000_000) == ["log"]
}

test "with no key, only a kanban line's finished jobs grow" {
  stages = each(10, 100)
  made = net(nets.card_line(stages) + logging)
  expect made.growing_places(nets.cards(stages), billion) == ["done"]
}
