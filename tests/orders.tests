// An editor enters a net in whatever order it was drawn or saved. That mustn't cost it an answer.

import petri { Net }
import ./nets { Order, entered, net, part }

const billion = 1_000_000_000

fn check_pools_of_parts(made: Net<Text, Int>, width: Size) {
  pools = made.pools(billion)
  expect pools.size == width
  for i in 0..width {
    pool = pools.first_where(each => each.weight(part(0, i)) == 1) else panic("it has a pool")
    sums = List.filled_by(5, level => List.filled_by(width, j => pool.weight(part(level, j))).sum())
    expect sums == [1, 3, 9, 27, 81]
    expect pool.weights.keys() == made.places().filter(place => pool.weight(place) > 0)
    if width == 20 and i == 0 { expect pool.weight(part(4, 16)) == 13 }
  }
}

test "a parts list has a pool for each raw material, in every order" {
  width = each(20, 22)
  check_pools_of_parts(entered(nets.parts(width), each(Order.all), each(1, 2, 3)), width)
}

test "it has them when it's entered from the finished products down" {
  width = each(20, 22)
  check_pools_of_parts(net(nets.parts(width, levels: [4, 3, 2, 1])), width)
}
