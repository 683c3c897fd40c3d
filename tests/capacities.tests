import ./nets { net }

test "a capacity can be given, replaced and lifted" {
  var shop = net(nets.print_shop)
  expect shop.capacity("queue") is none
  shop.set_capacity("queue", 5)
  shop.set_capacity("queue", 2)
  shop.set_capacity("busy", 0)
  expect shop.capacity("queue") == 2 and shop.capacity("idle") is none

  for _ in 0..2 {
    shop.lift_capacity("queue")
    expect shop.capacity("queue") is none and shop.capacity("busy") == 0
  }
}

test "a misspelled place has no capacity to give, read or lift" {
  var shop = net(nets.print_shop)
  expect shop.set_capacity("queu", 2) fails :unknown_place("queu")
  expect shop.capacity("queu") fails :unknown_place("queu")
  expect shop.lift_capacity("queu") fails :unknown_place("queu")
  expect shop.places() == ["queue", "idle", "busy"]

  shop.add_place("queu")
  expect shop.capacity("queu") is none
}

test "a place keeps its capacity as the net grows" {
  var shop = net(nets.print_shop)
  shop.set_capacity("queue", 2)
  shop.add_place("queue")
  shop.add_transition(3, [("queue", 1)], [("bin", 1)])
  expect shop.capacity("queue") == 2 and shop.capacity("bin") is none
}
