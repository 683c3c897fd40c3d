test "the greatest common divisor is the one that `big` finds" (
  a: u64,
  b: u64,
  common: u64,
  shift: u8,
) {
  factor = Nat.from_u64(common).shl(Size(shift))
  (first, second) = (Nat.from_u64(a).mul(factor), Nat.from_u64(b).mul(factor))
  expect gcd(first, second) == first.gcd(second)
}

test "a number that's divided by its factor keeps its sign" {
  expect divided(Integer.from_int(-12), Nat.from_u64(4)) == Integer.from_int(-3)
}
