import petri { Marking, Overflow }

type Coin = penny | dime

test "a place that's listed twice gets the sum, and one that isn't listed is empty" {
  purse = Marking<Coin>.of([(:penny, 2), (:penny, 3)])
  expect purse.tokens(:penny) == 5 and purse.tokens(:dime) == 0
}

test "markings with the same tokens are equal, however they were made" {
  var purse = Marking<Coin>.of([(:dime, 1), (:penny, 2)])
  expect purse == Marking<Coin>.of([(:penny, 2), (:dime, 1)])
  purse.set(:dime, 0)
  expect purse == Marking<Coin>.of([(:penny, 2), (:dime, 0)])
  expect purse != Marking<Coin>.new()
}

test "a marking covers another if no place has fewer tokens" {
  purse = Marking<Coin>.of([(:penny, 2)])
  expect purse.covers(purse) and purse.covers(Marking<Coin>.new())
  expect not purse.covers(Marking<Coin>.of([(:penny, 3)]))
  expect not purse.covers(Marking<Coin>.of([(:penny, 1), (:dime, 1)]))
}

test "a sum that's too large is reported" {
  most = Int.max_value()
  expect Marking<Coin>.of([(:dime, most - 1), (:dime, 1)]).tokens(:dime) == most
  expect Marking<Coin>.of([(:dime, most), (:dime, 1)]) fails Overflow { place: :dime }
}
