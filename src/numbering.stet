// Carries totals, and what's proved of them, between numbered places and the user's own.

part of petri

fn Net.numbered(self, start: Marking<Place>) -> NumberedNet {
  NumberedNet { rules: @rules(), start: state_of(@place_set, start) }
}

// Returns a ledger's weights, with each number replaced by its place.
fn unnumbered<Place: Key + Copy + Owned>(places: Set<Place>, row: Ledger) -> Quantity<Place>
    fails Overflow<Place> {
  var weights = Map<Place, Int>()
  for number in row.weights.keys().sorted() {
    if 0 <= number < places.size {
      place = places.key_at(number)
      weights[place] = row.weights[number].to_int() else fail Overflow { place }
    }
  }

  Quantity { weights }
}
