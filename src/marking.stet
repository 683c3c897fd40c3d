// The state of a net: how many tokens each place holds.

// A number of tokens, or the weight of an arc. `Count.of(n)` tests a number from outside.
pub type Count = Int where it >= 0

// A number for this place, such as its count of tokens, wouldn't fit in an Int.
pub data Overflow<Place: Owned> { place: Place }

Overflow<Place: Owned + Shown> is Shown {
  fn text(self) -> Text { "a number for the place {@place} is too large for an Int" }
}

// Empty places aren't stored, so that `==` only depends on the tokens.
pub type Marking<Place: Key + Copy + Owned> { pub readonly counts: Map<Place, Count> }
  claim every _, count in @counts { count > 0 }

// Makes a marking in which every place is empty.
pub fn Marking.new() -> Marking<Place> {
  claim every place: Place { result.tokens(place) == 0 }

  Marking { counts: Map() }
}

// Makes a marking from places and their tokens. A place that's listed twice gets the sum.
pub fn Marking.of(tokens: [(Place, Count)]) -> Marking<Place> fails Overflow<Place> {
  claim if succeeds {
    every place: Place { result.tokens(place) == listed(tokens, place) }
  }

  claim if fails Overflow(overflow) { listed(tokens, overflow.place) > Int.max_value() }

  var marking = Marking<Place>.new()
  for done, (place, count) in tokens {
    invariant every each: Place { marking.tokens(each) == listed(tokens[..done], each) }

    marking.set(place, marking.tokens(place).checked_add(count) else fail Overflow { place })
  }

  marking
}

// Returns the number of tokens in a place.
pub fn Marking.tokens(self, place: Place) -> Count { @counts.get(place) else 0 }

// Replaces the number of tokens in a place.
pub fn Marking.set(edit self, place: Place, count: Count) {
  claim @tokens(place) == count
  claim every other: Place { other == place or @tokens(other) == (old self).tokens(other) }

  if count == 0 { @counts.swap_remove(place) } else { @counts[place] = count }
}

// Returns whether every place holds at least as many tokens as it does in `other`.
pub fn Marking.covers(self, other: Marking<Place>) -> Bool {
  claim result == every place: Place { @tokens(place) >= other.tokens(place) }

  other.counts.all((place, count) => @tokens(place) >= count)
}

// Returns whether every count would still fit in an Int, with another marking's tokens added.
fn Marking.has_room_for(self, other: Marking<Place>) -> Bool {
  claim result == every place: Place { @tokens(place) + other.tokens(place) <= Int.max_value() }

  other.counts.all((place, count) => count <= Int.max_value() - @tokens(place))
}

// Takes away the tokens of another marking, which this one covers.
pub fn remove_all<Place: Key + Copy + Owned>(edit marking: Marking<Place>, other: Marking<Place>) {
  require marking.covers(other)
  claim every place: Place {
    marking.tokens(place) == (old marking).tokens(place) - other.tokens(place)
  }

  for place, count in other.counts {
    // An importer needs this written out, to prove that the loop never panics.
    invariant every each: Place {
      marking.tokens(each)
        == (old marking).tokens(each) - if _rest.has(each) { 0 } else { other.tokens(each) }
    }

    marking.set(place, marking.tokens(place) - count)
  }
}

// Adds the tokens of another marking, which have to fit.
pub fn add_all<Place: Key + Copy + Owned>(edit marking: Marking<Place>, other: Marking<Place>) {
  require marking.has_room_for(other)
  claim every place: Place {
    marking.tokens(place) == (old marking).tokens(place) + other.tokens(place)
  }

  for place, count in other.counts {
    // An importer needs this written out, to prove that the loop never panics.
    invariant every each: Place {
      marking.tokens(each)
        == (old marking).tokens(each) + if _rest.has(each) { 0 } else { other.tokens(each) }
    }

    marking.set(place, marking.tokens(place) + count)
  }
}

// The sum of the counts that a list gives for one place.
pub spec fn listed<Place: Key + Copy + Owned>(tokens: [(Place, Count)], place: Place) -> Int {
  tokens.sum(pair => if pair.0 == place { pair.1 } else { 0 })
}

// Whether a change raises a count to more than its capacity, if it has one.
pub spec fn is_overfilled(count: Int, change: Int, capacity: Count?) -> Bool {
  capacity is some(most) and change > 0 and count + change > most
}
