// Facts about ratios of whole numbers. None of this is compiled.

import ./divisors { Factor, divides }
import ./weighting { Weighting }

// If a/b <= c/d and c/d <= e/f, then a/b <= e/f.
pub proof fn stay_in_order(a: Int, b: Int, c: Int, d: Int, e: Int, f: Int) {
  require b > 0, d > 0, f > 0, a * d <= c * b, c * f <= e * d
  claim a * f <= e * b
}

// A fraction, with the factors in Bezout's identity that show it to be in lowest terms.
spec data Reduced { top: Int, bottom: Int, top_factor: Int, bottom_factor: Int }

spec fn reduced(top: Int, bottom: Int) -> Reduced {
  opaque

  require top > 0, bottom > 0
  decreases top + bottom
  claim result.top > 0 and result.bottom > 0 and result.top * bottom == result.bottom * top
  claim result.top_factor * result.top + result.bottom_factor * result.bottom == 1

  if top > bottom {
    less = reduced(top - bottom, bottom)
    Reduced {
      ..less,
      top: less.top + less.bottom,
      bottom_factor: less.bottom_factor - less.top_factor,
    }
  } else if top < bottom {
    less = reduced(top, bottom - top)
    Reduced {
      ..less,
      bottom: less.top + less.bottom,
      top_factor: less.top_factor - less.bottom_factor,
    }
  } else {
    Reduced { top: 1, bottom: 1, top_factor: 1, bottom_factor: 0 }
  }
}

// Two weightings in lowest terms are equal if they're in proportion.
pub proof fn lowest_terms_are_unique(
  first: Weighting<Int>,
  first_scale: Int,
  second: Weighting<Int>,
  second_scale: Int,
) {
  require first.is_in_lowest_terms(), second.is_in_lowest_terms(), first_scale > 0, second_scale > 0
  require every place: Int {
    first_scale * first.weight(place) == second_scale * second.weight(place)
  }

  claim every place: Int { first.weight(place) == second.weight(place) }

  lowest_terms_are_least(first, first_scale, second, second_scale)
  lowest_terms_are_least(second, second_scale, first, first_scale)
}

// The top of the ratio between them divides each of the first one's weights, so it's 1.
proof fn lowest_terms_are_least(
  first: Weighting<Int>,
  first_scale: Int,
  second: Weighting<Int>,
  second_scale: Int,
) {
  require first.is_in_lowest_terms(), first_scale > 0, second_scale > 0
  require every place: Int {
    first_scale * first.weight(place) == second_scale * second.weight(place)
  }

  claim second_scale <= first_scale

  ratio = reduced(second_scale, first_scale)
  factor = Factor { value: ratio.top }
  prove every place: Int { divides(factor.value, first.weight(place)) } by {
    (own, other) = (first.weight(place), second.weight(place))
    divisors.divides_product(ratio.top, ratio.top_factor * own + ratio.bottom_factor * other, own)
  }
}
