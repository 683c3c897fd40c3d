// Facts about ratios of whole numbers. None of this is compiled.

// If a/b <= c/d and c/d <= e/f, then a/b <= e/f.
pub proof fn stay_in_order(a: Int, b: Int, c: Int, d: Int, e: Int, f: Int) {
  require b > 0, d > 0, f > 0, a * d <= c * b, c * f <= e * d
  claim a * f <= e * b

  prove a * d * f <= c * b * f
  prove c * f * b <= e * d * b
  prove d * (a * f) <= d * (e * b)
}
