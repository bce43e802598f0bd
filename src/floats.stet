// Facts for the proofs, which say that rounding errors can't put two estimates out of order.

// These let NaN pass, since an estimate that isn't a number is refused when it's rounded.
pub spec fn is_not_negative(x: F64) -> Bool { x.is_nan() or x >= 0.0 }

pub spec fn is_part_of(part: F64, whole: F64) -> Bool {
  is_not_negative(part) and is_not_negative(whole) and not (part > whole)
}

pub proof fn parts_add_up(a: F64, whole_a: F64, b: F64, whole_b: F64) {
  require is_part_of(a, whole_a), is_part_of(b, whole_b)
  claim is_part_of(a + b, whole_a + whole_b)

  prove is_part_of(a + b, whole_a + b)
}

pub proof fn parts_scale(part: Size, whole: Size, share: F64) {
  require part <= whole, is_not_negative(share)
  claim is_part_of(F64(part) * share, F64(whole) * share)
}

pub proof fn parts_divide(part: F64, whole: F64) {
  require is_part_of(part, whole)
  claim not (part / whole > 1.0)
}

pub proof fn rounding_keeps_order(low: F64, high: F64) {
  require not (low > high)
  claim if low.round().to_int() is some(less) and high.round().to_int() is some(more) {
    less <= more
  }

  prove low.is_nan() or high.is_nan() or low <= high
}

pub proof fn scaling_keeps_order(low: F64, high: F64, factor: F64) {
  require not (low > high), factor >= 0.0
  claim not (low * factor > high * factor)
}

// The limit is far more baskets than a store's records could have.
pub proof fn rounding_stays_within(x: F64, most: Size) {
  require not (x > F64(most)), most <= 1_000_000_000_000
  claim if x.round().to_int() is some(rounded) { rounded <= most }

  rounding_keeps_order(x, F64(most))
  prove F64(most).round().to_int() == most
}
