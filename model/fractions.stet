// Rounds exact fractions of weights to floats.

import big { Integer }

// The float is this exact fraction, as `big` rounds it.
pub spec fn is_rounded(float: F64, part: Int, whole: Int) -> Bool {
  opaque
  any a: Integer {
    any b: Integer {
      a.value() == part and b.value() == whole and identical(a.divide_to_float(b), some(float))
    }
  }
}

pub fn ratio(part: Integer, whole: Integer) -> F64 {
  claim is_rounded(result, part.value(), whole.value())

  part.divide_to_float(whole) else panic("weights are positive")
}

pub fn zero() -> Integer { Integer.from_int(0) }
