// Checks on the floats that callers pass in.

// A number that means nothing where it was used, such as NaN or a negative power.
pub data InvalidNumber { what: Text, value: F64 }

InvalidNumber is Shown {
  fn text(self) -> Text { "{@value} isn't a valid {@what}" }
}

// A value that's too large or too small to be stored.
pub data OutOfRange {}

OutOfRange is Shown {
  fn text(self) -> Text { "the value is too large or too small to be stored" }
}

pub fn check_positive(what: Str, value: F64) fails InvalidNumber {
  if not (value.is_finite() and value > 0.0) { fail InvalidNumber { what, value } }
}

// Returns 10 to the power of `exponent`. It fails where that would overflow to infinity or fade to
// 0, which would pass for silence.
pub fn power_of_ten(exponent: F64) -> F64 fails OutOfRange {
  value = F64(10.0).pow(exponent)
  if not (value.is_finite() and value > 0.0) { fail OutOfRange {} }
  value
}
