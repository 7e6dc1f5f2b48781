// The kinds of number in a quote. They're all exact, and none has an upper limit of its own, so
// arithmetic on them goes through the functions here, which fail if the answer doesn't fit.

pub type Count = Int where it >= 0
pub type Positive = Int where it >= 1

// Four places are enough for a width that was given in tenths of a mil: 3.5 mil is 0.0889 mm.
pub type Millimeters = Decimal(4)
pub type Clearance = Millimeters where it >= 0
pub type Length = Millimeters where it > 0

pub data TooLarge {}

TooLarge is Shown {
  fn text(self) -> Text { "a count or an amount is too large to work out" }
}

pub fn product(a: Count, b: Count) -> Count {
  claim if succeeds { result == a * b }
  claim fails == (a * b > Int.max_value())

  a.checked_mul(b) else fail TooLarge {}
}
