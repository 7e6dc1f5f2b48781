// The kinds of number in a quote. They're all exact, and none has an upper limit of its own, so
// arithmetic on them goes through the functions here, which fail if the answer doesn't fit.

pub type Count = Int where it >= 0
pub type Positive = Int where it >= 1

// Four places are enough for a width that was given in tenths of a mil: 3.5 mil is 0.0889 mm.
pub type Millimeters = Decimal(4)
pub type Clearance = Millimeters where it >= 0
pub type Length = Millimeters where it > 0

// Every price is in the same currency, which the library doesn't name.
pub type Money = Decimal(2) where it >= 0

pub data TooLarge {}

TooLarge is Shown {
  fn text(self) -> Text { "a count or an amount is too large to work out" }
}

pub fn product(a: Count, b: Count) -> Count {
  claim if succeeds { result == a * b }
  claim fails == (a * b > Int.max_value())

  a.checked_mul(b) else fail TooLarge {}
}

pub fn add_money(a: Money, b: Money) -> Money {
  claim if succeeds { result == a + b }

  a.checked_add(b) else fail TooLarge {}
}

pub fn times(price: Money, count: Count) -> Money {
  claim if succeeds { result.units == price.units * count }

  Money.units(product(price.units, count))
}
