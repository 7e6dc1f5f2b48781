// The kinds of number in a quote. They're all exact, and none has an upper limit of its own, so
// arithmetic on them goes through the functions here, which fail if the answer doesn't fit.

pub type Count = Int where it >= 0
pub type Positive = Int where it >= 1

pub type Millimeters = Decimal(4)
pub type Clearance = Millimeters where it >= 0
pub type Length = Millimeters where it > 0

// A trace, a spacing or a drill, in millimeters. Design rules come in mils, and six places hold any
// hundredth of one exactly: 0.01 mil is 0.000254 mm.
pub type FeatureSize = Decimal(6) where it > 0

// Every price is in the same currency, which the library doesn't name.
pub type Money = Decimal(2) where it >= 0

// A resistor or a solder joint costs a fraction of a cent.
pub type UnitPrice = Decimal(5) where it >= 0
pub type Percent = Decimal(2) where it >= 0

pub data TooLarge {}

TooLarge is Shown {
  fn text(self) -> Text { "a count or an amount is too large to work out" }
}

pub fn add(a: Count, b: Count) -> Count {
  claim if succeeds { result == a + b }
  claim fails == (a + b > Int.max_value())

  a.checked_add(b) else fail TooLarge {}
}

pub fn product(a: Count, b: Count) -> Count {
  claim if succeeds { result == a * b }
  claim fails == (a * b > Int.max_value())

  a.checked_mul(b) else fail TooLarge {}
}

pub fn add_money(a: Money, b: Money) -> Money {
  claim if succeeds { result == a + b }
  claim fails == (a.units + b.units > Int.max_value())

  a.checked_add(b) else fail TooLarge {}
}

pub fn times(price: Money, count: Count) -> Money {
  claim if succeeds { result.units == price.units * count }
  claim fails == (price.units * count > Int.max_value())

  Money.units(product(price.units, count))
}

// What `extended` and `percent_of` work out, with no limit on its size.
pub spec fn exact_price(price: UnitPrice, count: Int) -> Int { (price.units * count + 999) / 1000 }

pub spec fn exact_percent(percent: Percent, count: Int) -> Int {
  (percent.units * count + 9999) / 10_000
}

// The cost of several units, rounded up to the cent.
pub fn extended(price: UnitPrice, count: Count) -> Money {
  claim if succeeds {
    (result.units - 1) * 1000 < price.units * count <= result.units * 1000
  }

  claim fails == (exact_price(price, count) > Int.max_value())

  Money.units(price.units.mul_div(count, 1000, :ceiling) else fail TooLarge {})
}

// A percentage of a count, rounded up.
pub fn percent_of(percent: Percent, count: Count) -> Count {
  claim if succeeds {
    (result - 1) * 10_000 < percent.units * count <= result * 10_000
  }

  claim fails == (exact_percent(percent, count) > Int.max_value())

  percent.units.mul_div(count, 10_000, :ceiling) else fail TooLarge {}
}

pub spec fn is_nearest_share(each: Money, total: Money, count: Int) -> Bool {
  -count <= 2 * (total.units - each.units * count) < count
}

// One of several equal shares, to the nearest cent. Half a cent is rounded up.
pub fn share(total: Money, count: Positive) -> Money {
  claim is_nearest_share(result, total, count)

  total.div(count, :half_up)
}
