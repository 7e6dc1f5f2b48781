// Decides how many of a part to buy, and from which offer.

import ./lookup { Unlisted, listed }
import ./numbers {
  Count, Money, Positive, TooLarge, UnitPrice, add, add_money, extended, product, times,
}
import ./ordinary

// One way to buy a part. A price break is another offer, with a higher minimum.
pub data Offer { packaging: Text, each: UnitPrice, minimum: Positive = 1, multiple: Positive = 1 }

pub type Offers = List<Offer> where it.size > 0, "needs at least one offer"

// What it costs to load a machine once from cut tape, a reel or a tray, and the parts that it
// loses.
pub data Packaging { loading: Money, lost: Count = 0 }

// What a run needs of a part, however it's packaged.
pub data Need { placed: Count, spares: Count, loads: Count }

pub data Purchase {
  need: Need,
  offer: Offer,
  spares: Count,  // This adds the parts that are lost in loading to the need's spares.
  bought: Count,
  cost: Money,
  loading: Money,
}

// Whether a purchase covers the run and its spares, on its offer's terms and at its price.
pub spec fn covers(purchase: Purchase, need: Need, packagings: Map<Text, Packaging>) -> Bool {
  offer = purchase.offer
  packagings.get(offer.packaging) is some(packaging)
    and purchase.need == need
    and purchase.spares == need.spares + need.loads * packaging.lost
    and purchase.bought >= need.placed + purchase.spares
    and purchase.bought >= offer.minimum
    and purchase.bought % offer.multiple == 0
    and (purchase.cost.units - 1) * 1000
      < offer.each.units * purchase.bought
      <= purchase.cost.units * 1000
    and purchase.loading.units == packaging.loading.units * need.loads
}

pub spec fn exact_outlay(purchase: Purchase) -> Int { purchase.cost.units + purchase.loading.units }

fn Offer.smallest_order(self, wanted: Count) -> Count {
  claim if succeeds {
    result >= wanted and result >= @minimum and result % @multiple == 0
  }

  claim if succeeds {
    every order: Int {
      if order >= wanted and order >= @minimum and order % @multiple == 0 { result <= order }
    }
  }

  product(max(wanted, @minimum).ceil_div(@multiple), @multiple)
}

fn Offer.purchase(self, need: Need, packagings: Map<Text, Packaging>) -> Purchase {
  claim if succeeds { result.offer == self and covers(result, need, packagings) }
  claim if succeeds {
    every other: Purchase {
      if other.offer == self and covers(other, need, packagings) {
        exact_outlay(result) <= exact_outlay(other)
      }
    }
  }

  claim if ordinary.offer(self) and ordinary.need(need) and ordinary.packagings(packagings) {
    if succeeds { exact_outlay(result) <= ordinary.max_part_cents } else { never fails TooLarge }
  }

  packaging = listed(packagings, :packaging, @packaging)
  spares = add(need.spares, product(need.loads, packaging.lost))
  bought = @smallest_order(add(need.placed, spares))
  Purchase {
    need,
    offer: self,
    spares,
    bought,
    cost: extended(@each, bought),
    loading: times(packaging.loading, need.loads),
  }
}

fn Purchase.outlay(self) -> Money { add_money(@cost, @loading) }

// Whether `missing` names the packaging of one of the offers, and that isn't listed.
pub spec fn offers_lack(
  offers: [Offer],
  missing: Unlisted,
  packagings: Map<Text, Packaging>,
) -> Bool {
  missing.kind == :packaging
    and offers.any(offer => offer.packaging == missing.name)
    and not packagings.has(missing.name)
}

// Returns the purchase with the least cost of parts plus loading, and of those, the first offer's.
pub fn cheapest_purchase(offers: Offers, need: Need, packagings: Map<Text, Packaging>) -> Purchase {
  claim if succeeds {
    offers.has(result.offer) and covers(result, need, packagings)
  }

  claim if succeeds {
    every other: Purchase {
      if offers.has(other.offer) and covers(other, need, packagings) {
        exact_outlay(result) <= exact_outlay(other)
      }
    }
  }

  claim if succeeds {
    every offer in offers { packagings.has(offer.packaging) }
  }

  claim if fails Unlisted(missing) { offers_lack(offers, missing, packagings) }

  claim if offers.all(ordinary.offer) and ordinary.need(need) and ordinary.packagings(packagings) {
    if succeeds { exact_outlay(result) <= ordinary.max_part_cents } else { never fails TooLarge }
  }

  var best = offers[0].purchase(need, packagings)
  for at in 1..offers.size {
    purchase = offers[at].purchase(need, packagings)
    if purchase.outlay() < best.outlay() { best = purchase }
  }

  best
}
