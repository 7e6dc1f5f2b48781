// Decides how many of a part to take from which lot, and how many to buy from which offer.

import json { Json }
import ./lookup { Unlisted, listed }
import ./numbers {
  Count, Money, Positive, TooLarge, UnitPrice, add, add_money, extended, product, times,
}
import ./ordinary
import ./stock { Lots }

// One way to buy a part. A price break is another offer, with a higher minimum.
pub data Offer { packaging: Text, each: UnitPrice, minimum: Positive = 1, multiple: Positive = 1 }

pub type Offers = List<Offer>

// What it costs to load a machine once from cut tape, a reel or a tray, and the parts that it
// loses.
pub data Packaging { loading: Money, lost: Count = 0 }

// What a run needs of a part, however it's packaged.
pub data Need { placed: Count, spares: Count, loads: Count }

// How a run gets a part: from one of the customer's lots, from one offer, or from both.
pub data Purchase {
  need: Need,
  lot: Text? = none,  // This is the lot's packaging.
  mine: Count = 0,    // This many are taken from the lot.
  offer: Offer? = none,
  spares: Count,  // This adds the parts that are lost in loading to the need's spares.
  bought: Count = 0,
  cost: Money = 0,
  loading: Money = 0,
}

pub Purchase is Json { writes_null = true }

// The parts that a run places, keeps as spares or loses.
pub spec fn exact_used(purchase: Purchase) -> Int { purchase.need.placed + purchase.spares }

// What it loses and what it costs to load a part from one packaging, if there is one.
spec fn lost_from(name: Text?, need: Need, packagings: Map<Text, Packaging>) -> Int {
  if name is some(key) and packagings.get(key) is some(packaging) {
    need.loads * packaging.lost
  } else {
    0
  }
}

spec fn loading_from(name: Text?, need: Need, packagings: Map<Text, Packaging>) -> Int {
  if name is some(key) and packagings.get(key) is some(packaging) {
    packaging.loading.units * need.loads
  } else {
    0
  }
}

// Whether a purchase loads its lot and its offer, each in full, and counts the need's spares once.
spec fn loads_both(purchase: Purchase, packagings: Map<Text, Packaging>) -> Bool {
  Purchase { need, lot, offer, .. } = purchase
  purchase.spares
      == need.spares
        + lost_from(lot, need, packagings)
        + lost_from(offer?.packaging, need, packagings)
    and purchase.loading.units
      == loading_from(lot, need, packagings) + loading_from(offer?.packaging, need, packagings)
}

// Whether it takes no more from a lot than the lot holds, or than the run uses.
pub spec fn fits_lot(purchase: Purchase, lots: Lots) -> Bool {
  name = purchase.lot else return purchase.mine == 0
  lots.get(name) is some(held) and purchase.mine <= held and purchase.mine <= exact_used(purchase)
}

// Whether what it buys is on its offer's terms and at its price.
spec fn meets_offer(purchase: Purchase, packagings: Map<Text, Packaging>) -> Bool {
  offer = purchase.offer else return purchase.bought == 0 and purchase.cost == 0
  packagings.has(offer.packaging)
    and purchase.bought >= offer.minimum
    and purchase.bought % offer.multiple == 0
    and (purchase.cost.units - 1) * 1000
      < offer.each.units * purchase.bought
      <= purchase.cost.units * 1000
}

// Whether it has enough for the run and its spares, with what it takes from its lot.
spec fn is_enough(purchase: Purchase, packagings: Map<Text, Packaging>) -> Bool {
  loads_both(purchase, packagings)
    and meets_offer(purchase, packagings)
    and purchase.mine + purchase.bought >= exact_used(purchase)
}

// Whether a purchase covers a need, from one of these lots, one of these offers, or one of each.
pub spec fn covers(
  purchase: Purchase,
  need: Need,
  lots: Lots,
  offers: [Offer],
  packagings: Map<Text, Packaging>,
) -> Bool {
  purchase.need == need
    and fits_lot(purchase, lots)
    and (if purchase.offer is some(offer) { offers.has(offer) } else { purchase.lot is not none })
    and is_enough(purchase, packagings)
}

// Whether it tops a lot up only after taking all of it.
pub spec fn tops_up_whole_lot(purchase: Purchase, lots: Lots) -> Bool {
  if purchase.lot is some(name) and purchase.offer is not none {
    lots.get(name) == purchase.mine
  } else {
    true
  }
}

pub spec fn exact_outlay(purchase: Purchase) -> Int { purchase.cost.units + purchase.loading.units }

fn Offer.smallest_order(self, wanted: Count) -> Count {
  claim if succeeds {
    result >= wanted and result >= @minimum and result % @multiple == 0
  }

  claim if succeeds {
    every order: Int {
      if order >= wanted and order >= @minimum and order % @multiple == 0 { result <= order }
    }
  }

  product(max(wanted, @minimum).ceil_div(@multiple), @multiple)
}

// Takes all that the run can use of a lot, which may not be enough.
fn from_lot(name: Str, held: Count, need: Need, packagings: Map<Text, Packaging>) -> Purchase {
  packaging = listed(packagings, :packaging, name)
  spares = add(need.spares, product(need.loads, packaging.lost))
  mine = min(held, add(need.placed, spares))
  Purchase { need, lot: name, mine, spares, loading: times(packaging.loading, need.loads) }
}

// Whether `start` has bought nothing yet, so that an offer can complete it.
spec fn is_start(start: Purchase, packagings: Map<Text, Packaging>) -> Bool {
  start.offer is none and loads_both(start, packagings) and start.mine <= exact_used(start)
}

// Whether a purchase has the same need and lot as `start`, and takes no more from that lot.
spec fn follows(purchase: Purchase, start: Purchase) -> Bool {
  purchase.need == start.need and purchase.lot == start.lot and purchase.mine <= start.mine
}

// Buys whatever `start` lacks.
fn Offer.purchase(self, start: Purchase, packagings: Map<Text, Packaging>) -> Purchase {
  proved require is_start(start, packagings)
  claim if succeeds {
    result.offer == self
      and follows(result, start)
      and result.mine == start.mine
      and is_enough(result, packagings)
  }

  claim if succeeds {
    every other: Purchase {
      if other.offer == self and follows(other, start) and is_enough(other, packagings) {
        exact_outlay(result) <= exact_outlay(other)
      }
    }
  }

  claim if ordinary.offer(self) and ordinary.need(start.need) and ordinary.packagings(packagings) {
    if succeeds { ordinary.purchase(result) } else { never fails TooLarge }
  }

  need = start.need
  packaging = listed(packagings, :packaging, @packaging)
  spares = add(start.spares, product(need.loads, packaging.lost))
  bought = @smallest_order(add(need.placed, spares) - start.mine)
  Purchase {
    ..start,
    offer: self,
    spares,
    bought,
    cost: extended(@each, bought),
    loading: add_money(start.loading, times(packaging.loading, need.loads)),
  }
}

fn Purchase.outlay(self) -> Money { add_money(@cost, @loading) }

// Whether `missing` names the packaging of one of the offers, and that isn't listed.
pub spec fn offers_lack(
  offers: [Offer],
  missing: Unlisted,
  packagings: Map<Text, Packaging>,
) -> Bool {
  missing.kind == :packaging
    and offers.any(offer => offer.packaging == missing.name)
    and not packagings.has(missing.name)
}

pub spec fn lists_lots(lots: Lots, packagings: Map<Text, Packaging>) -> Bool {
  every name, _ in lots { packagings.has(name) }
}

// In a tie, a lot alone comes first, then an offer alone, and then a top-up.
spec fn tie_rank(purchase: Purchase) -> Int {
  if purchase.offer is none { 0 } else if purchase.lot is none { 1 } else { 2 }
}

pub spec fn is_no_worse(best: Purchase?, other: Purchase) -> Bool {
  best is some(purchase)
    and exact_outlay(purchase) <= exact_outlay(other)
    and (exact_outlay(purchase) < exact_outlay(other) or tie_rank(purchase) <= tie_rank(other))
}

// The one that's kept already wins a tie.
fn keep_cheaper(edit best: Purchase?, take other: Purchase) {
  if best is some(kept) and kept.outlay() <= other.outlay() { return }
  best = other
}

// Completes `start` from the offer with the least cost of parts plus loading, and of those, the
// first.
fn cheapest_order(offers: [Offer], start: Purchase, packagings: Map<Text, Packaging>) -> Purchase? {
  proved require is_start(start, packagings)
  claim if succeeds and result is some(best) {
    best.offer is some(offer)
      and offers.has(offer)
      and follows(best, start)
      and best.mine == start.mine
      and is_enough(best, packagings)
  }

  claim if succeeds { (result is none) == offers.is_empty() }
  claim if succeeds {
    every other: Purchase {
      if other.offer is some(offer)
          and offers.has(offer)
          and follows(other, start)
          and is_enough(other, packagings) {
        is_no_worse(result, other)
      }
    }
  }

  claim if succeeds {
    every offer in offers { packagings.has(offer.packaging) }
  }

  claim if fails Unlisted(missing) { offers_lack(offers, missing, packagings) }

  claim if offers.all(ordinary.offer)
      and ordinary.need(start.need)
      and ordinary.packagings(packagings) {
    if succeeds {
      if result is some(best) { ordinary.purchase(best) }
    } else {
      never fails TooLarge
    }
  }

  var best: Purchase? = none
  for offer in offers { keep_cheaper(edit best, offer.purchase(start, packagings)) }
  best
}

// Returns the way with the least cost of parts plus loading. In a tie, a lot beats an offer, which
// beats a top-up, and then the first lot wins, and then the first offer. Returns none if
// there are no offers, and no one lot is enough.
pub fn cheapest_purchase(
  lots: Lots,
  offers: Offers,
  need: Need,
  packagings: Map<Text, Packaging>,
) -> Purchase? {
  proved require lists_lots(lots, packagings)
  claim if succeeds and result is some(best) {
    covers(best, need, lots, offers, packagings) and tops_up_whole_lot(best, lots)
  }

  claim if succeeds and result is none { offers.is_empty() }
  claim if succeeds {
    every other: Purchase {
      if covers(other, need, lots, offers, packagings) { is_no_worse(result, other) }
    }
  }

  claim if succeeds {
    every offer in offers { packagings.has(offer.packaging) }
  }

  claim if fails Unlisted(missing) { offers_lack(offers, missing, packagings) }

  claim if offers.all(ordinary.offer) and ordinary.need(need) and ordinary.packagings(packagings) {
    if succeeds {
      if result is some(best) { ordinary.purchase(best) }
    } else {
      never fails TooLarge
    }
  }

  var best: Purchase? = none, topped_up: Purchase? = none
  for name, held in lots {
    invariant if best is some(lot_alone) { tie_rank(lot_alone) == 0 }
    invariant if topped_up is some(kept) { tie_rank(kept) == 2 }
    invariant every other: Purchase {
      if covers(other, need, lots, offers, packagings)
          and other.lot is some(lot)
          and not _rest.has(lot) {
        is_no_worse(best, other) or is_no_worse(topped_up, other)
      }
    }

    start = from_lot(name, held, need, packagings)
    if start.mine == add(need.placed, start.spares) {
      keep_cheaper(edit best, start)
    } else if cheapest_order(offers, start, packagings) is some(top_up) {
      keep_cheaper(edit topped_up, top_up)
    }
  }

  no_lot = Purchase { need, spares: need.spares }
  if cheapest_order(offers, no_lot, packagings) is some(order) { keep_cheaper(edit best, order) }
  if topped_up is some(top_up) { keep_cheaper(edit best, top_up) }
  best
}
