// Proves that taking each part's best buy is best for the whole run, leaving the handling fee
// aside, and that a forgone saving is the same whichever best buys are taken.

part of supply

// Leaving the fee aside, nothing costs less than the best buy of each part.
proof fn best_buys_cost_least(
  best: Map<Text, Purchase>,
  parts: Map<Text, Part>,
  have: Stock,
  line: AssemblyLine,
  quantity: Int,
) {
  require are_best_buys(best, parts, have, line, quantity)
  claim supplies_all(best.values(), parts, have, line, quantity)
  claim every others: [Purchase] {
    if supplies_all(others, parts, have, line, quantity) {
      best.values().sum(exact_outlay) <= others.sum(exact_outlay)
    }
  } by {
    prove every at in 0..parts.size { exact_outlay(best.values()[at]) <= exact_outlay(others[at]) }
  }
}

// Nothing that avoids the fee costs less than the best order for each part.
proof fn orders_cost_least(
  orders: Map<Text, Purchase>,
  parts: Map<Text, Part>,
  have: Stock,
  line: AssemblyLine,
  quantity: Positive,
) {
  require are_best_buys(orders, parts, Stock {}, line, quantity)
  claim supplies_all(orders.values(), parts, have, line, quantity)
  claim exact_handling(orders.values(), line) == 0
  claim every others: [Purchase] {
    if supplies_all(others, parts, have, line, quantity) and not uses_mine(others) {
      orders.values().sum(exact_outlay) <= others.sum(exact_outlay)
    }
  } by {
    prove every at in 0..parts.size {
      exact_outlay(orders.values()[at]) <= exact_outlay(others[at])
    } by {
      unused_lot_saves_nothing(
        orders.values()[at],
        others[at],
        parts.values()[at],
        lots_of(have, parts.keys()[at]),
        line,
        quantity,
      )
    }
  }
}

proof fn unused_lot_saves_nothing(
  order: Purchase,
  other: Purchase,
  part: Part,
  lots: Lots,
  line: AssemblyLine,
  quantity: Positive,
) {
  require is_best_buy(order, part, Map(), line, quantity)
  require supplies(other, part, lots, line, quantity), other.mine == 0
  claim exact_outlay(order) <= exact_outlay(other)

  prove supplies(without_lot(other, line), part, Map(), line, quantity)
}

proof fn best_buys_agree(
  best: Map<Text, Purchase>,
  parts: Map<Text, Part>,
  have: Stock,
  line: AssemblyLine,
  quantity: Positive,
) {
  require are_best_buys(best, parts, have, line, quantity)
  claim every others: Map<Text, Purchase> {
    if are_best_buys(others, parts, have, line, quantity) {
      best.values().sum(exact_outlay) == others.values().sum(exact_outlay)
        and uses_mine(best.values()) == uses_mine(others.values())
    }
  } by {
    best_buys_cost_least(best, parts, have, line, quantity)
    best_buys_cost_least(others, parts, have, line, quantity)
    prove every at in 0..parts.size {
      (best.values()[at].mine > 0) == (others.values()[at].mine > 0)
    } by {
      part = parts.values()[at]
      lots = lots_of(have, parts.keys()[at])
      lots_stay_unused(best.values()[at], others.values()[at], part, lots, line, quantity)
      lots_stay_unused(others.values()[at], best.values()[at], part, lots, line, quantity)
    }
  }
}

// If one best buy of a part uses no lot, it's an offer alone, and so is any other.
proof fn lots_stay_unused(
  best: Purchase,
  other: Purchase,
  part: Part,
  lots: Lots,
  line: AssemblyLine,
  quantity: Positive,
) {
  require is_best_buy(best, part, lots, line, quantity),
    is_best_buy(other, part, lots, line, quantity)
  claim if best.mine == 0 { other.mine == 0 } by {
    prove supplies(without_lot(best, line), part, lots, line, quantity)
  }
}

// The same order, without loading the lot.
spec fn without_lot(purchase: Purchase, line: AssemblyLine) -> Purchase {
  if purchase.lot is some(name) and line.packagings.get(name) is some(packaging) {
    spares = purchase.spares - purchase.need.loads * packaging.lost
    cents = purchase.loading.units - packaging.loading.units * purchase.need.loads
    if spares >= 0 and cents >= 0 {
      return Purchase { ..purchase, lot: none, spares, loading: Money.units(cents) }
    }
  }

  Purchase { ..purchase, lot: none }
}
