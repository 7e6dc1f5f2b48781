// Decides whether the customer's own parts are worth the factory's fee for handling them.

part of assembly

// The whole fee if a run uses any of the customer's parts, and otherwise none of it.
pub spec fn exact_handling(purchases: [Purchase], line: AssemblyLine) -> Int {
  if purchases.all(purchase => purchase.mine == 0) { 0 } else { line.handling.units }
}

internal fn AssemblyLine.handling_for(self, purchases: Map<Text, Purchase>) -> Money {
  claim result.units == exact_handling(purchases.values(), self)

  if purchases.any((_, purchase) => purchase.mine > 0) { @handling } else { 0 }
}

// What a run pays for its parts, their loading and their handling.
pub spec fn exact_supply(purchases: [Purchase], line: AssemblyLine) -> Int {
  purchases.sum(exact_outlay) + exact_handling(purchases, line)
}

// Whether there's one purchase for each part, in the parts' order, and each covers the run.
pub spec fn supplies_all(
  purchases: [Purchase],
  parts: Map<Text, Part>,
  have: Stock,
  line: AssemblyLine,
  quantity: Int,
) -> Bool {
  purchases.size == parts.size and every at in 0..parts.size {
    supplies(purchases[at], parts.values()[at], lots_of(have, parts.keys()[at]), line, quantity)
  }
}

// Whether no other mix of lots, orders and top-ups costs less, counting the fee. Each purchase is
// also its part's best buy, unless there's a fee and the run buys everything.
pub spec fn is_best_supply(
  purchases: Map<Text, Purchase>,
  parts: Map<Text, Part>,
  have: Stock,
  line: AssemblyLine,
  quantity: Int,
) -> Bool {
  (are_best_buys(purchases, parts, have, line, quantity)
      or (line.handling > 0 and are_best_buys(purchases, parts, Stock {}, line, quantity)))
    and supplies_all(purchases.values(), parts, have, line, quantity)
    and every others: [Purchase] {
      if supplies_all(others, parts, have, line, quantity) {
        exact_supply(purchases.values(), line) <= exact_supply(others, line)
      }
    }
}

// A purchase for each part, by its name, and what the customer's parts would have saved if the fee
// is all that keeps them from being used.
pub data Supply { purchases: Map<Text, Purchase>, forgone_saving: Money? = none }

// The fee is the same for one lot as for all, so a run either takes each part in its cheapest way,
// or buys everything. The first wins a tie.
internal fn AssemblyLine.supply_run(
  self,
  parts: Map<Text, Part>,
  have: Stock,
  quantity: Positive,
) -> Supply {
  proved require every _, lots in have.parts { lists_lots(lots, @packagings) }
  claim if succeeds {
    is_best_supply(result.purchases, parts, have, self, quantity)
  }

  claim if succeeds {
    every free: Map<Text, Purchase> {
      if are_best_buys(free, parts, have, self, quantity) {
        is_forgone(result.forgone_saving, result.purchases.values(), free.values(), self)
      }
    }
  }

  claim if succeeds {
    every _, part in parts { is_listed(part, self) }
  }

  claim if fails Unlisted(missing) {
    any _, part in parts { part_lacks(part, missing, self) }
  }

  claim if fails TooFew(refusal) {
    refusal.boards == quantity and is_too_few(refusal, parts, have, self)
  }

  claim if ordinary.line(self) and ordinary.parts(parts) and quantity <= ordinary.max_quantity {
    if succeeds {
      every _, purchase in result.purchases { ordinary.purchase(purchase) }
    } else {
      never fails TooLarge
    }
  }

  with_mine = @buy_parts(parts, have, quantity)
  proof best_buys_cost_least(with_mine, parts, have, self, quantity)
  proof best_buys_agree(with_mine, parts, have, self, quantity)
  fee = @handling_for(with_mine)
  if fee == 0 { return Supply { purchases: with_mine } }

  all_bought = @buy_parts(parts, Stock {}, quantity) catch TooFew(_) {
    return Supply { purchases: with_mine }
  }

  proof orders_cost_least(all_bought, parts, have, self, quantity)
  saving = total_cents(all_bought) - total_cents(with_mine)
  if saving >= fee.units { return Supply { purchases: with_mine } }
  Supply { purchases: all_bought, forgone_saving: Money.units(Int(saving)) }
}

// This is wide, so that a run isn't refused just because buying everything would be too large.
fn total_cents(purchases: Map<Text, Purchase>) -> i128 {
  claim result == purchases.values().sum(exact_outlay)

  var cents: i128 = 0
  for _, purchase in purchases { cents += i128(purchase.cost.units) + purchase.loading.units }
  cents
}

// Leaving the fee aside, nothing costs less than the best buy of each part.
proof fn best_buys_cost_least(
  best: Map<Text, Purchase>,
  parts: Map<Text, Part>,
  have: Stock,
  line: AssemblyLine,
  quantity: Int,
) {
  require are_best_buys(best, parts, have, line, quantity)
  claim supplies_all(best.values(), parts, have, line, quantity)
  claim every others: [Purchase] {
    if supplies_all(others, parts, have, line, quantity) {
      best.values().sum(exact_outlay) <= others.sum(exact_outlay)
    }
  } by {
    prove every at in 0..parts.size { exact_outlay(best.values()[at]) <= exact_outlay(others[at]) }
  }
}

// Nothing that avoids the fee costs less than the best order for each part.
proof fn orders_cost_least(
  orders: Map<Text, Purchase>,
  parts: Map<Text, Part>,
  have: Stock,
  line: AssemblyLine,
  quantity: Positive,
) {
  require are_best_buys(orders, parts, Stock {}, line, quantity)
  claim supplies_all(orders.values(), parts, have, line, quantity)
  claim exact_handling(orders.values(), line) == 0
  claim every others: [Purchase] {
    if supplies_all(others, parts, have, line, quantity) and others.all(other => other.mine == 0) {
      orders.values().sum(exact_outlay) <= others.sum(exact_outlay)
    }
  } by {
    prove every at in 0..parts.size {
      exact_outlay(orders.values()[at]) <= exact_outlay(others[at])
    } by {
      unused_lot_saves_nothing(
        orders.values()[at],
        others[at],
        parts.values()[at],
        lots_of(have, parts.keys()[at]),
        line,
        quantity,
      )
    }
  }
}

proof fn unused_lot_saves_nothing(
  order: Purchase,
  other: Purchase,
  part: Part,
  lots: Lots,
  line: AssemblyLine,
  quantity: Positive,
) {
  require is_best_buy(order, part, Map(), line, quantity)
  require supplies(other, part, lots, line, quantity), other.mine == 0
  claim exact_outlay(order) <= exact_outlay(other)

  prove supplies(without_lot(other, line), part, Map(), line, quantity)
}

// The same order, without loading the lot.
spec fn without_lot(purchase: Purchase, line: AssemblyLine) -> Purchase {
  if purchase.lot is some(name) and line.packagings.get(name) is some(packaging) {
    spares = purchase.spares - purchase.need.loads * packaging.lost
    cents = purchase.loading.units - packaging.loading.units * purchase.need.loads
    if spares >= 0 and cents >= 0 {
      return Purchase { ..purchase, lot: none, spares, loading: Money.units(cents) }
    }
  }

  Purchase { ..purchase, lot: none }
}
