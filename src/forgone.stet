// Says what a forgone saving is, and proves that it's the same whichever best buys a run with no
// handling fee would take.

part of assembly

spec fn uses_mine(purchases: [Purchase]) -> Bool { purchases.any(purchase => purchase.mine > 0) }

// Whether there's a saving just if the `chosen` purchases use none of the customer's parts and the
// `free` ones, made with no fee, use some. It's the difference in their cost, and less than the
// fee.
pub spec fn is_forgone(
  saving: Money?,
  chosen: [Purchase],
  free: [Purchase],
  line: AssemblyLine,
) -> Bool {
  if uses_mine(chosen) or not uses_mine(free) { return saving is none }
  saving is some(amount)
    and amount.units == chosen.sum(exact_outlay) - free.sum(exact_outlay)
    and amount < line.handling
}

proof fn best_buys_agree(
  best: Map<Text, Purchase>,
  parts: Map<Text, Part>,
  have: Stock,
  line: AssemblyLine,
  quantity: Positive,
) {
  require are_best_buys(best, parts, have, line, quantity)
  claim every others: Map<Text, Purchase> {
    if are_best_buys(others, parts, have, line, quantity) {
      best.values().sum(exact_outlay) == others.values().sum(exact_outlay)
        and uses_mine(best.values()) == uses_mine(others.values())
    }
  } by {
    best_buys_cost_least(best, parts, have, line, quantity)
    best_buys_cost_least(others, parts, have, line, quantity)
    prove every at in 0..parts.size {
      (best.values()[at].mine > 0) == (others.values()[at].mine > 0)
    } by {
      part = parts.values()[at]
      lots = lots_of(have, parts.keys()[at])
      lots_stay_unused(best.values()[at], others.values()[at], part, lots, line, quantity)
      lots_stay_unused(others.values()[at], best.values()[at], part, lots, line, quantity)
    }
  }
}

// If one best buy of a part uses no lot, it's an offer alone, and so is any other.
proof fn lots_stay_unused(
  best: Purchase,
  other: Purchase,
  part: Part,
  lots: Lots,
  line: AssemblyLine,
  quantity: Positive,
) {
  require is_best_buy(best, part, lots, line, quantity),
    is_best_buy(other, part, lots, line, quantity)
  claim if best.mine == 0 { other.mine == 0 } by {
    prove supplies(without_lot(best, line), part, lots, line, quantity)
  }
}
