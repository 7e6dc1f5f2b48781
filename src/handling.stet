// The factory's fee for handling the customer's own parts, and the saving that it can make a run
// forgo.

import ./assembly { AssemblyLine }
import ./numbers { Money }
import ./purchasing { Purchase, exact_outlay }

pub spec fn uses_mine(purchases: [Purchase]) -> Bool {
  purchases.any(purchase => purchase.mine > 0)
}

// The whole fee if a run uses any of the customer's parts, and otherwise none of it.
pub spec fn exact_handling(purchases: [Purchase], line: AssemblyLine) -> Int {
  if uses_mine(purchases) { line.handling.units } else { 0 }
}

internal fn handling_for(purchases: Map<Text, Purchase>, line: AssemblyLine) -> Money {
  claim result.units == exact_handling(purchases.values(), line)

  if purchases.any((_, purchase) => purchase.mine > 0) { line.handling } else { 0 }
}

// Whether there's a saving just if the `chosen` purchases use none of the customer's parts and the
// `free` ones, made with no fee, use some. It's the difference in their cost, and less than the
// fee.
pub spec fn is_forgone(
  saving: Money?,
  chosen: [Purchase],
  free: [Purchase],
  line: AssemblyLine,
) -> Bool {
  if uses_mine(chosen) or not uses_mine(free) { return saving is none }
  saving is some(amount)
    and amount.units == chosen.sum(exact_outlay) - free.sum(exact_outlay)
    and amount < line.handling
}
