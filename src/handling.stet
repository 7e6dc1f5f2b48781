// Decides whether the customer's own parts are worth the factory's fee for handling them.

part of assembly

// The whole fee if a run uses any of the customer's parts, and otherwise none of it.
pub spec fn exact_handling(purchases: [Purchase], line: AssemblyLine) -> Int {
  if purchases.all(purchase => purchase.mine == 0) { 0 } else { line.handling.units }
}

internal fn AssemblyLine.handling_for(self, purchases: Map<Text, Purchase>) -> Money {
  if purchases.any((_, purchase) => purchase.mine > 0) { @handling } else { 0 }
}

// Returns a purchase for each part, by its name. The fee is the same for one lot as for all, so a
// run either takes each part in its cheapest way, or buys everything. The first wins a tie.
internal fn AssemblyLine.supply_run(
  self,
  parts: Map<Text, Part>,
  have: Stock,
  quantity: Positive,
) -> Map<Text, Purchase> {
  proved require every _, lots in have.parts { lists_lots(lots, @packagings) }

  with_mine = @buy_parts(parts, have, quantity)
  fee = @handling_for(with_mine)
  if fee == 0 { return with_mine }

  all_bought = @buy_parts(parts, Stock {}, quantity) catch TooFew(_) { return with_mine }
  if total_cents(all_bought) < total_cents(with_mine) + fee.units { all_bought } else { with_mine }
}

// This is wide, so that a run isn't refused just because buying everything would be too large.
fn total_cents(purchases: Map<Text, Purchase>) -> i128 {
  var cents: i128 = 0
  for _, purchase in purchases { cents += i128(purchase.cost.units) + purchase.loading.units }
  cents
}
