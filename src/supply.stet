// Chooses where a run gets all of its parts: each in its own cheapest way, or else all bought, if
// the customer's own aren't worth the fee for handling them.

part best_buys

import ./assembly { AssemblyLine, Part, is_listed, is_need, part_lacks }
import ./handling { exact_handling, handling_for, is_forgone, uses_mine }
import ./lookup { Unlisted, listed }
import ./numbers { Money, Positive, TooLarge }
import ./ordinary
import ./purchasing {
  Purchase, cheapest_purchase, covers, exact_outlay, is_no_worse, lists_lots, tops_up_whole_lot,
}
import ./stock { Lots, Stock, lots_of }

// A purchase for each part, by its name, and what the customer's parts would have saved if the fee
// is all that keeps them from being used.
pub data Supply { purchases: Map<Text, Purchase>, forgone_saving: Money? = none }

// A part has no offers, and no one lot of it covers a run.
pub data TooFew { part: Text, boards: Positive }

TooFew is Shown {
  fn text(self) -> Text {
    noun = if @boards == 1 { "board" } else { "boards" }
    "\"{@part}\" has no offers, and no one lot of it is enough for {@boards} {noun}"
  }
}

// Whether a purchase from a part's lots and offers covers what a run needs of that part.
pub spec fn supplies(
  purchase: Purchase,
  part: Part,
  lots: Lots,
  line: AssemblyLine,
  quantity: Int,
) -> Bool {
  line.packages.get(part.package) is some(package)
    and is_need(purchase.need, part, package, quantity)
    and covers(purchase, purchase.need, lots, part.offers, line.packagings)
}

// Whether it also costs no more, with its loading, than any other lot, order or top-up, and is the
// kind that wins a tie.
pub spec fn is_best_buy(
  purchase: Purchase,
  part: Part,
  lots: Lots,
  line: AssemblyLine,
  quantity: Int,
) -> Bool {
  supplies(purchase, part, lots, line, quantity)
    and tops_up_whole_lot(purchase, lots)
    and every other: Purchase {
      if supplies(other, part, lots, line, quantity) { is_no_worse(purchase, other) }
    }
}

// Whether a part has no offers, and nothing that could be taken from one lot covers the run.
pub spec fn runs_short(part: Part, lots: Lots, line: AssemblyLine, quantity: Int) -> Bool {
  part.offers.is_empty()
    and every other: Purchase { not supplies(other, part, lots, line, quantity) }
}

// Whether a refusal names a part that really runs short for that many boards.
pub spec fn is_too_few(
  refusal: TooFew,
  parts: Map<Text, Part>,
  have: Stock,
  line: AssemblyLine,
) -> Bool {
  parts.get(refusal.part) is some(part)
    and runs_short(part, lots_of(have, refusal.part), line, refusal.boards)
}

// Whether the purchases are the best buy of each part, in the parts' order, and nothing else.
pub spec fn are_best_buys(
  purchases: Map<Text, Purchase>,
  parts: Map<Text, Part>,
  have: Stock,
  line: AssemblyLine,
  quantity: Int,
) -> Bool {
  purchases.keys() == parts.keys() and every name, part in parts {
    purchases.get(name) is some(purchase)
      and is_best_buy(purchase, part, lots_of(have, name), line, quantity)
  }
}

// What a run pays for its parts, their loading and their handling.
pub spec fn exact_supply(purchases: [Purchase], line: AssemblyLine) -> Int {
  purchases.sum(exact_outlay) + exact_handling(purchases, line)
}

// Whether there's one purchase for each part, in the parts' order, and each covers the run.
pub spec fn supplies_all(
  purchases: [Purchase],
  parts: Map<Text, Part>,
  have: Stock,
  line: AssemblyLine,
  quantity: Int,
) -> Bool {
  purchases.size == parts.size and every at in 0..parts.size {
    supplies(purchases[at], parts.values()[at], lots_of(have, parts.keys()[at]), line, quantity)
  }
}

// Whether no other mix of lots, orders and top-ups costs less, counting the fee. Each purchase is
// also its part's best buy, unless there's a fee and the run buys everything.
pub spec fn is_best_supply(
  purchases: Map<Text, Purchase>,
  parts: Map<Text, Part>,
  have: Stock,
  line: AssemblyLine,
  quantity: Int,
) -> Bool {
  (are_best_buys(purchases, parts, have, line, quantity)
      or (line.handling > 0 and are_best_buys(purchases, parts, Stock {}, line, quantity)))
    and supplies_all(purchases.values(), parts, have, line, quantity)
    and every others: [Purchase] {
      if supplies_all(others, parts, have, line, quantity) {
        exact_supply(purchases.values(), line) <= exact_supply(others, line)
      }
    }
}

// Whether the forgone saving is right, against any way of taking each part's best buy.
pub spec fn has_forgone_saving(
  supply: Supply,
  parts: Map<Text, Part>,
  have: Stock,
  line: AssemblyLine,
  quantity: Int,
) -> Bool {
  every free: Map<Text, Purchase> {
    if are_best_buys(free, parts, have, line, quantity) {
      is_forgone(supply.forgone_saving, supply.purchases.values(), free.values(), line)
    }
  }
}

fn buy_part(part: Part, lots: Lots, line: AssemblyLine, quantity: Positive) -> Purchase? {
  proved require lists_lots(lots, line.packagings)
  claim if succeeds {
    if result is some(best) {
      is_best_buy(best, part, lots, line, quantity)
    } else {
      runs_short(part, lots, line, quantity)
    }
  }

  claim if succeeds { is_listed(part, line) }
  claim if fails Unlisted(missing) { part_lacks(part, missing, line) }

  claim if ordinary.line(line) and ordinary.part(part) and quantity <= ordinary.max_quantity {
    if succeeds {
      if result is some(best) { ordinary.purchase(best) }
    } else {
      never fails TooLarge
    }
  }

  need = part.need(listed(line.packages, :package, part.package), quantity)
  cheapest_purchase(lots, part.offers, need, line.packagings)
}

// Returns a purchase for each part, by its name, with no regard to the handling fee.
fn buy_parts(
  parts: Map<Text, Part>,
  have: Stock,
  line: AssemblyLine,
  quantity: Positive,
) -> Map<Text, Purchase> {
  proved require every _, lots in have.parts { lists_lots(lots, line.packagings) }
  claim if succeeds { are_best_buys(result, parts, have, line, quantity) }
  claim if succeeds {
    every _, part in parts { is_listed(part, line) }
  }

  claim if fails Unlisted(missing) {
    any _, part in parts { part_lacks(part, missing, line) }
  }

  claim if fails TooFew(refusal) {
    refusal.boards == quantity and is_too_few(refusal, parts, have, line)
  }

  claim if ordinary.line(line) and ordinary.parts(parts) and quantity <= ordinary.max_quantity {
    if succeeds {
      every _, purchase in result { ordinary.purchase(purchase) }
    } else {
      never fails TooLarge
    }
  }

  var purchases = Map<Text, Purchase>()
  for name, part in parts {
    purchases[name] = buy_part(part, have.lots(name), line, quantity)
      else fail TooFew { part: name, boards: quantity }
  }

  purchases
}

// The fee is the same for one lot as for all, so a run either takes each part in its cheapest way,
// or buys everything. The first wins a tie.
internal fn supply_run(
  parts: Map<Text, Part>,
  have: Stock,
  line: AssemblyLine,
  quantity: Positive,
) -> Supply {
  proved require every _, lots in have.parts { lists_lots(lots, line.packagings) }
  claim if succeeds {
    is_best_supply(result.purchases, parts, have, line, quantity)
  }

  claim if succeeds { has_forgone_saving(result, parts, have, line, quantity) }
  claim if succeeds {
    every _, part in parts { is_listed(part, line) }
  }

  claim if fails Unlisted(missing) {
    any _, part in parts { part_lacks(part, missing, line) }
  }

  claim if fails TooFew(refusal) {
    refusal.boards == quantity and is_too_few(refusal, parts, have, line)
  }

  claim if ordinary.line(line) and ordinary.parts(parts) and quantity <= ordinary.max_quantity {
    if succeeds {
      every _, purchase in result.purchases { ordinary.purchase(purchase) }
    } else {
      never fails TooLarge
    }
  }

  with_mine = buy_parts(parts, have, line, quantity)
  proof best_buys_cost_least(with_mine, parts, have, line, quantity)
  proof best_buys_agree(with_mine, parts, have, line, quantity)
  fee = handling_for(with_mine, line)
  if fee == 0 { return Supply { purchases: with_mine } }

  all_bought = buy_parts(parts, Stock {}, line, quantity) catch TooFew(_) {
    return Supply { purchases: with_mine }
  }

  proof orders_cost_least(all_bought, parts, have, line, quantity)
  saving = total_cents(all_bought) - total_cents(with_mine)
  if saving >= fee.units { return Supply { purchases: with_mine } }
  Supply { purchases: all_bought, forgone_saving: Money.units(Int(saving)) }
}

// This is wide, so that a run isn't refused just because buying everything would be too large.
fn total_cents(purchases: Map<Text, Purchase>) -> i128 {
  claim result == purchases.values().sum(exact_outlay)

  var cents: i128 = 0
  for _, purchase in purchases { cents += i128(purchase.cost.units) + purchase.loading.units }
  cents
}
