// An itemized list of costs, with its total.

import json { Json }
import ./numbers { Money, add_money }

pub type Charge =
  | tooling
  | stencils
  | surface_setup
  | through_hole_setup
  | loading
  | handling
  | panels
  | surface_soldering
  | through_hole_soldering
  | placed_parts
  | spare_parts
  // These are bought only to reach a minimum order, a whole pack or a price break.
  | leftover_parts
  | test_setup(Text)
  | test(Text)
  | rush

// Whether a rush's percentage applies to a charge. Parts, their loading and their handling are all
// left out, so that the cheapest way to get them is the same with a rush as without.
fn Charge.is_rushed(self) -> Bool {
  match self {
    :tooling | :panels | :stencils | :surface_setup | :through_hole_setup => true
    :surface_soldering | :through_hole_soldering | :test_setup(_) | :test(_) => true
    :loading | :handling | :placed_parts | :spare_parts | :leftover_parts | :rush => false
  }
}

pub data Item { charge: Charge, amount: Money }

pub type Bill { pub readonly items: List<Item> = [], pub readonly total: Money = 0 }
  claim @total.units == @items.sum(item => item.amount.units)

pub Bill is Json

internal fn Bill.new() -> Bill { Bill {} }

// An item as a claim sees it: a charge, and its amount in cents.
pub type Line = (Charge, Int)

internal spec fn Bill.lines(self) -> [Line] { @items.map(item => (item.charge, item.amount.units)) }

internal spec fn Bill.rushed_cents(self) -> Int {
  claim 0 <= result <= @total.units

  @items.sum(item => if item.charge.is_rushed() { item.amount.units } else { 0 })
}

internal fn Bill.add(edit self, charge: Charge, amount: Money) {
  claim if succeeds {
    @items == old @items + [Item { charge, amount }] and @total == old @total + amount
  }

  claim if succeeds { @lines() == (old self).lines() + [(charge, amount.units)] }
  claim if succeeds {
    @rushed_cents() == (old self).rushed_cents() + if charge.is_rushed() { amount.units } else { 0 }
  }

  claim fails == ((old self).total.units + amount.units > Int.max_value())

  @total = add_money(@total, amount)
  @items.push(Item { charge, amount })
}

internal fn Bill.rushed_total(self) -> Money {
  claim result.units == @rushed_cents()

  @items.filter(item => item.charge.is_rushed()).sum(item => item.amount)
}
