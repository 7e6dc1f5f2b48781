// An itemized list of costs, with its total.

import ./numbers { Money, add_money }

pub type Charge =
  | tooling
  | stencils
  | surface_setup
  | through_hole_setup
  | loading
  | panels
  | surface_soldering
  | through_hole_soldering
  | placed_parts
  | spare_parts
  // These are bought only to reach a minimum order, a whole pack or a price break.
  | leftover_parts

pub data Item { charge: Charge, amount: Money }

pub type Bill { pub readonly items: List<Item> = [], pub readonly total: Money = 0 }
  claim @total.units == @items.sum(item => item.amount.units)

pub fn Bill.new() -> Bill { Bill {} }

pub fn Bill.add(edit self, charge: Charge, amount: Money) {
  claim if succeeds { @items == old @items + [Item { charge, amount }] }

  @total = add_money(@total, amount)
  @items.push(Item { charge, amount })
}
