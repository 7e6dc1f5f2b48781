// Works out what a customer will have once a run is made.

import ./fabrication { PanelPrice }
import ./numbers { add }
import ./ordinary
import ./pricing { Plan }
import ./purchasing { Purchase, exact_used, fits_lot }
import ./stencils { new_stencil }
import ./stock { Lots, Side, Stencil, Stock, Tooling, lots_of }

// Whether a purchase's lot and its order have the parts that the run uses.
spec fn can_supply(purchase: Purchase, lots: Lots) -> Bool {
  fits_lot(purchase, lots)
    and purchase.mine + purchase.bought >= exact_used(purchase)
    and (purchase.offer is not none or purchase.bought == 0)
}

spec fn held_in(lots: Lots, packaging: Text) -> Int { lots.get(packaging) else 0 }

// How much a run adds to the lot in one packaging, less what it takes.
spec fn change_in(packaging: Text, purchase: Purchase) -> Int {
  leftover = purchase.mine + purchase.bought - exact_used(purchase)
  added = if purchase.offer?.packaging == packaging { leftover } else { 0 }
  added - if purchase.lot == packaging { purchase.mine } else { 0 }
}

// Whether each lot changes by just that, none is empty, and no part appears or vanishes.
spec fn are_left(after: Lots, before: Lots, purchase: Purchase) -> Bool {
  (every packaging: Text {
    held_in(after, packaging) == held_in(before, packaging) + change_in(packaging, purchase)
  })
    and (every _, held in after { held > 0 })
    and before.values().sum() + purchase.bought == exact_used(purchase) + after.values().sum()
}

fn lots_after(take lots: Lots, purchase: Purchase) -> Lots {
  proved require can_supply(purchase, lots)
  claim if succeeds { are_left(result, old lots, purchase) }
  claim if ordinary.lots(old lots) and ordinary.purchase(purchase) { succeeds }

  if purchase.lot is some(name) { lots[name] -= purchase.mine }
  if purchase.offer is some(offer) {
    leftover = purchase.bought - (purchase.need.placed - purchase.mine + purchase.spares)
    lots[offer.packaging] = add(lots.get(offer.packaging) else 0, leftover)
  }

  lots.retain((_, held) => held > 0)
  lots
}

// Whether these are the lots that are left of each part, with no other part and none without lots.
spec fn are_parts_left(
  parts: Map<Text, Lots>,
  have: Stock,
  purchases: Map<Text, Purchase>,
) -> Bool {
  (every name, lots in parts { purchases.has(name) and not lots.is_empty() })
    and every name, purchase in purchases {
      are_left(parts.get(name) else Map(), lots_of(have, name), purchase)
    }
}

fn parts_after(have: Stock, purchases: Map<Text, Purchase>) -> Map<Text, Lots> {
  proved require every name, purchase in purchases { can_supply(purchase, lots_of(have, name)) }
  claim if succeeds { are_parts_left(result, have, purchases) }
  claim if ordinary.stock(have) and every _, purchase in purchases { ordinary.purchase(purchase) } {
    succeeds
  }

  var parts = Map<Text, Lots>()
  for name, purchase in purchases {
    invariant every done, lots in parts {
      purchases.has(done) and not _rest.has(done) and not lots.is_empty()
    }

    invariant every done, order in purchases {
      _rest.has(done) or are_left(parts.get(done) else Map(), lots_of(have, done), order)
    }

    lots = lots_after(have.lots(name), purchase)
    if not lots.is_empty() { parts[name] = lots }
  }

  parts
}

spec fn is_made_with(plan: Plan, tooling: Tooling) -> Bool {
  made = plan.fabrication
  tooling.class == made.class
    and tooling.panel == made.price.panel
    and tooling.layers == made.price.layers
}

spec fn prints_with(plan: Plan, stencil: Stencil) -> Bool {
  stencil.panel == plan.fabrication.price.panel
    and if stencil.side == :top { plan.surface.has_top } else { plan.surface.has_bottom }
}

// Whether `after` is what the customer had, less the parts used, plus the run's tooling, stencils
// and leftover parts.
pub spec fn is_after(after: Stock, have: Stock, plan: Plan) -> Bool {
  (every tooling: Tooling {
    after.tooling.has(tooling) == (have.tooling.has(tooling) or is_made_with(plan, tooling))
  })
    and (every stencil: Stencil {
      after.stencils.has(stencil) == (have.stencils.has(stencil) or prints_with(plan, stencil))
    })
    and are_parts_left(after.parts, have, plan.purchases)
}

pub fn stock_after(have: Stock, plan: Plan) -> Stock {
  proved require every name, purchase in plan.purchases {
    can_supply(purchase, lots_of(have, name))
  }

  claim if succeeds { is_after(result, have, plan) }
  claim if ordinary.stock(have) and ordinary.plan(plan) { succeeds }

  PanelPrice { panel, layers, .. } = plan.fabrication.price
  var tooling = copy have.tooling, stencils = copy have.stencils
  tooling.add(Tooling { class: plan.fabrication.class, panel, layers })
  for side in Side.all {
    if new_stencil(side, plan.surface, panel, have) is some(bought) { stencils.add(bought) }
  }

  Stock { tooling, stencils, parts: parts_after(have, plan.purchases) }
}
