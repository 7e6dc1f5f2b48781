// Works out what a customer will have once a run is made.

import ./pricing { Plan }
import ./numbers { add }
import ./purchasing { Purchase }
import ./stock { Lots, Stock, Tooling }

fn lots_after(take lots: Lots, purchase: Purchase) -> Lots {
  if purchase.lot is some(name) { lots[name] -= purchase.mine }
  if purchase.offer is some(offer) {
    leftover = purchase.bought - (purchase.need.placed - purchase.mine + purchase.spares)
    lots[offer.packaging] = add(lots.get(offer.packaging) else 0, leftover)
  }

  lots.retain((_, held) => held > 0)
  lots
}

fn parts_after(have: Stock, purchases: Map<Text, Purchase>) -> Map<Text, Lots> {
  var parts = Map<Text, Lots>()
  for name, purchase in purchases {
    lots = lots_after(have.lots(name), purchase)
    if not lots.is_empty() { parts[name] = lots }
  }

  parts
}

pub fn stock_after(have: Stock, plan: Plan) -> Stock {
  var tooling = copy have.tooling, stencils = copy have.stencils
  tooling.add(Tooling { class: plan.fabrication.class, panel: plan.fabrication.price.panel })
  if plan.surface.has_top { stencils.add(:top) }
  if plan.surface.has_bottom { stencils.add(:bottom) }
  Stock { tooling, stencils, parts: parts_after(have, plan.purchases) }
}
