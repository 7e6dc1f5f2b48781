// Works out which stencils a run has to buy, and what they cost. Paste is printed on whole panels,
// so that depends on the panel.

import ./assembly { Work }
import ./numbers { Count, Money }
import ./stock { Side, Stencil, Stock }

// A run needs a stencil, at this price, for each side that has surface work.
pub data StencilNeed { surface: Work, price: Money }

pub const no_stencil_need = StencilNeed {
  surface: Work { joints: 0, soldering: 0, sides: 0, has_top: false, has_bottom: false },
  price: 0,
}

// What a run on this panel pays for the stencils that it needs and the customer doesn't have.
pub spec fn exact_stencils(need: StencilNeed, panel: Text, have: Stock) -> Int {
  Work { has_top, has_bottom, .. } = need.surface
  lacks_top = has_top and not have.stencils.has(Stencil { side: :top, panel })
  lacks_bottom = has_bottom and not have.stencils.has(Stencil { side: :bottom, panel })
  each = need.price.units
  (if lacks_top { each } else { 0 }) + if lacks_bottom { each } else { 0 }
}

// Returns the stencil that a run on this panel has to buy for one side, if it has to buy one.
internal fn new_stencil(side: Side, surface: Work, panel: Str, have: Stock) -> Stencil? {
  is_needed = if side == :top { surface.has_top } else { surface.has_bottom }
  if not is_needed { return none }
  stencil = Stencil { side, panel }
  if have.stencils.has(stencil) { none } else { stencil }
}

internal fn StencilNeed.count_to_buy(self, panel: Str, have: Stock) -> Count {
  Side.all.count(side => new_stencil(side, @surface, panel, have) is not none)
}

// This is wide, so that a run isn't refused for the price of stencils that it wouldn't buy.
internal fn StencilNeed.cents_on(self, panel: Str, have: Stock) -> i128 {
  claim result == exact_stencils(self, panel, have)

  i128(@price.units) * @count_to_buy(panel, have)
}
