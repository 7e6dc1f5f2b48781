// Counts the stencils that a run can reuse, and those that it has to buy. Paste is printed on whole
// panels, so that depends on the panel.

import ./assembly { count_sides }
import ./numbers { Count, Money }
import ./stock { Stencil, Stock }

// The sides of a board that need a stencil, and the price of one.
pub data Stencils { needs_top: Bool, needs_bottom: Bool, price: Money }

// What a run on this panel pays for the stencils that it needs and the customer doesn't have.
pub spec fn exact_stencils(stencils: Stencils, panel: Text, have: Stock) -> Int {
  lacks_top = stencils.needs_top and not have.stencils.has(Stencil { side: :top, panel })
  lacks_bottom = stencils.needs_bottom and not have.stencils.has(Stencil { side: :bottom, panel })
  each = stencils.price.units
  (if lacks_top { each } else { 0 }) + if lacks_bottom { each } else { 0 }
}

internal fn Stencils.reused_on(self, panel: Str, have: Stock) -> Count {
  count_sides(
    @needs_top and have.stencils.has(Stencil { side: :top, panel }),
    @needs_bottom and have.stencils.has(Stencil { side: :bottom, panel }),
  )
}

// This is wide, so that a run isn't refused for the price of stencils that it wouldn't buy.
internal fn Stencils.cents_on(self, panel: Str, have: Stock) -> i128 {
  claim result == exact_stencils(self, panel, have)

  i128(@price.units) * (count_sides(@needs_top, @needs_bottom) - @reused_on(panel, have))
}
