// Proves that ordering fewer boards never costs more in total. The idea is that a smaller run could
// always use a larger one's panels and purchases, and its own are no dearer than those.

part of rules

pub proof fn fewer_cost_no_more(few: Quote, many: Quote, job: Job, factory: Factory) {
  require is_sound(few, job, factory), is_sound(many, job, factory), few.quantity <= many.quantity
  claim few.total <= many.total

  boards_cost_no_more(
    few.fabrication,
    few.quantity,
    many.fabrication,
    many.quantity,
    factory.fabrication,
    job.board,
    stencil_need_of(plan_of(few), factory),
    job.have,
  )
  parts_cost_no_more(
    few.purchases, few.quantity, many.purchases, many.quantity, job.parts, job.have,
    factory.assembly,
  )
  total_is_no_higher(plan_of(few), job, plan_of(many), job, factory)
}

proof fn boards_cost_no_more(
  small: Fabrication,
  few: Positive,
  large: Fabrication,
  many: Positive,
  shop: BoardShop,
  board: Board,
  stencil_need: StencilNeed,
  have: Stock,
) {
  require is_cheapest(small, shop, board, stencil_need, have, few),
    makes_run(large, shop, board, have, many),
    few <= many
  claim exact_cost_with_stencils(small, stencil_need, have)
    <= exact_cost_with_stencils(large, stencil_need, have)

  // The larger run's way would do, without the panels that the smaller doesn't need.
  panels = (few + large.layout.boards - 1) / large.layout.boards
  cents = panels * large.price.per_panel.units
  trimmed = Fabrication { ..large, panels, panels_cost: Money.units(cents) }
  prove makes_run(trimmed, shop, board, have, few)
}

// A larger run's lot and order, put to a smaller need.
spec fn cut_down(large: Purchase, need: Need) -> Purchase {
  if not (need.spares <= large.need.spares <= large.spares) { return large }
  spares = large.spares - large.need.spares + need.spares
  Purchase { ..large, need, mine: min(large.mine, need.placed + spares), spares }
}

proof fn cut_down_supplies(
  small: Purchase,
  few: Positive,
  large: Purchase,
  many: Positive,
  part: Part,
  lots: Lots,
  line: AssemblyLine,
) {
  require supplies(small, part, lots, line, few),
    supplies(large, part, lots, line, many),
    few <= many
  claim supplies(cut_down(large, small.need), part, lots, line, few)
}

proof fn parts_cost_no_more(
  small: Map<Text, Purchase>,
  few: Positive,
  large: Map<Text, Purchase>,
  many: Positive,
  parts: Map<Text, Part>,
  have: Stock,
  line: AssemblyLine,
) {
  require is_best_supply(small, parts, have, line, few),
    is_best_supply(large, parts, have, line, many),
    few <= many
  claim exact_supply(small.values(), line) <= exact_supply(large.values(), line)

  // The larger run's lots and orders would do, and would pay no fee that it doesn't.
  trimmed =
    range_list(0, parts.size).map(at => cut_down(large.values()[at], small.values()[at].need))
  prove every at in 0..parts.size {
    supplies(trimmed[at], parts.values()[at], lots_of(have, parts.keys()[at]), line, few)
  } by {
    cut_down_supplies(
      small.values()[at],
      few,
      large.values()[at],
      many,
      parts.values()[at],
      lots_of(have, parts.keys()[at]),
      line,
    )
  }

  prove every at in 0..parts.size {
    exact_outlay(trimmed[at]) <= exact_outlay(large.values()[at])
      and trimmed[at].mine <= large.values()[at].mine
  }

  prove trimmed.sum(exact_outlay) <= large.values().sum(exact_outlay)
}
