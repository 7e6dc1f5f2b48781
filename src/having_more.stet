// Proves that having more never raises a total. The idea is that a customer with more could always
// make the same choices as one with less, and their own are no dearer than those.

part of rules

// Whether `more` has all the tooling, stencils and lots of `less`, with no lot smaller.
pub spec fn has_all(more: Stock, less: Stock) -> Bool {
  (every tooling in less.tooling { more.tooling.has(tooling) })
    and (every stencil in less.stencils { more.stencils.has(stencil) })
    and every name, lots in less.parts { has_all_lots(lots_of(more, name), lots) }
}

spec fn has_all_lots(more: Lots, less: Lots) -> Bool {
  every packaging, held in less { more.get(packaging) is some(larger) and larger >= held }
}

pub proof fn more_costs_no_more(rich: Quote, richer: Job, poor: Quote, job: Job, factory: Factory) {
  require is_same_work(richer, job), has_all(richer.have, job.have)
  require is_sound(rich, richer, factory),
    is_sound(poor, job, factory),
    rich.quantity == poor.quantity
  claim rich.total <= poor.total

  more_tooling_and_stencils_cost_no_more(
    rich.fabrication,
    richer.have,
    poor.fabrication,
    job.have,
    factory.fabrication,
    job.board,
    stencil_need_of(plan_of(poor), factory),
    poor.quantity,
  )
  more_parts_cost_no_more(
    rich.purchases, richer.have, poor.purchases, job.have, job.parts, factory.assembly,
    poor.quantity,
  )
  total_is_no_higher(plan_of(rich), richer, plan_of(poor), job, factory)
}

proof fn more_tooling_and_stencils_cost_no_more(
  rich: Fabrication,
  more: Stock,
  poor: Fabrication,
  less: Stock,
  shop: BoardShop,
  board: Board,
  stencil_need: StencilNeed,
  quantity: Positive,
) {
  require is_cheapest(rich, shop, board, stencil_need, more, quantity),
    makes_run(poor, shop, board, less, quantity),
    has_all(more, less)
  claim exact_cost_with_stencils(rich, stencil_need, more)
    <= exact_cost_with_stencils(poor, stencil_need, less)

  // The same class and panel would do, and their tooling and stencils might now be free.
  tooling = Tooling { class: poor.class, panel: poor.price.panel, layers: poor.price.layers }
  is_tooling_reused = more.tooling.has(tooling)
  prove makes_run(Fabrication { ..poor, is_tooling_reused }, shop, board, more, quantity)
}

proof fn more_parts_cost_no_more(
  rich: Map<Text, Purchase>,
  more: Stock,
  poor: Map<Text, Purchase>,
  less: Stock,
  parts: Map<Text, Part>,
  line: AssemblyLine,
  quantity: Positive,
) {
  require is_best_supply(rich, parts, more, line, quantity),
    is_best_supply(poor, parts, less, line, quantity),
    has_all(more, less)
  claim exact_supply(rich.values(), line) <= exact_supply(poor.values(), line)

  // The same lots and orders would do, since no lot is smaller.
  prove supplies_all(poor.values(), parts, more, line, quantity)
}
