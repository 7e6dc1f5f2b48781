// Says what a right quote is, for the claims on `quote`. None of this runs, and it calls none of
// the code that works out a price, so that a slip there can't change both.

part fewer_boards, having_more, lower_total, next_have, total_fits

import ./after { is_after }
import ./assembly { AssemblyLine, Part, Work, is_listed, is_work, part_lacks }
import ./bill { Charge, Line }
import ./fabrication {
  Board, BoardShop, Fabrication, exact_cost_with_stencils, exact_tooling, is_cheapest, makes_run,
}
import ./handling { exact_handling }
import ./lookup { Unlisted }
import ./numbers { Money, Percent, Positive, exact_percent, exact_price, is_nearest_share }
import ./ordinary
import ./purchasing { Need, Purchase, exact_outlay, exact_used, lists_lots }
import ./pricing { Factory, Job, Plan, Quote, Rush }
import ./stencils { StencilNeed }
import ./stock { Lots, Stencil, Stock, Tooling, lots_of }
import ./supply {
  Supply, exact_supply, has_forgone_saving, is_best_supply, runs_short, supplies, supplies_all,
}

// What holds of every quote. Each cost is on its own line of the right bill, with no other lines.
pub spec fn is_sound(run: Quote, job: Job, factory: Factory) -> Bool {
  plan = plan_of(run)
  is_planned(plan, job, factory)
    and run.one_time.lines() == one_time_lines(plan, job, factory)
    and run.per_board.lines() == per_board_lines(plan, job, factory)
    and run.total.units == (run.one_time.items + run.per_board.items).sum(item => item.amount.units)
    and run.total.units == exact_total(plan, job, factory)
    and is_nearest_share(run.average, run.total, run.quantity)
    and is_after(run.after, job.have, plan)
}

pub spec fn gives_forgone_saving(run: Quote, job: Job, line: AssemblyLine) -> Bool {
  supply = Supply { purchases: run.purchases, forgone_saving: run.forgone_saving }
  has_forgone_saving(supply, job.parts, job.have, line, run.quantity)
}

spec fn plan_of(run: Quote) -> Plan {
  Quote { quantity, fabrication, surface, through_hole, reused_stencils, purchases, .. } = run
  Plan { quantity, fabrication, surface, through_hole, reused_stencils, purchases }
}

// The bare boards with their stencils, and the parts, are the cheapest that will do, and all the
// work is counted.
pub spec fn is_planned(plan: Plan, job: Job, factory: Factory) -> Bool {
  stencil_need = stencil_need_of(plan, factory)
  is_cheapest(
    plan.fabrication, factory.fabrication, job.board, stencil_need, job.have, plan.quantity,
  )
    and is_best_supply(plan.purchases, job.parts, job.have, factory.assembly, plan.quantity)
    and is_work(plan.surface, job.parts.values(), factory.assembly, :surface)
    and is_work(plan.through_hole, job.parts.values(), factory.assembly, :through_hole)
    and plan.reused_stencils == reusable_stencils(plan, job.have)
}

spec fn stencil_need_of(plan: Plan, factory: Factory) -> StencilNeed {
  StencilNeed { surface: plan.surface, price: factory.assembly.stencil }
}

// A stencil is reused if the customer has it for the run's panel, and its side has surface parts.
spec fn reusable_stencils(plan: Plan, have: Stock) -> Int {
  Work { has_top, has_bottom, .. } = plan.surface
  panel = plan.fabrication.price.panel
  top = if has_top and have.stencils.has(Stencil { side: :top, panel }) { 1 } else { 0 }
  bottom = if has_bottom and have.stencils.has(Stencil { side: :bottom, panel }) { 1 } else { 0 }
  top + bottom
}

// Whatever lines the bills have, a customer pays once for the work, the purchases, any handling and
// the rush, and for nothing else.
pub spec fn exact_total(plan: Plan, job: Job, factory: Factory) -> Int {
  work = all_work(plan, job, factory)
  unrushed = work + exact_supply(plan.purchases.values(), factory.assembly)
  rush = rush_of(job, factory) else return unrushed
  unrushed + rush.fee.units + exact_percent(rush.percent, work)
}

// The factory's work is what a rush's percentage applies to. It leaves out parts, loading and
// handling.
spec fn all_work(plan: Plan, job: Job, factory: Factory) -> Int {
  one_time_work(plan, job, factory)
    + making_work(plan)
    + job.tests.keys().sum(name => test_cost(name, factory, plan.quantity))
}

spec fn one_time_work(plan: Plan, job: Job, factory: Factory) -> Int {
  setup_work(plan, factory.assembly) + job.tests.keys().sum(name => test_setup_cost(name, factory))
}

pub spec fn setup_work(plan: Plan, line: AssemblyLine) -> Int {
  exact_tooling(plan.fabrication)
    + stencil_cost(plan, line)
    + line.surface_setup.units * plan.surface.sides
    + line.through_hole_setup.units * plan.through_hole.sides
}

pub spec fn stencil_cost(plan: Plan, line: AssemblyLine) -> Int {
  line.stencil.units * (plan.surface.sides - plan.reused_stencils)
}

pub spec fn making_work(plan: Plan) -> Int {
  plan.fabrication.panels_cost.units
    + exact_price(plan.surface.soldering, plan.quantity)
    + exact_price(plan.through_hole.soldering, plan.quantity)
}

pub spec fn one_time_lines(plan: Plan, job: Job, factory: Factory) -> [Line] {
  unrushed = setup_lines(plan, factory.assembly) + test_setup_lines(job.tests.keys(), factory)
  rush = rush_of(job, factory) else return unrushed
  on_one_time = exact_percent(rush.percent, one_time_work(plan, job, factory))
  unrushed + [(:rush, rush.fee.units + on_one_time)]
}

pub spec fn per_board_lines(plan: Plan, job: Job, factory: Factory) -> [Line] {
  unrushed = making_lines(plan) + test_lines(job.tests.keys(), factory, plan.quantity)
  rush = rush_of(job, factory) else return unrushed
  on_one_time = exact_percent(rush.percent, one_time_work(plan, job, factory))
  unrushed + [(:rush, exact_percent(rush.percent, all_work(plan, job, factory)) - on_one_time)]
}

pub spec fn setup_lines(plan: Plan, line: AssemblyLine) -> [Line] {
  [
    (:tooling, exact_tooling(plan.fabrication)),
    (:stencils, stencil_cost(plan, line)),
    (:surface_setup, line.surface_setup.units * plan.surface.sides),
    (:through_hole_setup, line.through_hole_setup.units * plan.through_hole.sides),
    (:loading, plan.purchases.values().sum(purchase => purchase.loading.units)),
    (:handling, exact_handling(plan.purchases.values(), line)),
  ]
}

pub spec fn making_lines(plan: Plan) -> [Line] {
  purchases = plan.purchases.values()
  [
    (:panels, plan.fabrication.panels_cost.units),
    (:placed_parts, purchases.sum(placed_cost)),
    (:spare_parts, purchases.sum(spare_cost)),
    (:leftover_parts, purchases.sum(leftover_cost)),
    (:surface_soldering, exact_price(plan.surface.soldering, plan.quantity)),
    (:through_hole_soldering, exact_price(plan.through_hole.soldering, plan.quantity)),
  ]
}

// What it costs to have this many of a part. The customer's own count first, and are free.
spec fn cost_of_first(count: Int, purchase: Purchase) -> Int {
  offer = purchase.offer else return 0
  if count <= purchase.mine { 0 } else { exact_price(offer.each, count - purchase.mine) }
}

pub spec fn placed_cost(purchase: Purchase) -> Int { cost_of_first(purchase.need.placed, purchase) }

pub spec fn spare_cost(purchase: Purchase) -> Int {
  cost_of_first(exact_used(purchase), purchase) - placed_cost(purchase)
}

pub spec fn leftover_cost(purchase: Purchase) -> Int {
  purchase.cost.units - placed_cost(purchase) - spare_cost(purchase)
}

pub spec fn test_setup_lines(tests: [Text], factory: Factory) -> [Line] {
  tests.map(name => (Charge.test_setup(name), test_setup_cost(name, factory)))
}

pub spec fn test_lines(tests: [Text], factory: Factory, quantity: Int) -> [Line] {
  tests.map(name => (Charge.test(name), test_cost(name, factory, quantity)))
}

pub spec fn test_setup_cost(name: Text, factory: Factory) -> Int {
  if factory.tests.get(name) is some(price) { price.setup.units } else { 0 }
}

pub spec fn test_cost(name: Text, factory: Factory, quantity: Int) -> Int {
  if factory.tests.get(name) is some(price) { price.per_board.units * quantity } else { 0 }
}

spec fn rush_of(job: Job, factory: Factory) -> Rush? { factory.rushes.get(try job.rush) }

// Whether each part has an offer, or else a lot that covers the run, at each of the job's
// quantities.
pub spec fn has_enough_parts(job: Job, factory: Factory) -> Bool {
  every quantity in job.quantities {
    every name, part in job.parts {
      not runs_short(part, lots_of(job.have, name), factory.assembly, quantity)
    }
  }
}

// Whether the job really uses a name that the factory doesn't list.
pub spec fn is_missing(missing: Unlisted, job: Job, factory: Factory) -> Bool {
  stock_lacks(job.have, missing, factory) or match missing.kind {
    :class | :panel => false
    :package | :packaging => any _, part in job.parts {
      part_lacks(part, missing, factory.assembly)
    }
    :test => job.tests.has(missing.name) and not factory.tests.has(missing.name)
    :rush => job.rush == missing.name and not factory.rushes.has(missing.name)
  }
}

// Whether `missing` names something in a stock that the factory doesn't list.
pub spec fn stock_lacks(have: Stock, missing: Unlisted, factory: Factory) -> Bool {
  shop = factory.fabrication
  match missing.kind {
    :class => not shop.classes.has(missing.name)
      and any tooling in have.tooling { tooling.class == missing.name }
    :panel => not shop.panels.has(missing.name)
      and ((any tooling in have.tooling { tooling.panel == missing.name })
        or any stencil in have.stencils { stencil.panel == missing.name })
    :packaging => not factory.assembly.packagings.has(missing.name)
      and any _, lots in have.parts { lots.has(missing.name) }
    :package | :test | :rush => false
  }
}

// Whether the factory lists every name that the job uses.
pub spec fn is_all_listed(job: Job, factory: Factory) -> Bool {
  lists_services(job, factory)
    and lists_stock(job.have, factory)
    and every _, part in job.parts { is_listed(part, factory.assembly) }
}

// Whether it lists every name in a stock.
pub spec fn lists_stock(have: Stock, factory: Factory) -> Bool {
  shop = factory.fabrication
  (every _, lots in have.parts { lists_lots(lots, factory.assembly.packagings) })
    and (every stencil in have.stencils { shop.panels.has(stencil.panel) })
    and every tooling in have.tooling {
      shop.classes.has(tooling.class) and shop.panels.has(tooling.panel)
    }
}

// Whether it lists the job's tests and its rush.
pub spec fn lists_services(job: Job, factory: Factory) -> Bool {
  (every name in job.tests { factory.tests.has(name) })
    and if job.rush is some(name) { factory.rushes.has(name) } else { true }
}
