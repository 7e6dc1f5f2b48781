// Says what a right quote is, for the claims on `quote`. None of this runs, and it calls none of
// the code that works out a price, so that a slip there can't change both.

part fewer_boards

import ./assembly {
  AssemblyLine, Part, are_best_buys, is_best_buy, is_listed, is_work, part_lacks, supplies,
}
import ./bill { Charge, Line }
import ./fabrication { Board, BoardShop, Fabrication, exact_cost, is_cheapest, makes_run }
import ./lookup { Unlisted }
import ./numbers { Money, Percent, Positive, exact_percent, exact_price, is_nearest_share }
import ./purchasing { Purchase, exact_outlay }
import ./quote { Factory, Job, Quote, Rush }

// What holds of every quote.
pub spec fn is_sound(run: Quote, job: Job, factory: Factory) -> Bool {
  is_planned(run, job, factory)
    and is_itemized(run, job, factory)
    and adds_up(run)
    and run.total.units == exact_total(run, job, factory)
}

// The bare boards and the parts are the cheapest that will do, and all the work is counted.
pub spec fn is_planned(run: Quote, job: Job, factory: Factory) -> Bool {
  is_cheapest(run.fabrication, factory.fabrication, job.board, run.quantity)
    and are_best_buys(run.purchases, job.parts, factory.assembly, run.quantity)
    and is_work(run.surface, job.parts.values(), factory.assembly, :surface)
    and is_work(run.through_hole, job.parts.values(), factory.assembly, :through_hole)
}

// Each cost is on its own line of the right bill, and there are no other lines.
pub spec fn is_itemized(run: Quote, job: Job, factory: Factory) -> Bool {
  run.one_time.lines() == one_time_lines(run, job, factory)
    and run.per_board.lines() == per_board_lines(run, job, factory)
}

// The total is the sum of the items, and the average is the nearest cent to each board's share.
pub spec fn adds_up(run: Quote) -> Bool {
  run.total.units == (run.one_time.items + run.per_board.items).sum(item => item.amount.units)
    and is_nearest_share(run.average, run.total, run.quantity)
}

spec fn one_time_lines(run: Quote, job: Job, factory: Factory) -> [Line] {
  line = factory.assembly
  making: [Line] = [
    (:tooling, run.fabrication.price.tooling.units),
    (:stencils, line.stencil.units * run.surface.sides),
    (:surface_setup, line.surface_setup.units * run.surface.sides),
    (:through_hole_setup, line.through_hole_setup.units * run.through_hole.sides),
    (:loading, run.purchases.values().sum(purchase => purchase.loading.units)),
  ]
  unrushed = making + test_setup_lines(job.tests.keys(), factory)
  rush = rush_of(job, factory) else return unrushed
  unrushed
    + [(:rush, rush.fee.units + exact_percent(rush.percent, one_time_work(run, job, factory)))]
}

spec fn per_board_lines(run: Quote, job: Job, factory: Factory) -> [Line] {
  purchases = run.purchases.values()
  making: [Line] = [
    (:panels, run.fabrication.panels_cost.units),
    (:placed_parts, purchases.sum(placed_cost)),
    (:spare_parts, purchases.sum(spare_cost)),
    (:leftover_parts, purchases.sum(leftover_cost)),
    (:surface_soldering, exact_price(run.surface.soldering, run.quantity)),
    (:through_hole_soldering, exact_price(run.through_hole.soldering, run.quantity)),
  ]
  unrushed = making + test_lines(job.tests.keys(), factory, run.quantity)
  rush = rush_of(job, factory) else return unrushed
  on_one_time = exact_percent(rush.percent, one_time_work(run, job, factory))
  unrushed + [(:rush, exact_percent(rush.percent, all_work(run, job, factory)) - on_one_time)]
}

pub spec fn placed_cost(purchase: Purchase) -> Int {
  exact_price(purchase.offer.each, purchase.need.placed)
}

pub spec fn spare_cost(purchase: Purchase) -> Int {
  exact_price(purchase.offer.each, purchase.need.placed + purchase.spares) - placed_cost(purchase)
}

pub spec fn leftover_cost(purchase: Purchase) -> Int {
  purchase.cost.units - placed_cost(purchase) - spare_cost(purchase)
}

pub spec fn test_setup_lines(tests: [Text], factory: Factory) -> [Line] {
  tests.map(name => (Charge.test_setup(name), test_setup_cost(name, factory)))
}

pub spec fn test_lines(tests: [Text], factory: Factory, quantity: Int) -> [Line] {
  tests.map(name => (Charge.test(name), test_cost(name, factory, quantity)))
}

pub spec fn test_setup_cost(name: Text, factory: Factory) -> Int {
  if factory.tests.get(name) is some(price) { price.setup.units } else { 0 }
}

pub spec fn test_cost(name: Text, factory: Factory, quantity: Int) -> Int {
  if factory.tests.get(name) is some(price) { price.per_board.units * quantity } else { 0 }
}

spec fn rush_of(job: Job, factory: Factory) -> Rush? { factory.rushes.get(try job.rush) }

// The factory's work is what a rush's percentage applies to. It leaves out parts and loading.
pub spec fn one_time_work(run: Quote, job: Job, factory: Factory) -> Int {
  line = factory.assembly
  run.fabrication.price.tooling.units
    + (line.stencil.units + line.surface_setup.units) * run.surface.sides
    + line.through_hole_setup.units * run.through_hole.sides
    + job.tests.keys().sum(name => test_setup_cost(name, factory))
}

pub spec fn all_work(run: Quote, job: Job, factory: Factory) -> Int {
  one_time_work(run, job, factory)
    + run.fabrication.panels_cost.units
    + exact_price(run.surface.soldering, run.quantity)
    + exact_price(run.through_hole.soldering, run.quantity)
    + job.tests.keys().sum(name => test_cost(name, factory, run.quantity))
}

// Whatever lines the bills have, a customer pays once for the work, the purchases and the rush, and
// for nothing else.
pub spec fn exact_total(run: Quote, job: Job, factory: Factory) -> Int {
  work = all_work(run, job, factory)
  unrushed = work + run.purchases.values().sum(exact_outlay)
  rush = rush_of(job, factory) else return unrushed
  unrushed + rush.fee.units + exact_percent(rush.percent, work)
}

// Whether the job really uses a name that the factory doesn't list.
pub spec fn is_missing(missing: Unlisted, job: Job, factory: Factory) -> Bool {
  match missing.kind {
    :package | :packaging => any _, part in job.parts {
      part_lacks(part, missing, factory.assembly)
    }
    :test => job.tests.has(missing.name) and not factory.tests.has(missing.name)
    :rush => job.rush == missing.name and not factory.rushes.has(missing.name)
  }
}

// Whether the factory lists every name that the job uses.
pub spec fn is_all_listed(job: Job, factory: Factory) -> Bool {
  (every _, part in job.parts { is_listed(part, factory.assembly) })
    and (every name in job.tests { factory.tests.has(name) })
    and if job.rush is some(name) { factory.rushes.has(name) } else { true }
}
