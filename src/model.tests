// Compares whole quotes with a slow model of the pricing rules. It counts up where the library
// divides, and it calls none of the library's functions.

import json
import ../pcb_quote { quote }
import ./assembly { AssemblyLine, Mount, Part, Work }
import ./bill { Charge, Item }
import ./fabrication { Board, BoardShop, Fabrication, NoClass }
import ./numbers { Length, Money, Positive, UnitPrice }
import ./panels { Layout, Outline, Panel }
import ./pricing { Factory, Job, Plan, Rush }
import ./purchasing { Need, Offer, Purchase }
import ./samples { Few, Sample, up_to_forty }
import ./stock { Lots, Side, Stencil, Stock, Tooling }
import ./supply { TooFew }

fn rounded_up(amount: Int, unit: Int) -> Int {
  amount / unit + if amount % unit > 0 { 1 } else { 0 }
}

// Lays boards down one after another until the next would cross the border.
fn lay_down(board: Length, span: Length, panel: Panel) -> Int {
  var count = 0, edge = panel.border.units
  while edge + board.units <= span.units - panel.border.units {
    count += 1
    edge += board.units + panel.gap.units
  }

  count
}

fn lay_out(across: Length, down: Length, panel: Panel, is_rotated: Bool) -> Layout {
  columns = lay_down(across, panel.width, panel)
  rows = lay_down(down, panel.height, panel)
  Layout { columns, rows, is_rotated, boards: columns * rows }
}

fn fullest_layout(size: Outline, panel: Panel) -> Layout {
  upright = lay_out(size.width, size.height, panel, is_rotated: false)
  rotated = lay_out(size.height, size.width, panel, is_rotated: true)
  if upright.boards >= rotated.boards { upright } else { rotated }
}

// Every way to make the bare boards, in the order that settles a tie.
pub fn ways_to_make(
  board: Board,
  have: Stock,
  shop: BoardShop,
  quantity: Int,
) -> List<Fabrication> {
  var ways = List<Fabrication>()
  for name, class in shop.classes {
    if class.smallest.trace > board.smallest.trace
        or class.smallest.spacing > board.smallest.spacing
        or class.smallest.drill > board.smallest.drill
        or board.processes.any(process => not class.processes.has(process)) {
      continue
    }

    for price in class.prices.filter(row => row.layers == board.layers) {
      layout = fullest_layout(board.size, shop.panels[price.panel])
      if layout.boards == 0 { continue }
      panels = rounded_up(quantity, layout.boards)
      panels_cost = Money.units(panels * price.per_panel.units)
      is_tooling_reused = have.tooling.any(mine => {
        mine.class == name and mine.panel == price.panel and mine.layers == board.layers
      })

      ways.push(Fabrication { class: name, price, is_tooling_reused, layout, panels, panels_cost })
    }
  }

  ways
}

fn tooling_charge(way: Fabrication) -> Money {
  if way.is_tooling_reused { 0 } else { way.price.tooling }
}

fn cheapest_order(part: Part, lots: Lots, line: AssemblyLine, quantity: Int) -> Purchase? {
  package = line.packages[part.package]
  placed = (part.top + part.bottom) * quantity
  var spares: Int = package.minimum_spares
  while spares * 10_000 < placed * package.spare_percent.units { spares += 1 }
  loads = if package.mount == :surface { min(part.top, 1) + min(part.bottom, 1) } else { 0 }
  need = Need { placed, spares, loads }

  // The ways are listed in the order that settles a tie.
  var ways = List<Purchase>()
  for lot, held in lots {
    way = loaded(need, [lot], line)
    if held >= placed + way.spares {
      ways.push(Purchase { ..way, lot, mine: placed + way.spares })
    }
  }

  for offer in part.offers {
    ways.push(ordered(loaded(need, [offer.packaging], line), offer))
  }

  for lot, held in lots {
    for offer in part.offers {
      way = loaded(need, [lot, offer.packaging], line)
      ways.push(ordered(Purchase { ..way, lot, mine: held }, offer))
    }
  }

  ways.min_by(way => way.cost + way.loading)
}

fn loaded(need: Need, packagings: [Text], line: AssemblyLine) -> Purchase {
  var way = Purchase { need, spares: need.spares }
  for name in packagings {
    for _ in 0..need.loads {
      way.spares += line.packagings[name].lost
      way.loading += line.packagings[name].loading
    }
  }

  way
}

fn ordered(way: Purchase, offer: Offer) -> Purchase {
  var bought = 0
  while bought < offer.minimum or way.mine + bought < way.need.placed + way.spares {
    bought += offer.multiple
  }

  Purchase { ..way, offer, bought, cost: cost_of(bought, offer.each) }
}

fn handling_charge(orders: [Purchase], line: AssemblyLine) -> Money {
  if orders.sum(order => order.mine) == 0 { 0 } else { line.handling }
}

fn model_purchases(job: Job, line: AssemblyLine, quantity: Positive) -> Map<Text, Purchase> {
  var with_lots = Map<Text, Purchase>(), without_lots = Map<Text, Purchase>()
  for name, part in job.parts {
    with_lots[name] = cheapest_order(part, job.have.parts.get(name) else Map(), line, quantity)
      else fail TooFew { part: name, boards: quantity }
    if cheapest_order(part, Map(), line, quantity) is some(order) { without_lots[name] = order }
  }

  is_cheaper = invoiced(without_lots.values(), line) < invoiced(with_lots.values(), line)
  if without_lots.size == job.parts.size and is_cheaper { without_lots } else { with_lots }
}

fn invoiced(orders: [Purchase], line: AssemblyLine) -> Money {
  orders.sum(order => order.cost + order.loading) + handling_charge(orders, line)
}

pub fn count_work(job: Job, line: AssemblyLine, mount: Mount) -> Work {
  parts = job.parts.values().filter(part => line.packages[part.package].mount == mount)
  has_top = parts.any(part => part.top > 0)
  has_bottom = parts.any(part => part.bottom > 0)
  var work = Work { joints: 0, soldering: 0, sides: 0, has_top, has_bottom }
  if has_top { work.sides += 1 }
  if has_bottom { work.sides += 1 }
  for part in parts {
    for _ in 0..part.top + part.bottom {
      work.joints += part.pins
      work.soldering += line.packages[part.package].per_joint * part.pins
    }
  }

  work
}

pub fn stencils_for(surface: Work) -> List<Side> {
  Side.all.filter(side => if side == :top { surface.has_top } else { surface.has_bottom })
}

fn new_stencils(surface: Work, way: Fabrication, have: Stock) -> List<Stencil> {
  stencils_for(surface)
    .map(side => Stencil { side, panel: way.price.panel })
    .filter(needed => have.stencils.all(mine => mine != needed))
}

// Returns none if the board can't be made.
fn model_plan(job: Job, factory: Factory, quantity: Positive) -> Plan? {
  line = factory.assembly
  ways = ways_to_make(job.board, job.have, factory.fabrication, quantity)
  surface = count_work(job, line, :surface)
  best = try ways.min_by(way => {
    tooling_charge(way) + line.stencil * new_stencils(surface, way, job.have).size + way.panels_cost
  })

  Plan {
    quantity,
    fabrication: best,
    surface,
    through_hole: count_work(job, line, :through_hole),
    reused_stencils: surface.sides - new_stencils(surface, best, job.have).size,
    purchases: model_purchases(job, line, quantity),
  }
}

fn model_after(plan: Plan, have: Stock) -> Stock {
  Fabrication { class, price, .. } = plan.fabrication
  made = Tooling { class, panel: price.panel, layers: price.layers }
  var after = Stock {
    tooling: Set.of(have.tooling.keys() + [made]),
    stencils: Set.of(have.stencils.keys() + new_stencils(plan.surface, plan.fabrication, have)),
  }

  for name, order in plan.purchases {
    var lots = have.parts.get(name) else Map(), wanted = order.need.placed + order.spares
    if order.lot is some(lot) {
      taken = min(lots[lot], wanted)
      lots[lot] -= taken
      wanted -= taken
    }

    if order.offer is some(offer) {
      lots.get_or_insert(offer.packaging, 0) += order.bought - wanted
    }

    for lot, held in lots {
      if held != 0 { after.parts.get_or_insert(name, Map())[lot] = held }
    }
  }

  after
}

// Returns the items of the one-time bill and of the per-board bill.
fn model_items(plan: Plan, job: Job, factory: Factory) -> (List<Item>, List<Item>) {
  line = factory.assembly
  orders = plan.purchases.values()
  loading = orders.sum(order => order.loading)
  handling = handling_charge(orders, line)
  placed = orders.sum(order => cost_after_mine(order.need.placed, order))
  needed = orders.sum(order => cost_after_mine(order.need.placed + order.spares, order))
  bought = orders.sum(order => order.cost)
  var one_time: List<Item> = [
    item(:tooling, tooling_charge(plan.fabrication)),
    item(:stencils, line.stencil * new_stencils(plan.surface, plan.fabrication, job.have).size),
    item(:surface_setup, line.surface_setup * plan.surface.sides),
    item(:through_hole_setup, line.through_hole_setup * plan.through_hole.sides),
    item(:loading, loading),
    item(:handling, handling),
  ]
  var per_board: List<Item> = [
    item(:panels, plan.fabrication.panels_cost),
    item(:placed_parts, placed),
    item(:spare_parts, needed - placed),
    item(:leftover_parts, bought - needed),
    item(:surface_soldering, cost_of(plan.quantity, plan.surface.soldering)),
    item(:through_hole_soldering, cost_of(plan.quantity, plan.through_hole.soldering)),
  ]

  for name in job.tests {
    one_time.push(item(:test_setup(name), factory.tests[name].setup))
    per_board.push(item(:test(name), factory.tests[name].per_board * plan.quantity))
  }

  if job.rush is some(name) {
    rush = factory.rushes[name]
    setups = sum_of(one_time) - loading - handling
    work = setups + sum_of(per_board) - bought
    one_time.push(item(:rush, rush.fee + surcharge(setups, rush)))
    per_board.push(item(:rush, surcharge(work, rush) - surcharge(setups, rush)))
  }

  (one_time, per_board)
}

fn item(charge: Charge, amount: Money) -> Item { Item { charge, amount } }

pub fn sum_of(items: [Item]) -> Money { items.sum(each => each.amount) }

fn cost_of(count: Int, price: UnitPrice) -> Money {
  Money.units(rounded_up(count * price.units, 1000))
}

fn cost_after_mine(count: Int, order: Purchase) -> Money {
  cost_of(count - min(count, order.mine), order.offer?.each else 0)
}

fn surcharge(work: Money, rush: Rush) -> Money {
  Money.units(rounded_up(work.units * rush.percent.units, 10_000))
}

type Many = Int where 41 <= it <= 1000

fn expect_as_modeled(job: Job, factory: Factory) {
  runs = quote(job, factory) catch e {
    match e {
      NoClass(_) => expect model_plan(job, factory, 1) is none
      TooFew(refusal) =>
        expect model_plan(job, factory, refusal.boards) fails TooFew(same) and same == refusal
      else => fail e
    }

    return
  }

  for run in runs {
    plan = model_plan(job, factory, run.quantity) else panic("this board can't be made")
    expect run.fabrication == plan.fabrication
    expect (run.surface, run.through_hole) == (plan.surface, plan.through_hole)
    expect run.reused_stencils == plan.reused_stencils
    expect run.purchases == plan.purchases

    // The order of the lots settles the next job's ties, and == would ignore it.
    expect json.encode(run.after) == json.encode(model_after(plan, job.have))

    (one_time, per_board) = model_items(plan, job, factory)
    expect (run.one_time.items, run.one_time.total) == (one_time, sum_of(one_time))
    expect (run.per_board.items, run.per_board.total) == (per_board, sum_of(per_board))
    expect run.total == sum_of(one_time + per_board)
    expect run.average.units == (2 * run.total.units + run.quantity) / (2 * run.quantity)
  }
}

test "quotes agree with the model" (sample: Sample, many: Many) {
  expect_as_modeled(sample.job(up_to_forty + [Int(many)]), sample.factory())
}

test "quotes and refusals agree with the model if a part has no offers" (
  sample: Sample,
  scarce: Few,
) {
  for quantity in up_to_forty {
    var job = sample.job([quantity])
    if edit job.parts.get("{scarce}") is some(part) { part.offers = [] }
    expect_as_modeled(job, sample.factory())
  }
}
