// Compares whole quotes with a slow model of the pricing rules. It counts up where the library
// divides, and it calls none of the library's functions.

import json
import ../pcb_quote { quote }
import ./assembly { AssemblyLine, Mount, Package, Part, Work }
import ./bill { Charge, Item }
import ./fabrication { Board, BoardShop, Class, Fabrication, Features, NoClass, PanelPrice }
import ./numbers { Clearance, FeatureSize, Length, Money, Percent, Positive, UnitPrice }
import ./panels { Layout, Outline, Panel }
import ./pcb-quote/report { report }
import ./pricing { Factory, Job, Plan, Quote, Rush, TestPrice }
import ./purchasing { Need, Offer, Packaging, Purchase }
import ./stock { Lots, Side, Stencil, Stock, Tooling }
import ./supply { TooFew }

// The numbers are small, so that ties, exact fits and refusals are all common.
type Few = Int where 0 <= it <= 3
type Some = Int where 1 <= it <= 12
type Price = Int where 0 <= it <= 3000

data PanelSample { width: Some, height: Some, border: Few, gap: Few }

data ClassSample {
  trace: Few,
  spacing: Few,
  drill: Few,
  has_flex: Bool,
  prices: [(Price, Price); 3],
}

data OfferSample { is_reel: Bool, each: Price, minimum: Some, multiple: Some }

data PartSample {
  package: Few,
  pins: Some,
  sides: Sides,
  top: Some,
  bottom: Some,
  offer: OfferSample,
  other_offers: [OfferSample?; 3],
}

type Sides = top | bottom | both

// There's a flag for each class, panel and layer count, and lots for each part.
data StockSample { tooling: [Bool; 12], stencils: [StencilSample?; 4], lots: [[LotSample?; 2]; 4] }

data StencilSample { side: Side, panel: Int where 0 <= it <= 1 }

data LotSample { is_reel: Bool, tens: Int where 0 <= it <= 40, ones: Int where 0 <= it <= 9 }

data Sample {
  size: (Some, Some),
  smallest: (Few, Few, Few),
  needs_flex: Bool,
  has_four_layers: Bool,
  parts: [PartSample?; 4],
  wanted_tests: [Few?; 3],
  wanted_rush: Few?,
  have: StockSample?,
  panels: [PanelSample; 2],
  classes: [ClassSample; 3],
  packages: [(Mount, Price, Price, Few); 4],
  packagings: [(Price, Few); 2],
  charges: [Price; 3],
  handling: Price?,
  tests: [(Price, Price); 4],
  rushes: [(Price, Price); 4],
}

fn features(trace: Int, spacing: Int, drill: Int) -> Features {
  Features {
    trace: FeatureSize.units(trace),
    spacing: FeatureSize.units(spacing),
    drill: FeatureSize.units(drill),
  }
}

fn flex(is_listed: Bool) -> List<Text> {
  if is_listed { ["flex"] } else { [] }
}

fn PartSample.part(self) -> Part {
  Part {
    package: "{@package}",
    pins: @pins,
    top: if @sides == :bottom { 0 } else { @top },
    bottom: if @sides == :top { 0 } else { @bottom },
    offers: ([@offer] + @other_offers.filter_map(offer => offer)).map(offer => Offer {
      packaging: if offer.is_reel { "1" } else { "0" },
      each: UnitPrice.units(offer.each * 7),
      minimum: offer.minimum * offer.minimum,
      multiple: offer.multiple,
    }),
  }
}

fn StockSample.stock(self, parts: Map<Text, Part>) -> Stock {
  var have = Stock {}
  for stencil in @stencils.filter_map(stencil => stencil) {
    have.stencils.add(Stencil { side: stencil.side, panel: "{stencil.panel}" })
  }

  for at, is_owned in @tooling {
    if is_owned {
      layers: Positive = if at < 6 { 2 } else { 4 }
      have.tooling.add(Tooling { class: "{at / 2 % 3}", panel: "{at % 2}", layers })
    }
  }

  for at, lots in @lots {
    if not parts.has("{at}") { continue }
    for lot in lots.filter_map(lot => lot) {
      have.parts.get_or_insert("{at}", Map())[if lot.is_reel { "1" } else { "0" }] =
        lot.tens * 10 + lot.ones
    }
  }

  have
}

fn Sample.job(self, quantities: List<Int>) -> Job {
  var parts = Map<Text, Part>()
  for at, sample in @parts {
    if sample is some(part) { parts["{at}"] = part.part() }
  }

  Job {
    board: Board {
      size: Outline { width: Length.units(@size.0), height: Length.units(@size.1) },
      layers: if @has_four_layers { 4 } else { 2 },
      smallest: features(@smallest.0 + 2, @smallest.1 + 2, @smallest.2 + 2),
      processes: flex(@needs_flex),
    },
    parts,
    tests: Set.of(@wanted_tests.filter_map(at => Text("{try at}"))),
    rush: @wanted_rush.map(at => Text("{at}")),
    quantities: quantities.map(quantity => Positive(quantity)),
    have: @have.map(sample => sample.stock(parts)) else Stock {},
  }
}

fn ClassSample.class(self) -> Class {
  Class {
    smallest: features(@trace + 1, @spacing + 1, @drill + 1),
    processes: flex(@has_flex),
    prices: List.filled_by(3, at => PanelPrice {
      layers: if at == 2 { 4 } else { 2 },
      panel: "{at % 2}",
      tooling: Money.units(@prices[at].0),
      per_panel: Money.units(@prices[at].1),
    }),
  }
}

// Names the items "0", "1" and so on.
fn numbered<T: Owned + Copy>(items: [T]) -> Map<Text, T> {
  Map.of_pairs(List.filled_by(items.size, at => ("{at}", items[at])))
}

fn Sample.factory(self) -> Factory {
  charges = @charges.map(cents => Money.units(cents))
  Factory {
    fabrication: BoardShop {
      panels: numbered(@panels.map(panel => Panel {
        width: Length.units(panel.width * 2 + 8),
        height: Length.units(panel.height * 2 + 8),
        border: Clearance.units(panel.border),
        gap: Clearance.units(panel.gap),
      })),
      classes: numbered(@classes.map(class => class.class())),
    },
    assembly: AssemblyLine {
      stencil: charges[0],
      surface_setup: charges[1],
      through_hole_setup: charges[2],
      handling: Money.units(@handling else 0),
      packages: numbered(@packages.map(((mount, per_joint, percent, minimum_spares)) => Package {
        mount,
        per_joint: UnitPrice.units(per_joint),
        spare_percent: Percent.units(percent),
        minimum_spares,
      })),
      packagings: numbered(@packagings.map(((cents, lost)) => Packaging {
        loading: Money.units(cents),
        lost,
      })),
    },
    tests: numbered(@tests.map(((setup, per_board)) => TestPrice {
      setup: Money.units(setup),
      per_board: Money.units(per_board),
    })),
    rushes: numbered(@rushes.map(((fee, percent)) => Rush {
      fee: Money.units(fee),
      percent: Percent.units(percent * 7),
    })),
  }
}

fn rounded_up(amount: Int, unit: Int) -> Int {
  amount / unit + if amount % unit > 0 { 1 } else { 0 }
}

// Lays boards down one after another until the next would cross the border.
fn lay_down(board: Length, span: Length, panel: Panel) -> Int {
  var count = 0, edge = panel.border.units
  while edge + board.units <= span.units - panel.border.units {
    count += 1
    edge += board.units + panel.gap.units
  }

  count
}

fn lay_out(across: Length, down: Length, panel: Panel, is_rotated: Bool) -> Layout {
  columns = lay_down(across, panel.width, panel)
  rows = lay_down(down, panel.height, panel)
  Layout { columns, rows, is_rotated, boards: columns * rows }
}

fn fullest_layout(size: Outline, panel: Panel) -> Layout {
  upright = lay_out(size.width, size.height, panel, is_rotated: false)
  rotated = lay_out(size.height, size.width, panel, is_rotated: true)
  if upright.boards >= rotated.boards { upright } else { rotated }
}

// Every way to make the bare boards, in the order that settles a tie.
fn ways_to_make(board: Board, have: Stock, shop: BoardShop, quantity: Int) -> List<Fabrication> {
  var ways = List<Fabrication>()
  for name, class in shop.classes {
    if class.smallest.trace > board.smallest.trace
        or class.smallest.spacing > board.smallest.spacing
        or class.smallest.drill > board.smallest.drill
        or board.processes.any(process => not class.processes.has(process)) {
      continue
    }

    for price in class.prices.filter(row => row.layers == board.layers) {
      layout = fullest_layout(board.size, shop.panels[price.panel])
      if layout.boards == 0 { continue }
      panels = rounded_up(quantity, layout.boards)
      panels_cost = Money.units(panels * price.per_panel.units)
      is_tooling_reused = have.tooling.any(mine => {
        mine.class == name and mine.panel == price.panel and mine.layers == board.layers
      })

      ways.push(Fabrication { class: name, price, is_tooling_reused, layout, panels, panels_cost })
    }
  }

  ways
}

fn tooling_charge(way: Fabrication) -> Money {
  if way.is_tooling_reused { 0 } else { way.price.tooling }
}

fn cheapest_order(part: Part, lots: Lots, line: AssemblyLine, quantity: Int) -> Purchase? {
  package = line.packages[part.package]
  placed = (part.top + part.bottom) * quantity
  var spares: Int = package.minimum_spares
  while spares * 10_000 < placed * package.spare_percent.units { spares += 1 }
  loads = if package.mount == :surface { min(part.top, 1) + min(part.bottom, 1) } else { 0 }
  need = Need { placed, spares, loads }

  // The ways are listed in the order that settles a tie.
  var ways = List<Purchase>()
  for lot, held in lots {
    way = loaded(need, [lot], line)
    if held >= placed + way.spares {
      ways.push(Purchase { ..way, lot, mine: placed + way.spares })
    }
  }

  for offer in part.offers {
    ways.push(ordered(loaded(need, [offer.packaging], line), offer))
  }

  for lot, held in lots {
    for offer in part.offers {
      way = loaded(need, [lot, offer.packaging], line)
      ways.push(ordered(Purchase { ..way, lot, mine: held }, offer))
    }
  }

  ways.min_by(way => way.cost + way.loading)
}

fn loaded(need: Need, packagings: [Text], line: AssemblyLine) -> Purchase {
  var way = Purchase { need, spares: need.spares }
  for name in packagings {
    for _ in 0..need.loads {
      way.spares += line.packagings[name].lost
      way.loading += line.packagings[name].loading
    }
  }

  way
}

fn ordered(way: Purchase, offer: Offer) -> Purchase {
  var bought = 0
  while bought < offer.minimum or way.mine + bought < way.need.placed + way.spares {
    bought += offer.multiple
  }

  Purchase { ..way, offer, bought, cost: cost_of(bought, offer.each) }
}

fn handling_charge(orders: [Purchase], line: AssemblyLine) -> Money {
  if orders.sum(order => order.mine) == 0 { 0 } else { line.handling }
}

fn model_purchases(job: Job, line: AssemblyLine, quantity: Positive) -> Map<Text, Purchase> {
  var with_lots = Map<Text, Purchase>(), without_lots = Map<Text, Purchase>()
  for name, part in job.parts {
    with_lots[name] = cheapest_order(part, job.have.parts.get(name) else Map(), line, quantity)
      else fail TooFew { part: name, boards: quantity }
    if cheapest_order(part, Map(), line, quantity) is some(order) { without_lots[name] = order }
  }

  is_cheaper = invoiced(without_lots.values(), line) < invoiced(with_lots.values(), line)
  if without_lots.size == job.parts.size and is_cheaper { without_lots } else { with_lots }
}

fn invoiced(orders: [Purchase], line: AssemblyLine) -> Money {
  orders.sum(order => order.cost + order.loading) + handling_charge(orders, line)
}

fn count_work(job: Job, line: AssemblyLine, mount: Mount) -> Work {
  parts = job.parts.values().filter(part => line.packages[part.package].mount == mount)
  has_top = parts.any(part => part.top > 0)
  has_bottom = parts.any(part => part.bottom > 0)
  var work = Work { joints: 0, soldering: 0, sides: 0, has_top, has_bottom }
  if has_top { work.sides += 1 }
  if has_bottom { work.sides += 1 }
  for part in parts {
    for _ in 0..part.top + part.bottom {
      work.joints += part.pins
      work.soldering += line.packages[part.package].per_joint * part.pins
    }
  }

  work
}

fn stencils_for(surface: Work) -> List<Side> {
  Side.all.filter(side => if side == :top { surface.has_top } else { surface.has_bottom })
}

fn new_stencils(surface: Work, way: Fabrication, have: Stock) -> List<Stencil> {
  stencils_for(surface)
    .map(side => Stencil { side, panel: way.price.panel })
    .filter(needed => have.stencils.all(mine => mine != needed))
}

// Returns none if the board can't be made.
fn model_plan(job: Job, factory: Factory, quantity: Positive) -> Plan? {
  line = factory.assembly
  ways = ways_to_make(job.board, job.have, factory.fabrication, quantity)
  surface = count_work(job, line, :surface)
  best = try ways.min_by(way => {
    tooling_charge(way) + line.stencil * new_stencils(surface, way, job.have).size + way.panels_cost
  })

  Plan {
    quantity,
    fabrication: best,
    surface,
    through_hole: count_work(job, line, :through_hole),
    reused_stencils: surface.sides - new_stencils(surface, best, job.have).size,
    purchases: model_purchases(job, line, quantity),
  }
}

fn model_after(plan: Plan, have: Stock) -> Stock {
  Fabrication { class, price, .. } = plan.fabrication
  made = Tooling { class, panel: price.panel, layers: price.layers }
  var after = Stock {
    tooling: Set.of(have.tooling.keys() + [made]),
    stencils: Set.of(have.stencils.keys() + new_stencils(plan.surface, plan.fabrication, have)),
  }

  for name, order in plan.purchases {
    var lots = have.parts.get(name) else Map(), wanted = order.need.placed + order.spares
    if order.lot is some(lot) {
      taken = min(lots[lot], wanted)
      lots[lot] -= taken
      wanted -= taken
    }

    if order.offer is some(offer) {
      lots.get_or_insert(offer.packaging, 0) += order.bought - wanted
    }

    for lot, held in lots {
      if held != 0 { after.parts.get_or_insert(name, Map())[lot] = held }
    }
  }

  after
}

// Returns the items of the one-time bill and of the per-board bill.
fn model_items(plan: Plan, job: Job, factory: Factory) -> (List<Item>, List<Item>) {
  line = factory.assembly
  orders = plan.purchases.values()
  loading = orders.sum(order => order.loading)
  handling = handling_charge(orders, line)
  placed = orders.sum(order => cost_after_mine(order.need.placed, order))
  needed = orders.sum(order => cost_after_mine(order.need.placed + order.spares, order))
  bought = orders.sum(order => order.cost)
  var one_time: List<Item> = [
    item(:tooling, tooling_charge(plan.fabrication)),
    item(:stencils, line.stencil * new_stencils(plan.surface, plan.fabrication, job.have).size),
    item(:surface_setup, line.surface_setup * plan.surface.sides),
    item(:through_hole_setup, line.through_hole_setup * plan.through_hole.sides),
    item(:loading, loading),
    item(:handling, handling),
  ]
  var per_board: List<Item> = [
    item(:panels, plan.fabrication.panels_cost),
    item(:placed_parts, placed),
    item(:spare_parts, needed - placed),
    item(:leftover_parts, bought - needed),
    item(:surface_soldering, cost_of(plan.quantity, plan.surface.soldering)),
    item(:through_hole_soldering, cost_of(plan.quantity, plan.through_hole.soldering)),
  ]

  for name in job.tests {
    one_time.push(item(:test_setup(name), factory.tests[name].setup))
    per_board.push(item(:test(name), factory.tests[name].per_board * plan.quantity))
  }

  if job.rush is some(name) {
    rush = factory.rushes[name]
    setups = sum_of(one_time) - loading - handling
    work = setups + sum_of(per_board) - bought
    one_time.push(item(:rush, rush.fee + surcharge(setups, rush)))
    per_board.push(item(:rush, surcharge(work, rush) - surcharge(setups, rush)))
  }

  (one_time, per_board)
}

fn item(charge: Charge, amount: Money) -> Item { Item { charge, amount } }

fn sum_of(items: [Item]) -> Money { items.sum(each => each.amount) }

fn cost_of(count: Int, price: UnitPrice) -> Money {
  Money.units(rounded_up(count * price.units, 1000))
}

fn cost_after_mine(count: Int, order: Purchase) -> Money {
  cost_of(count - min(count, order.mine), order.offer?.each else 0)
}

fn surcharge(work: Money, rush: Rush) -> Money {
  Money.units(rounded_up(work.units * rush.percent.units, 10_000))
}

type Many = Int where 41 <= it <= 1000
type Huge = Int where 41 <= it <= 1_000_000_000

const up_to_forty = List.filled_by(40, at => at + 1)

fn expect_as_modeled(job: Job, factory: Factory) {
  runs = quote(job, factory) catch e {
    match e {
      NoClass(_) => expect model_plan(job, factory, 1) is none
      TooFew(refusal) =>
        expect model_plan(job, factory, refusal.boards) fails TooFew(same) and same == refusal
      else => fail e
    }

    return
  }

  for run in runs {
    plan = model_plan(job, factory, run.quantity) else panic("this board can't be made")
    expect run.fabrication == plan.fabrication
    expect (run.surface, run.through_hole) == (plan.surface, plan.through_hole)
    expect run.reused_stencils == plan.reused_stencils
    expect run.purchases == plan.purchases

    // The order of the lots settles the next job's ties, and == would ignore it.
    expect json.encode(run.after) == json.encode(model_after(plan, job.have))

    (one_time, per_board) = model_items(plan, job, factory)
    expect (run.one_time.items, run.one_time.total) == (one_time, sum_of(one_time))
    expect (run.per_board.items, run.per_board.total) == (per_board, sum_of(per_board))
    expect run.total == sum_of(one_time + per_board)
    expect run.average.units == (2 * run.total.units + run.quantity) / (2 * run.quantity)
  }
}

test "quotes agree with the model" (sample: Sample, many: Many) {
  expect_as_modeled(sample.job(up_to_forty + [Int(many)]), sample.factory())
}

test "so do quotes and refusals when a part has no offers" (sample: Sample, scarce: Few) {
  for quantity in up_to_forty {
    var job = sample.job([quantity])
    if edit job.parts.get("{scarce}") is some(part) { part.offers = [] }
    expect_as_modeled(job, sample.factory())
  }
}

test "fewer boards never cost more in total" (sample: Sample, huge: Huge) {
  job = sample.job(up_to_forty + [Int(huge), huge + 1])
  runs = quote(job, sample.factory()) catch NoClass(_) { return }
  expect runs.map(run => run.total).is_sorted()
}

test "a job's bills have the same charges at every quantity" (sample: Sample) {
  runs = quote(sample.job([1, 1000]), sample.factory()) catch NoClass(_) { return }
  charges = runs.map(run => (run.one_time.items + run.per_board.items).map(item => item.charge))
  expect charges[0] == charges[1]
}

fn count_of(part: Str, have: Stock) -> Int { have.parts.get(part)?.values().sum() else 0 }

test "no part appears or vanishes, from one run to the next" (sample: Sample, runs: [Some; 4]) {
  var job = sample.job([1])
  for quantity in runs {
    job.quantities = [quantity]
    run = (quote(job, sample.factory()) catch NoClass(_) { return })[0]
    for name, order in run.purchases {
      expect count_of(name, job.have) + order.bought
        == order.need.placed + order.spares + count_of(name, run.after)
      expect order.mine <= if order.lot is some(lot) { job.have.parts[name][lot] } else { 0 }
    }

    job.have = json.decode_strict<Stock>(json.encode(run.after))
  }
}

// One of several runs, each of which starts from what the last one left.
data Reorder { quantity: Int where 1 <= it <= 200, has_four_layers: Bool }

fn Reorder.job(self, sample: Sample, have: Stock) -> Job {
  Job { ..Sample { ..sample, has_four_layers: @has_four_layers }.job([@quantity]), have }
}

// This keeps the factory's own record of the tooling and stencils that it has made.
test "a reorder pays for just what isn't made yet, at the least cost" (
  sample: Sample,
  reorders: [Reorder; 6],
) {
  factory = sample.factory()
  var have = Stock {}, tooled = Set<(Text, PanelPrice)>(), cut = Set<(Side, Text)>()
  for reorder in reorders {
    job = reorder.job(sample, have)
    run = (quote(job, factory) catch NoClass(_) { continue })[0]
    sides = stencils_for(count_work(job, factory.assembly, :surface))
    ways = ways_to_make(job.board, Stock {}, factory.fabrication, run.quantity)
    invoices = ways.map(way => {
      tooling: Money = if tooled.has((way.class, way.price)) { 0 } else { way.price.tooling }
      uncut = sides.count(side => not cut.has((side, way.price.panel)))
      tooling + factory.assembly.stencil * uncut + way.panels_cost
    })

    Fabrication { class, price, .. } = run.fabrication
    chosen = ways.find_where(way => way.class == class and way.price == price)
      else panic("this isn't a way to make the board")
    items = run.one_time.items + run.per_board.items
    quoted = sum_of(items.filter(line => line.charge is :tooling | :stencils | :panels))
    expect quoted == invoices[chosen]
    expect invoices.min() == quoted

    tooled.add((class, price))
    for side in sides { cut.add((side, price.panel)) }
    have = run.after
  }
}

test "having more never raises a total" (sample: Sample, gift: StockSample) {
  job = sample.job(up_to_forty)
  extra = gift.stock(job.parts)
  var more = copy job.have
  more.tooling.add_all(extra.tooling)
  more.stencils.add_all(extra.stencils)
  for name, lots in extra.parts {
    for lot, held in lots {
      more.parts.get_or_insert(name, Map()).get_or_insert(lot, 0) += held
    }
  }

  runs = quote(job, sample.factory()) catch NoClass(_) { return }
  for at, run in quote(Job { ..job, have: more }, sample.factory()) {
    expect run.total <= runs[at].total
  }
}

fn takes_my_parts(run: Quote) -> Bool { run.purchases.any((_, order) => order.mine > 0) }

test "I'm told of just the runs that the fee alone keeps from using my parts" (sample: Sample) {
  job = sample.job(up_to_forty + [1000, 1])
  runs = quote(job, sample.factory()) catch NoClass(_) { return }
  var advice = List<Text>()
  for at, free in quote(job, Sample { ..sample, handling: none }.factory()) {
    run = runs[at]
    if takes_my_parts(free) and not takes_my_parts(run) {
      saving = run.total - free.total
      expect run.forgone_saving == saving
      advice.push(
        "For a run of {run.quantity.with_commas()}, don't send my parts: "
          + "they'd save {saving.text().with_commas()}, less than the handling fee."
      )
    } else {
      expect run.forgone_saving is none
    }
  }

  // Four blank lines divide the tables, and a fifth comes only before advice.
  sections = report(runs).split_text("\n\n").list()
  expect sections.get(5)?.lines().join("\n")
    == if advice.is_empty() { none } else { advice.join("\n") }
}
