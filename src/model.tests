// Compares whole quotes with a slow model of the pricing rules. It counts up where the library
// divides, and it calls none of the library's functions.

import ./assembly { AssemblyLine, Mount, Package, Part }
import ./fabrication { Board, BoardShop, Class, Features, NoClass, PanelPrice }
import ./numbers { Clearance, Length, Money, Percent, Positive, UnitPrice }
import ./panels { Outline, Panel }
import ./purchasing { Offer, Packaging }
import ./quote { Factory, Job, Rush, TestPrice, quote }

// The numbers are small, so that ties, exact fits and refusals are all common.
type Few = Int where 0 <= it <= 3
type Some = Int where 1 <= it <= 12
type Price = Int where 0 <= it <= 3000

data PanelSample { width: Some, height: Some, border: Few, gap: Few }

data ClassSample {
  trace: Few,
  spacing: Few,
  drill: Few,
  has_flex: Bool,
  prices: [(Price, Price); 3],
}

data OfferSample { is_reel: Bool, each: Price, minimum: Some, multiple: Some }
data PartSample { mount: Mount, pins: Some, sides: Sides, count: Some, offers: [OfferSample; 3] }
type Sides = top | bottom | both

data Sample {
  size: (Some, Some),
  smallest: (Few, Few, Few),
  needs_flex: Bool,
  has_four_layers: Bool,
  parts: [PartSample?; 3],
  is_tested: Bool,
  is_rushed: Bool,
  panels: [PanelSample; 2],
  classes: [ClassSample; 3],
  packages: [(Price, Price, Few); 2],
  packagings: [(Price, Few); 2],
  charges: [Price; 7],
}

fn features(trace: Int, spacing: Int, drill: Int) -> Features {
  Features {
    trace: Length.units(trace),
    spacing: Length.units(spacing),
    drill: Length.units(drill),
  }
}

fn flex(is_listed: Bool) -> List<Text> {
  if is_listed { ["flex"] } else { [] }
}

fn PartSample.part(self) -> Part {
  Part {
    package: @mount.name,
    pins: @pins,
    top: if @sides == :bottom { 0 } else { @count },
    bottom: if @sides == :top { 0 } else { 1 },
    offers: @offers.map(offer => Offer {
      packaging: if offer.is_reel { "1" } else { "0" },
      each: UnitPrice.units(offer.each * 7),
      minimum: offer.minimum * offer.minimum,
      multiple: offer.multiple,
    }),
  }
}

fn Sample.job(self, quantities: List<Int>) -> Job {
  var parts = Map<Text, Part>()
  for at, sample in @parts {
    if sample is some(part) { parts["{at}"] = part.part() }
  }

  Job {
    board: Board {
      size: Outline { width: Length.units(@size.0), height: Length.units(@size.1) },
      layers: if @has_four_layers { 4 } else { 2 },
      smallest: features(@smallest.0 + 2, @smallest.1 + 2, @smallest.2 + 2),
      processes: flex(@needs_flex),
    },
    parts,
    tests: if @is_tested { Set.of(["probe"]) } else { Set() },
    rush: if @is_rushed { "fast" } else { none },
    quantities: quantities.map(quantity => Positive(quantity)),
  }
}

fn ClassSample.class(self) -> Class {
  Class {
    smallest: features(@trace + 1, @spacing + 1, @drill + 1),
    processes: flex(@has_flex),
    prices: List.filled_by(3, at => PanelPrice {
      layers: if at == 2 { 4 } else { 2 },
      panel: "{at % 2}",
      tooling: Money.units(@prices[at].0),
      per_panel: Money.units(@prices[at].1),
    }),
  }
}

// Names the items "0", "1" and so on.
fn numbered<T: Owned + Copy>(items: [T]) -> Map<Text, T> {
  Map.of_pairs(List.filled_by(items.size, at => ("{at}", items[at])))
}

fn Sample.factory(self) -> Factory {
  charges = @charges.map(cents => Money.units(cents))
  Factory {
    fabrication: BoardShop {
      panels: numbered(@panels.map(panel => Panel {
        width: Length.units(panel.width * 2 + 8),
        height: Length.units(panel.height * 2 + 8),
        border: Clearance.units(panel.border),
        gap: Clearance.units(panel.gap),
      })),
      classes: numbered(@classes.map(class => class.class())),
    },
    assembly: AssemblyLine {
      stencil: charges[0],
      surface_setup: charges[1],
      through_hole_setup: charges[2],
      packages: Map.of(Mount.all, mount => {
        (per_joint, percent, minimum_spares) = @packages[Int(mount)]
        (
          Text(mount.name),
          Package {
            mount,
            per_joint: UnitPrice.units(per_joint),
            spare_percent: Percent.units(percent),
            minimum_spares,
          },
        )
      }),
      packagings: numbered(@packagings.map(((cents, lost)) => Packaging {
        loading: Money.units(cents),
        lost,
      })),
    },
    tests: Map.of_pairs([("probe", TestPrice { setup: charges[3], per_board: charges[4] })]),
    rushes: Map.of_pairs([
      ("fast", Rush { fee: charges[5], percent: Percent.units(@charges[6] * 7) }),
    ]),
  }
}

fn rounded_up(amount: Int, unit: Int) -> Int {
  amount / unit + if amount % unit > 0 { 1 } else { 0 }
}

// Lays boards down one after another until the next would cross the border.
fn lay_down(board: Length, span: Length, panel: Panel) -> Int {
  var count = 0, edge = panel.border.units
  while edge + board.units <= span.units - panel.border.units {
    count += 1
    edge += board.units + panel.gap.units
  }

  count
}

// Every way to make the bare boards, as its cost in cents and the tooling's part of that.
fn bare_board_costs(board: Board, shop: BoardShop, quantity: Int) -> List<(Int, Int)> {
  var costs = List<(Int, Int)>()
  for _, class in shop.classes {
    if class.smallest.trace > board.smallest.trace
        or class.smallest.spacing > board.smallest.spacing
        or class.smallest.drill > board.smallest.drill
        or board.processes.any(process => not class.processes.has(process)) {
      continue
    }

    for price in class.prices.filter(row => row.layers == board.layers) {
      panel = shop.panels[price.panel]
      for (across, down) in [
        (board.size.width, board.size.height),
        (board.size.height, board.size.width),
      ] {
        fitted = lay_down(across, panel.width, panel) * lay_down(down, panel.height, panel)
        if fitted == 0 { continue }
        costs.push(
          (
            price.tooling.units + rounded_up(quantity, fitted) * price.per_panel.units,
            price.tooling.units,
          )
        )
      }
    }
  }

  costs
}

// The cheapest way to get a part, as its cost in cents and the loading's part of that.
fn part_cost(part: Part, line: AssemblyLine, quantity: Int) -> (Int, Int) {
  package = line.packages[part.package]
  placed = (part.top + part.bottom) * quantity
  var spares: Int = package.minimum_spares
  while spares * 10_000 < placed * package.spare_percent.units { spares += 1 }
  loads = if package.mount == :surface { min(part.top, 1) + min(part.bottom, 1) } else { 0 }
  costs = part.offers.map(offer => {
    packaging = line.packagings[offer.packaging]
    var bought = 0
    while bought < offer.minimum or bought < placed + spares + loads * packaging.lost {
      bought += offer.multiple
    }

    loading = loads * packaging.loading.units
    (rounded_up(bought * offer.each.units, 1000) + loading, loading)
  })

  costs.min_by(cost => cost.0) else panic("a part has an offer")
}

// Returns the total and the one-time costs in cents, or none if the board can't be made.
fn model(job: Job, factory: Factory, quantity: Int) -> (Int, Int)? {
  line = factory.assembly
  bare = bare_board_costs(job.board, factory.fabrication, quantity)
  (boards, tooling) = try bare.min_by(cost => cost.0)
  var setups = tooling, running = boards - tooling
  for mount in Mount.all {
    parts = job.parts.values().filter(part => line.packages[part.package].mount == mount)
    setup = if mount == :surface {
      line.stencil + line.surface_setup
    } else {
      line.through_hole_setup
    }

    if parts.any(part => part.top > 0) { setups += setup.units }
    if parts.any(part => part.bottom > 0) { setups += setup.units }
    joints = parts.sum(part => part.pins * (part.top + part.bottom) * quantity)
    running += rounded_up(joints * line.packages[mount.name].per_joint.units, 1000)
  }

  for name in job.tests {
    setups += factory.tests[name].setup.units
    running += factory.tests[name].per_board.units * quantity
  }

  var total = setups + running, one_time = setups
  if job.rush is some(name) {
    rush = factory.rushes[name]
    total += rush.fee.units + rounded_up((setups + running) * rush.percent.units, 10_000)
    one_time += rush.fee.units + rounded_up(setups * rush.percent.units, 10_000)
  }

  purchases = job.parts.values().map(part => part_cost(part, line, quantity))
  (total + purchases.sum(cost => cost.0), one_time + purchases.sum(cost => cost.1))
}

const up_to_forty = List.filled_by(40, at => at + 1)

test "quotes agree with the model" (sample: Sample) {
  job = sample.job(up_to_forty)
  factory = sample.factory()
  runs = quote(job, factory) catch NoClass(_) {
    expect model(job, factory, 1) is none
    return
  }

  for run in runs {
    expect model(job, factory, run.quantity) == (run.total.units, run.one_time.total.units)
  }
}

test "fewer boards never cost more in total" (sample: Sample) {
  runs = quote(sample.job(up_to_forty), sample.factory()) catch NoClass(_) { return }
  expect runs.map(run => run.total).is_sorted()
}

test "a job's bills have the same charges at every quantity" (sample: Sample) {
  runs = quote(sample.job([1, 1000]), sample.factory()) catch NoClass(_) { return }
  charges = runs.map(run => (run.one_time.items + run.per_board.items).map(item => item.charge))
  expect charges[0] == charges[1]
}
