// Compares whole quotes with a slow model of the pricing rules. It counts up where the library
// divides, and it calls none of the library's functions.

import ./assembly { AssemblyLine, Mount, Package, Part }
import ./fabrication { Board, BoardShop, Class, Features, NoClass, PanelPrice }
import ./numbers { Clearance, Length, Money, Percent, Positive, UnitPrice }
import ./panels { Outline, Panel }
import ./purchasing { Offer, Packaging }
import ./quote { Factory, Job, Rush, TestPrice, quote }

// The numbers are small, so that ties, exact fits and refusals are all common.
type Few = Int where 0 <= it <= 3
type Some = Int where 1 <= it <= 12
type Price = Int where 0 <= it <= 3000

data PanelSample { width: Some, height: Some, border: Few, gap: Few }

data ClassSample {
  trace: Few,
  spacing: Few,
  drill: Few,
  has_flex: Bool,
  prices: [(Price, Price); 3],
}

data OfferSample { is_reel: Bool, each: Price, minimum: Some, multiple: Some }

data PartSample {
  package: Few,
  pins: Some,
  sides: Sides,
  top: Some,
  bottom: Some,
  offer: OfferSample,
  other_offers: [OfferSample?; 3],
}

type Sides = top | bottom | both

data Sample {
  size: (Some, Some),
  smallest: (Few, Few, Few),
  needs_flex: Bool,
  has_four_layers: Bool,
  parts: [PartSample?; 4],
  wanted_tests: [Few?; 3],
  wanted_rush: Few?,
  panels: [PanelSample; 2],
  classes: [ClassSample; 3],
  packages: [(Mount, Price, Price, Few); 4],
  packagings: [(Price, Few); 2],
  charges: [Price; 3],
  tests: [(Price, Price); 4],
  rushes: [(Price, Price); 4],
}

fn features(trace: Int, spacing: Int, drill: Int) -> Features {
  Features {
    trace: Length.units(trace),
    spacing: Length.units(spacing),
    drill: Length.units(drill),
  }
}

fn flex(is_listed: Bool) -> List<Text> {
  if is_listed { ["flex"] } else { [] }
}

fn PartSample.part(self) -> Part {
  Part {
    package: "{@package}",
    pins: @pins,
    top: if @sides == :bottom { 0 } else { @top },
    bottom: if @sides == :top { 0 } else { @bottom },
    offers: ([@offer] + @other_offers.filter_map(offer => offer)).map(offer => Offer {
      packaging: if offer.is_reel { "1" } else { "0" },
      each: UnitPrice.units(offer.each * 7),
      minimum: offer.minimum * offer.minimum,
      multiple: offer.multiple,
    }),
  }
}

fn Sample.job(self, quantities: List<Int>) -> Job {
  var parts = Map<Text, Part>()
  for at, sample in @parts {
    if sample is some(part) { parts["{at}"] = part.part() }
  }

  Job {
    board: Board {
      size: Outline { width: Length.units(@size.0), height: Length.units(@size.1) },
      layers: if @has_four_layers { 4 } else { 2 },
      smallest: features(@smallest.0 + 2, @smallest.1 + 2, @smallest.2 + 2),
      processes: flex(@needs_flex),
    },
    parts,
    tests: Set.of(@wanted_tests.filter_map(at => Text("{try at}"))),
    rush: @wanted_rush.map(at => Text("{at}")),
    quantities: quantities.map(quantity => Positive(quantity)),
  }
}

fn ClassSample.class(self) -> Class {
  Class {
    smallest: features(@trace + 1, @spacing + 1, @drill + 1),
    processes: flex(@has_flex),
    prices: List.filled_by(3, at => PanelPrice {
      layers: if at == 2 { 4 } else { 2 },
      panel: "{at % 2}",
      tooling: Money.units(@prices[at].0),
      per_panel: Money.units(@prices[at].1),
    }),
  }
}

// Names the items "0", "1" and so on.
fn numbered<T: Owned + Copy>(items: [T]) -> Map<Text, T> {
  Map.of_pairs(List.filled_by(items.size, at => ("{at}", items[at])))
}

fn Sample.factory(self) -> Factory {
  charges = @charges.map(cents => Money.units(cents))
  Factory {
    fabrication: BoardShop {
      panels: numbered(@panels.map(panel => Panel {
        width: Length.units(panel.width * 2 + 8),
        height: Length.units(panel.height * 2 + 8),
        border: Clearance.units(panel.border),
        gap: Clearance.units(panel.gap),
      })),
      classes: numbered(@classes.map(class => class.class())),
    },
    assembly: AssemblyLine {
      stencil: charges[0],
      surface_setup: charges[1],
      through_hole_setup: charges[2],
      packages: numbered(@packages.map(((mount, per_joint, percent, minimum_spares)) => Package {
        mount,
        per_joint: UnitPrice.units(per_joint),
        spare_percent: Percent.units(percent),
        minimum_spares,
      })),
      packagings: numbered(@packagings.map(((cents, lost)) => Packaging {
        loading: Money.units(cents),
        lost,
      })),
    },
    tests: numbered(@tests.map(((setup, per_board)) => TestPrice {
      setup: Money.units(setup),
      per_board: Money.units(per_board),
    })),
    rushes: numbered(@rushes.map(((fee, percent)) => Rush {
      fee: Money.units(fee),
      percent: Percent.units(percent * 7),
    })),
  }
}

fn rounded_up(amount: Int, unit: Int) -> Int {
  amount / unit + if amount % unit > 0 { 1 } else { 0 }
}

// Lays boards down one after another until the next would cross the border.
fn lay_down(board: Length, span: Length, panel: Panel) -> Int {
  var count = 0, edge = panel.border.units
  while edge + board.units <= span.units - panel.border.units {
    count += 1
    edge += board.units + panel.gap.units
  }

  count
}

// Every way to make the bare boards, as its cost in cents and the tooling's part of that.
fn bare_board_costs(board: Board, shop: BoardShop, quantity: Int) -> List<(Int, Int)> {
  var costs = List<(Int, Int)>()
  for _, class in shop.classes {
    if class.smallest.trace > board.smallest.trace
        or class.smallest.spacing > board.smallest.spacing
        or class.smallest.drill > board.smallest.drill
        or board.processes.any(process => not class.processes.has(process)) {
      continue
    }

    for price in class.prices.filter(row => row.layers == board.layers) {
      panel = shop.panels[price.panel]
      for (across, down) in [
        (board.size.width, board.size.height),
        (board.size.height, board.size.width),
      ] {
        fitted = lay_down(across, panel.width, panel) * lay_down(down, panel.height, panel)
        if fitted == 0 { continue }
        costs.push(
          (
            price.tooling.units + rounded_up(quantity, fitted) * price.per_panel.units,
            price.tooling.units,
          )
        )
      }
    }
  }

  costs
}

// The cheapest way to get a part, as its cost in cents and the loading's part of that.
fn part_cost(part: Part, line: AssemblyLine, quantity: Int) -> (Int, Int) {
  package = line.packages[part.package]
  placed = (part.top + part.bottom) * quantity
  var spares: Int = package.minimum_spares
  while spares * 10_000 < placed * package.spare_percent.units { spares += 1 }
  loads = if package.mount == :surface { min(part.top, 1) + min(part.bottom, 1) } else { 0 }
  costs = part.offers.map(offer => {
    packaging = line.packagings[offer.packaging]
    var bought = 0
    while bought < offer.minimum or bought < placed + spares + loads * packaging.lost {
      bought += offer.multiple
    }

    loading = loads * packaging.loading.units
    (rounded_up(bought * offer.each.units, 1000) + loading, loading)
  })

  costs.min_by(cost => cost.0) else panic("a part has an offer")
}

// Returns the total and the one-time costs in cents, or none if the board can't be made.
fn model(job: Job, factory: Factory, quantity: Int) -> (Int, Int)? {
  line = factory.assembly
  bare = bare_board_costs(job.board, factory.fabrication, quantity)
  (boards, tooling) = try bare.min_by(cost => cost.0)
  var setups = tooling, running = boards - tooling
  for mount in Mount.all {
    parts = job.parts.values().filter(part => line.packages[part.package].mount == mount)
    setup = if mount == :surface {
      line.stencil + line.surface_setup
    } else {
      line.through_hole_setup
    }

    if parts.any(part => part.top > 0) { setups += setup.units }
    if parts.any(part => part.bottom > 0) { setups += setup.units }
    soldering = parts.sum(
      part => part.pins * (part.top + part.bottom) * line.packages[part.package].per_joint.units
    )
    running += rounded_up(soldering * quantity, 1000)
  }

  for name in job.tests {
    setups += factory.tests[name].setup.units
    running += factory.tests[name].per_board.units * quantity
  }

  var total = setups + running, one_time = setups
  if job.rush is some(name) {
    rush = factory.rushes[name]
    total += rush.fee.units + rounded_up((setups + running) * rush.percent.units, 10_000)
    one_time += rush.fee.units + rounded_up(setups * rush.percent.units, 10_000)
  }

  purchases = job.parts.values().map(part => part_cost(part, line, quantity))
  (total + purchases.sum(cost => cost.0), one_time + purchases.sum(cost => cost.1))
}

type Many = Int where 41 <= it <= 1000
type Huge = Int where 41 <= it <= 1_000_000_000

const up_to_forty = List.filled_by(40, at => at + 1)

test "quotes agree with the model" (sample: Sample, many: Many) {
  job = sample.job(up_to_forty + [Int(many)])
  factory = sample.factory()
  runs = quote(job, factory) catch NoClass(_) {
    expect model(job, factory, 1) is none
    return
  }

  for run in runs {
    expect model(job, factory, run.quantity) == (run.total.units, run.one_time.total.units)
  }
}

test "fewer boards never cost more in total" (sample: Sample, huge: Huge) {
  job = sample.job(up_to_forty + [Int(huge), huge + 1])
  runs = quote(job, sample.factory()) catch NoClass(_) { return }
  expect runs.map(run => run.total).is_sorted()
}

test "a job's bills have the same charges at every quantity" (sample: Sample) {
  runs = quote(sample.job([1, 1000]), sample.factory()) catch NoClass(_) { return }
  charges = runs.map(run => (run.one_time.items + run.per_board.items).map(item => item.charge))
  expect charges[0] == charges[1]
}
