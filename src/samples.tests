// Builds jobs and price tables from generated numbers, for the tests that try many of them.

import ./assembly { AssemblyLine, Mount, Package, Part }
import ./fabrication { Board, BoardShop, Class, Features, PanelPrice }
import ./numbers { Clearance, FeatureSize, Length, Money, Percent, Positive, UnitPrice }
import ./panels { Outline, Panel }
import ./pricing { Factory, Job, Rush, TestPrice }
import ./purchasing { Offer, Packaging }
import ./stock { Side, Stencil, Stock, Tooling }

pub const up_to_forty = List.filled_by(40, at => at + 1)

// The numbers are small, so that ties, exact fits and refusals are all common.
pub type Few = Int where 0 <= it <= 3
pub type Some = Int where 1 <= it <= 12
pub type Price = Int where 0 <= it <= 3000

pub data PanelSample { width: Some, height: Some, border: Few, gap: Few }

pub data ClassSample {
  trace: Few,
  spacing: Few,
  drill: Few,
  has_flex: Bool,
  prices: [(Price, Price); 3],
}

pub data OfferSample { is_reel: Bool, each: Price, minimum: Some, multiple: Some }

pub data PartSample {
  package: Few,
  pins: Some,
  sides: Sides,
  top: Some,
  bottom: Some,
  offer: OfferSample,
  other_offers: [OfferSample?; 3],
}

pub type Sides = top | bottom | both

// There's a flag for each class, panel and layer count, and lots for each part.
pub data StockSample {
  tooling: [Bool; 12],
  stencils: [StencilSample?; 4],
  lots: [[LotSample?; 2]; 4],
}

pub data StencilSample { side: Side, panel: Int where 0 <= it <= 1 }

pub data LotSample { is_reel: Bool, tens: Int where 0 <= it <= 40, ones: Int where 0 <= it <= 9 }

pub data Sample {
  size: (Some, Some),
  smallest: (Few, Few, Few),
  needs_flex: Bool,
  has_four_layers: Bool,
  parts: [PartSample?; 4],
  wanted_tests: [Few?; 3],
  wanted_rush: Few?,
  have: StockSample?,
  panels: [PanelSample; 2],
  classes: [ClassSample; 3],
  packages: [(Mount, Price, Price, Few); 4],
  packagings: [(Price, Few); 2],
  charges: [Price; 3],
  handling: Price?,
  tests: [(Price, Price); 4],
  rushes: [(Price, Price); 4],
}

fn features(trace: Int, spacing: Int, drill: Int) -> Features {
  Features {
    trace: FeatureSize.units(trace),
    spacing: FeatureSize.units(spacing),
    drill: FeatureSize.units(drill),
  }
}

fn flex(is_listed: Bool) -> List<Text> {
  if is_listed { ["flex"] } else { [] }
}

fn PartSample.part(self) -> Part {
  Part {
    package: "{@package}",
    pins: @pins,
    top: if @sides == :bottom { 0 } else { @top },
    bottom: if @sides == :top { 0 } else { @bottom },
    offers: ([@offer] + @other_offers.filter_map(offer => offer)).map(offer => Offer {
      packaging: if offer.is_reel { "1" } else { "0" },
      each: UnitPrice.units(offer.each * 7),
      minimum: offer.minimum * offer.minimum,
      multiple: offer.multiple,
    }),
  }
}

pub fn StockSample.stock(self, parts: Map<Text, Part>) -> Stock {
  var have = Stock {}
  for stencil in @stencils.filter_map(stencil => stencil) {
    have.stencils.add(Stencil { side: stencil.side, panel: "{stencil.panel}" })
  }

  for at, is_owned in @tooling {
    if is_owned {
      layers: Positive = if at < 6 { 2 } else { 4 }
      have.tooling.add(Tooling { class: "{at / 2 % 3}", panel: "{at % 2}", layers })
    }
  }

  for at, lots in @lots {
    if not parts.has("{at}") { continue }
    for lot in lots.filter_map(lot => lot) {
      have.parts.get_or_insert("{at}", Map())[if lot.is_reel { "1" } else { "0" }] =
        lot.tens * 10 + lot.ones
    }
  }

  have
}

pub fn Sample.job(self, quantities: List<Int>) -> Job {
  var parts = Map<Text, Part>()
  for at, sample in @parts {
    if sample is some(part) { parts["{at}"] = part.part() }
  }

  Job {
    board: Board {
      size: Outline { width: Length.units(@size.0), height: Length.units(@size.1) },
      layers: if @has_four_layers { 4 } else { 2 },
      smallest: features(@smallest.0 + 2, @smallest.1 + 2, @smallest.2 + 2),
      processes: flex(@needs_flex),
    },
    parts,
    tests: Set.of(@wanted_tests.filter_map(at => Text("{try at}"))),
    rush: @wanted_rush.map(at => Text("{at}")),
    quantities: quantities.map(quantity => Positive(quantity)),
    have: @have.map(sample => sample.stock(parts)) else Stock {},
  }
}

fn ClassSample.class(self) -> Class {
  Class {
    smallest: features(@trace + 1, @spacing + 1, @drill + 1),
    processes: flex(@has_flex),
    prices: List.filled_by(3, at => PanelPrice {
      layers: if at == 2 { 4 } else { 2 },
      panel: "{at % 2}",
      tooling: Money.units(@prices[at].0),
      per_panel: Money.units(@prices[at].1),
    }),
  }
}

// Names the items "0", "1" and so on.
fn numbered<T: Owned + Copy>(items: [T]) -> Map<Text, T> {
  Map.of_pairs(List.filled_by(items.size, at => ("{at}", items[at])))
}

pub fn Sample.factory(self) -> Factory {
  charges = @charges.map(cents => Money.units(cents))
  Factory {
    fabrication: BoardShop {
      panels: numbered(@panels.map(panel => Panel {
        width: Length.units(panel.width * 2 + 8),
        height: Length.units(panel.height * 2 + 8),
        border: Clearance.units(panel.border),
        gap: Clearance.units(panel.gap),
      })),
      classes: numbered(@classes.map(class => class.class())),
    },
    assembly: AssemblyLine {
      stencil: charges[0],
      surface_setup: charges[1],
      through_hole_setup: charges[2],
      handling: Money.units(@handling else 0),
      packages: numbered(@packages.map(((mount, per_joint, percent, minimum_spares)) => Package {
        mount,
        per_joint: UnitPrice.units(per_joint),
        spare_percent: Percent.units(percent),
        minimum_spares,
      })),
      packagings: numbered(@packagings.map(((cents, lost)) => Packaging {
        loading: Money.units(cents),
        lost,
      })),
    },
    tests: numbered(@tests.map(((setup, per_board)) => TestPrice {
      setup: Money.units(setup),
      per_board: Money.units(per_board),
    })),
    rushes: numbered(@rushes.map(((fee, percent)) => Rush {
      fee: Money.units(fee),
      percent: Percent.units(percent * 7),
    })),
  }
}
