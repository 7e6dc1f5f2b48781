// These tests import the library as another project would, so they can use only what it can.

import sim
import tasks
import pcb_quote {
  AssemblyLine, Bill, Board, BoardShop, Charge, Class, Factory, Features, Job, Money, NoClass,
  Offer, Outline, Package, Packaging, Panel, PanelPrice, Part, Percent, Positive, Rush, TestPrice,
  TooLarge, UnitPrice, Unlisted, quote,
}

const features = Features { trace: 0.15, spacing: 0.15, drill: 0.3 }

const factory = Factory {
  fabrication: BoardShop {
    panels: Map.of_pairs([("small", Panel { width: 112, height: 112, border: 5, gap: 2 })]),
    classes: Map.of_pairs([
      (
        "standard",
        Class {
          smallest: features,
          prices: [PanelPrice { layers: 2, panel: "small", tooling: 20, per_panel: 10 }],
        },
      ),
    ]),
  },
  assembly: AssemblyLine {
    stencil: 10,
    surface_setup: 25,
    through_hole_setup: 15,
    packages: Map.of_pairs([
      ("0402", Package { mount: :surface, per_joint: 0.0017, spare_percent: 2, minimum_spares: 5 }),
      (
        "pin",
        Package { mount: :through_hole, per_joint: 0.03, spare_percent: 0, minimum_spares: 1 },
      ),
    ]),
    packagings: Map.of_pairs([("tape", Packaging { loading: 3, lost: 2 })]),
  },
  tests: Map.of_pairs([
    ("optical", TestPrice { setup: 8.01, per_board: 0.25 }),
    ("x-ray", TestPrice { setup: 30, per_board: 2 }),
  ]),
  rushes: Map.of_pairs([("overnight", Rush { fee: 40, percent: 50 })]),
}

// Four of these boards fit on a panel.
const job = Job {
  board: Board { size: Outline { width: 50, height: 50 }, layers: 2, smallest: features },
  parts: Map.of_pairs([
    (
      "capacitor",
      Part {
        package: "0402",
        pins: 2,
        top: 2,
        bottom: 1,
        offers: [Offer { packaging: "tape", each: 0.0125, minimum: 100 }],
      },
    ),
    (
      "header",
      Part { package: "pin", pins: 6, top: 1, offers: [Offer { packaging: "tape", each: 0.4 }] },
    ),
  ]),
  quantities: [5],
}

fn lines(costs: Bill) -> List<(Charge, Money)> {
  costs.items.map(item => (item.charge, item.amount))
}

test "a quote that was worked out by hand" {
  run = quote(job, factory)[0]
  expect lines(run.one_time) == [
    (:tooling, 20),
    (:stencils, 20),
    (:surface_setup, 50),
    (:through_hole_setup, 15),
    (:loading, 6),
    (:handling, 0),
  ]

  // Of 100 capacitors for 1.25, 15 are placed (0.19), and with 9 spares that's 0.30.
  expect lines(run.per_board) == [
    (:panels, 20),
    (:placed_parts, 2.19),
    (:spare_parts, 0.51),
    (:leftover_parts, 0.95),
    (:surface_soldering, 0.06),
    (:through_hole_soldering, 0.9),
  ]
  expect (run.total, run.average) == (135.61, 27.12)
}

test "each quantity is quoted, in the order it was asked for" {
  runs = quote(Job { ..job, quantities: [20, 5, 20] }, factory)
  expect runs.map(run => (run.quantity, run.one_time.total, run.total))
    == [(20, 111, 174.46), (5, 111, 135.61), (20, 111, 174.46)]
}

test "a board with no parts pays for no assembly" {
  expect quote(Job { ..job, parts: Map() }, factory)[0].total == 40
}

test "a quantity that's too large to price is refused" {
  expect quote(Job { ..job, quantities: [5, Int.max_value()] }, factory) fails TooLarge {}
}

test "the largest total is quoted, and one cent more is refused" {
  most = Money.units(Int.max_value())
  rushed = Job { ..job, rush: "overnight" }
  var dear = copy factory
  dear.rushes["overnight"] = Rush { fee: most - 135.61, percent: 0 }
  expect quote(rushed, dear)[0].total == most

  dear.rushes["overnight"].fee += 0.01
  expect quote(rushed, dear) fails TooLarge {}
}

test "a price that makes any line too large is refused" {
  most = Int.max_value()
  var dear = copy factory
  match each(0..6) {
    0 => dear.assembly.stencil = Money.units(most)
    1 => dear.assembly.packagings["tape"].loading = Money.units(most)
    2 => dear.assembly.packages["pin"].per_joint = UnitPrice.units(most / 6)
    3 => dear.assembly.packages["pin"].spare_percent = Percent.units(most)
    4 => dear.tests["x-ray"].per_board = Money.units(most)
    else => dear.rushes["overnight"].percent = Percent.units(most)
  }

  large = Job { ..job, tests: Set.of(["x-ray"]), rush: "overnight", quantities: [20_000] }
  expect quote(large, factory) succeeds
  expect quote(large, dear) fails TooLarge {}
}

test "a class or an offer that's too large is refused, though it wouldn't be chosen" {
  var dear = copy factory
  dear.fabrication.classes["dear"] = factory.fabrication.classes["standard"]
  dear.fabrication.classes["dear"].prices[0].per_panel = Money.units(Int.max_value())
  expect quote(job, dear) fails TooLarge {}

  var bulk = copy job
  bulk.parts["header"].offers.push(Offer { packaging: "tape", each: 1, minimum: Int.max_value() })
  expect quote(bulk, factory) fails TooLarge {}
}

test "a test has a one-time setup and a price for each board" {
  run = quote(Job { ..job, tests: Set.of(["x-ray"]) }, factory)[0]
  expect lines(run.one_time).last() == (:test_setup("x-ray"), 30)
  expect lines(run.per_board).last() == (:test("x-ray"), 10)
  expect run.total == 175.61
}

test "a rush adds its fee and a percentage of the work, which is rounded once" {
  // The work is 113.01 one-time and 22.21 for the boards, so the percentage comes to 67.61.
  run = quote(Job { ..job, tests: Set.of(["optical"]), rush: "overnight" }, factory)[0]
  expect lines(run.one_time).last() == (:rush, 96.51)
  expect lines(run.per_board).last() == (:rush, 11.1)
  expect run.total == 252.48
}

test "an unknown test or rush is refused" {
  expect quote(Job { ..job, tests: Set.of(["xray"]) }, factory) fails Unlisted {
    kind: :test,
    name: "xray",
  }

  expect quote(Job { ..job, rush: "now" }, factory) fails Unlisted { kind: :rush, name: "now" }
}

test "a board that no class can make is refused, with each class's shortfall" {
  expect quote(Job { ..job, board: Board { ..job.board, layers: 4 } }, factory) fails NoClass(
    reason
  ) and reason.shortfalls["standard"] == :layers
}

test "a board that can't be made is refused ahead of an unlisted package" {
  var wrong = Job { ..job, board: Board { ..job.board, layers: 4 } }
  wrong.parts["capacitor"].package = "0201"
  expect quote(wrong, factory) fails NoClass(_)
}

test "a board that can't be made is refused ahead of too many joints" {
  var wrong = copy job
  wrong.parts["capacitor"].pins = Int.max_value()
  expect quote(wrong, factory) fails TooLarge {}

  wrong.board.layers = 4
  expect quote(wrong, factory) fails NoClass(_)
}

test "panels that cost too much are refused ahead of an unlisted package" {
  var wrong = copy job
  wrong.parts["capacitor"].package = "0201"
  expect quote(wrong, factory) fails Unlisted { kind: :package, name: "0201" }

  wrong.quantities = [Int.max_value()]
  expect quote(wrong, factory) fails TooLarge {}
}

test "a factory that's built in code can't hold two prices for the same layers and panel" {
  sim.allow_panics(1)
  way = each(0..3)
  layers: Positive = each(2, 6)
  is_built = tasks.isolated(() => {
    var changed = copy factory
    edit class = changed.fabrication.classes["standard"]
    first = class.prices[0]
    second = PanelPrice { ..first, layers, per_panel: 5 }
    match way {
      0 => class = Class { smallest: features, prices: [first, second] }
      1 => class.prices.push(second)
      else => {
        class.prices.push(PanelPrice { ..second, layers: 4 })
        class.prices[1].layers = layers
      }
    }

    true
  }) catch _ {
    false
  }

  expect is_built == (layers != 2)
}
