import ./numbers { Length }
import ./stencils { no_stencil_need }

// Four of these fit on the small panel, and sixteen on the large one.
const board = Board {
  size: Outline { width: 50, height: 50 },
  layers: 2,
  smallest: Features { trace: 0.15, spacing: 0.15, drill: 0.3 },
}

// The fine class has dearer tooling, but it alone has the large panel.
const shop = BoardShop {
  panels: Map.of_pairs([
    ("small", Panel { width: 112, height: 112, border: 5, gap: 2 }),
    ("large", Panel { width: 216, height: 216, border: 5, gap: 2 }),
  ]),
  classes: Map.of_pairs([
    (
      "fine",
      Class {
        smallest: Features { trace: 0.1, spacing: 0.1, drill: 0.2 },
        processes: ["via in pad"],
        prices: [
          PanelPrice { layers: 2, panel: "large", tooling: 60, per_panel: 20 },
          PanelPrice { layers: 4, panel: "small", tooling: 90, per_panel: 25 },
        ],
      },
    ),
    (
      "standard",
      Class {
        smallest: Features { trace: 0.15, spacing: 0.15, drill: 0.3 },
        prices: [PanelPrice { layers: 2, panel: "small", tooling: 20, per_panel: 10 }],
      },
    ),
  ]),
}

// None of these boards needs a stencil, so its price can't matter.
fn choose(
  wanted: Board,
  quantity: Positive,
  have: Stock = Stock {},
  from: BoardShop = shop,
) -> Fabrication {
  from.cheapest(wanted, StencilNeed { ..no_stencil_need, price: 25 }, have, quantity)
}

test "a feature that's exactly at a class's limit is supported" {
  way = choose(board, 5)
  expect (way.class, way.panels, way.panels_cost) == ("standard", 2, 20)
}

test "one feature is enough to need a finer class" {
  demanding = each(
    Board { ..board, smallest: Features { ..board.smallest, trace: 0.1499 } },
    Board { ..board, smallest: Features { ..board.smallest, spacing: 0.1499 } },
    Board { ..board, smallest: Features { ..board.smallest, drill: 0.2999 } },
    Board { ..board, smallest: Features { ..board.smallest, trace: 0.149999 } },
    Board { ..board, smallest: Features { ..board.smallest, spacing: 0.149999 } },
    Board { ..board, smallest: Features { ..board.smallest, drill: 0.299999 } },
    Board { ..board, processes: ["via in pad"] },
    Board { ..board, layers: 4 },
  )
  expect choose(demanding, 5).class == "fine"
}

test "dearer tooling pays off in a larger run, and a tie goes to the first class" {
  expect choose(board, 28).class == "standard"  // 90.00 against 100.00
  expect choose(board, 29).class == "fine"      // Both cost 100.00.
  expect choose(board, 64).class == "fine"      // 140.00 against 180.00
}

test "a tie within a class goes to its first price" {
  (first, second) = each(("small", "large"), ("large", "small"))
  var tied = copy shop
  tied.classes["standard"].prices =
    [first, second].map(panel => PanelPrice { layers: 2, panel, tooling: 20, per_panel: 10 })
  expect choose(board, 4, from: tied).price.panel == first
}

fn tooling(class: Str, panel: Str, layers: Positive = 2) -> Stock {
  Stock { tooling: Set.of([Tooling { class, panel, layers }]) }
}

test "tooling that I have can make a dearer class the cheapest" {
  way = choose(board, 5, have: tooling("fine", "large"))
  expect (way.class, way.is_tooling_reused, way.cost_without_stencils()) == ("fine", true, 20)
}

test "tooling that I have is passed over if its panels cost more, or as much as an earlier class" {
  owned = tooling("standard", "small")
  expect choose(board, 36, have: owned).class == "standard"  // 90.00 against 120.00
  expect choose(board, 45, have: owned).class == "fine"      // Both cost 120.00.
  expect not choose(board, 45, have: owned).is_tooling_reused
}

test "tooling is reused only if its class, its panel and its layers all match" {
  owned =
    each(tooling("fine", "small"), tooling("standard", "large"), tooling("standard", "small", 4))
  quantity: Positive = each(5, 64)
  expect choose(board, quantity, have: owned) == choose(board, quantity)
}

fn refusal(impossible: Board) -> Text {
  _ = choose(impossible, 5) catch e { return "{e}" }
  "accepted"
}

test "a factory with no classes says so" {
  empty = BoardShop { ..shop, classes: Map() }
  expect choose(board, 5, from: empty) fails NoClass(reason)
    and "{reason}" == "the factory lists no classes"
}

test "a refusal says what stops each class" {
  expect refusal(Board { ..board, smallest: Features { trace: 0.1, spacing: 0.09, drill: 0.3 } })
    == "no class can make this board: fine needs wider spacing; standard needs wider traces"
  expect refusal(Board { ..board, layers: 4, size: Outline { width: 150, height: 50 } })
    == "no class can make this board: "
      + "fine has no panel that's large enough and priced for that many layers; "
      + "standard has no price for that many layers"
  expect refusal(Board {
    ..board,
    smallest: Features { ..board.smallest, drill: 0.2 },
    processes: ["flex"],
  }) == "no class can make this board: fine doesn't offer flex; standard needs larger holes"
}

test "a class whose large panel is for other layers isn't said to have none" {
  long = Board { ..board, size: Outline { width: 150, height: 50 } }
  expect choose(long, 5).class == "fine"
  expect not refusal(Board { ..long, layers: 4 }).contains("fine has no panel that's large enough;")
}

// Whether the words of a reason are true of a class, as a customer would read them. The board has
// to be square, and so do the shop's panels.
fn is_true(words: Str, class: Class, wanted: Board) -> Bool {
  if words.strip_prefix("doesn't offer ") is some(process) {
    return wanted.processes.any(it => it == process)
      and not class.processes.any(it => it == process)
  }

  // Words that don't mention layers are about all of the class's prices.
  is_about_layers = words.ends_with(" for that many layers")
  prices = class.prices.filter(price => not is_about_layers or price.layers == wanted.layers)
  if words.starts_with("has no price") { return prices.is_empty() }
  if words.starts_with("has no panel that's large enough") {
    panels = prices.map(price => shop.panels[price.panel])
    return panels.all(panel => panel.width - panel.border * 2 < wanted.size.width)
  }

  match words {
    "needs wider traces" => wanted.smallest.trace < class.smallest.trace
    "needs wider spacing" => wanted.smallest.spacing < class.smallest.spacing
    "needs larger holes" => wanted.smallest.drill < class.smallest.drill
    else => false
  }
}

type Layers = Int where 1 <= it <= 3
type Width = Int where 1 <= it <= 250

test "a refusal's words are true" (rows: [(Layers, Bool)?; 3], layers: Layers, width: Width) {
  class = Class {
    smallest: board.smallest,
    processes: ["via in pad"],
    prices: Set.of(rows.filter_map(row => row)).map(((count, is_large)) => PanelPrice {
      layers: count,
      panel: if is_large { "large" } else { "small" },
      tooling: 20,
      per_panel: 10,
    }),
  }

  one_class = BoardShop { ..shop, classes: Map.of_pairs([("it", class)]) }
  length = Length.units(width * 10_000)
  plain = Board { ..board, layers, size: Outline { width: length, height: length } }
  for wanted in [
    plain,
    Board { ..plain, smallest: Features { ..board.smallest, trace: 0.1 } },
    Board { ..plain, smallest: Features { ..board.smallest, spacing: 0.1 } },
    Board { ..plain, smallest: Features { ..board.smallest, drill: 0.1 } },
    Board { ..plain, processes: ["via in pad", "flex"] },
  ] {
    _ = choose(wanted, 5, from: one_class) catch e {
      expect is_true("{e}".trim_prefix("no class can make this board: it "), class, wanted)
    }
  }
}
