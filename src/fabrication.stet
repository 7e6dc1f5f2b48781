// Chooses the manufacturing class and the panel that make the bare boards for the least money.

import json { Json }
import ./numbers { FeatureSize, Money, Positive, TooLarge, add_money, times }
import ./ordinary
import ./panels { Layout, Outline, Panel, best_layout, grid_fits, one_fits }
import ./stencils { StencilNeed, exact_stencils }
import ./stock { Stock, Tooling }

// The smallest features that a board has, or that a class can make.
pub data Features { trace: FeatureSize, spacing: FeatureSize, drill: FeatureSize }

pub data Board {
  size: Outline,
  layers: Positive,
  smallest: Features,
  processes: List<Text> = [],  // Special work that it needs, such as "via in pad".
}

pub data Class { smallest: Features, processes: List<Text> = [], prices: Prices }

// With two prices for the same thing, nobody could tell which one the factory will honor.
pub type Prices = List<PanelPrice>
  where find_second_price(it) is none, "has two prices for the same layers and panel"

// A row of a class's price table. A class makes only the layer counts and panels that it lists.
pub data PanelPrice { layers: Positive, panel: Text, tooling: Money, per_panel: Money }

pub PanelPrice is Json

// Whether the price at a position has the same layers and panel as an earlier one.
pub spec fn is_second_price(prices: [PanelPrice], at: Int) -> Bool {
  0 <= at < prices.size and any earlier in 0..at {
    prices[earlier].layers == prices[at].layers and prices[earlier].panel == prices[at].panel
  }
}

pub spec fn has_no_second_price(prices: [PanelPrice]) -> Bool {
  every at in 0..prices.size { not is_second_price(prices, at) }
}

// Returns the position of the first price that has the same layers and panel as an earlier one.
pub fn find_second_price(prices: [PanelPrice]) -> Size? {
  claim if result is some(at) { is_second_price(prices, at) } else { has_no_second_price(prices) }

  var priced = Set<(Int, Text)>()
  for at, price in prices {
    invariant every layers: Int, panel: Text {
      priced.has((layers, panel))
        == prices[..at].any(earlier => earlier.layers == layers and earlier.panel == panel)
    }

    if priced.has((price.layers, price.panel)) { return at }
    priced.add((price.layers, price.panel))
  }

  none
}

// The factory's panels and classes, by name.
pub data BoardShop { panels: Map<Text, Panel>, classes: Map<Text, Class> }
  where every _, class in classes {
    every price in class.prices { panels.has(price.panel) }
  }, "has a price for a panel that isn't in its list of panels"

// A way to make a run's bare boards.
pub data Fabrication {
  class: Text,
  price: PanelPrice,
  is_tooling_reused: Bool,  // If so, the price's tooling isn't charged.
  layout: Layout,
  panels: Positive,
  panels_cost: Money,
}

// Why a class can't make a board.
pub type Shortfall = trace | spacing | drill | process(Text) | layers | size

pub data NoClass { shortfalls: Map<Text, Shortfall> }

NoClass is Shown {
  fn text(self) -> Text {
    reasons = @shortfalls.map((class, shortfall) => "{class} {shortfall.describe()}")
    if reasons.is_empty() { return "the factory lists no classes" }
    "no class can make this board: {reasons.join("; ")}"
  }
}

fn Shortfall.describe(self) -> Text {
  match self {
    :trace => "needs wider traces"
    :spacing => "needs wider spacing"
    :drill => "needs larger holes"
    :process(process) => "doesn't offer {process}"
    :layers => "has no price for that many layers"
    :size => "has no panel that's large enough and priced for that many layers"
  }
}

pub spec fn supports(class: Class, board: Board) -> Bool {
  class.smallest.trace <= board.smallest.trace
    and class.smallest.spacing <= board.smallest.spacing
    and class.smallest.drill <= board.smallest.drill
    and every process in board.processes { class.processes.has(process) }
}

// Whether a class really has this shortfall. `layers` and `size` are only given for a class that
// supports the board's features, and `size` only if it has a price for the board's layers.
spec fn falls_short(class: Class, shortfall: Shortfall, shop: BoardShop, board: Board) -> Bool {
  has_layers = class.prices.any(price => price.layers == board.layers)
  match shortfall {
    :trace => board.smallest.trace < class.smallest.trace
    :spacing => board.smallest.spacing < class.smallest.spacing
    :drill => board.smallest.drill < class.smallest.drill
    :process(process) => board.processes.has(process) and not class.processes.has(process)
    :layers => supports(class, board) and not has_layers
    :size => supports(class, board)
      and has_layers
      and not class.prices.any(price => has_room(price, shop, board))
  }
}

// Whether a price is for the board's layers, on a panel that one board fits, either way round.
spec fn has_room(price: PanelPrice, shop: BoardShop, board: Board) -> Bool {
  price.layers == board.layers
    and shop.panels.get(price.panel) is some(panel)
    and one_fits(board.size, panel)
}

pub spec fn can_make(shop: BoardShop, board: Board) -> Bool {
  any _, class in shop.classes {
    supports(class, board) and class.prices.any(price => has_room(price, shop, board))
  }
}

// Whether a refusal gives a true reason for each of the shop's classes, and names no other class.
pub spec fn explains(refusal: NoClass, shop: BoardShop, board: Board) -> Bool {
  (every name, _ in refusal.shortfalls { shop.classes.has(name) })
    and every name, class in shop.classes {
      refusal.shortfalls.get(name) is some(shortfall) and falls_short(class, shortfall, shop, board)
    }
}

fn Class.missing_feature(self, board: Board) -> Shortfall? {
  claim (result is none) == supports(self, board)

  if board.smallest.trace < @smallest.trace { return :trace }
  if board.smallest.spacing < @smallest.spacing { return :spacing }
  if board.smallest.drill < @smallest.drill { return :drill }
  :process(try board.processes.first_where(process => not @processes.has(process)))
}

// Explains a class that turned out to have no way to make the board.
fn Class.shortfall(self, board: Board) -> Shortfall {
  @missing_feature(board)
    else if @prices.any(price => price.layers == board.layers) { :size } else { :layers }
}

pub spec fn exact_tooling(way: Fabrication) -> Int {
  if way.is_tooling_reused { 0 } else { way.price.tooling.units }
}

// The tooling and the panels, in cents.
pub spec fn exact_cost_without_stencils(way: Fabrication) -> Int {
  exact_tooling(way) + way.panels_cost.units
}

// All that depends on the class and the panel, in cents.
pub spec fn exact_cost_with_stencils(
  way: Fabrication,
  stencil_need: StencilNeed,
  have: Stock,
) -> Int {
  exact_cost_without_stencils(way) + exact_stencils(stencil_need, way.price.panel, have)
}

// Whether a way reuses tooling just if the customer has it, for that class, panel and layers.
spec fn counts_tooling(way: Fabrication, have: Stock) -> Bool {
  PanelPrice { panel, layers, .. } = way.price
  way.is_tooling_reused == have.tooling.has(Tooling { class: way.class, panel, layers })
}

// Whether a way has just enough panels for the run, and pays for each.
pub spec fn holds_run(way: Fabrication, shop: BoardShop, board: Board, quantity: Int) -> Bool {
  layout = way.layout
  way.price.layers == board.layers
    and shop.panels.get(way.price.panel) is some(panel)
    and grid_fits(layout.columns, layout.rows, layout.is_rotated, board.size, panel)
    and layout.boards == layout.columns * layout.rows
    and (way.panels - 1) * layout.boards < quantity <= way.panels * layout.boards
    and way.panels_cost.units == way.panels * way.price.per_panel.units
}

// Whether it also uses a class that supports the board, at one of that class's own prices.
pub spec fn makes_run(
  way: Fabrication,
  shop: BoardShop,
  board: Board,
  have: Stock,
  quantity: Int,
) -> Bool {
  // So when a board is refused because no class can make it, there's no way to make any run.
  claim if result { can_make(shop, board) }

  shop.classes.get(way.class) is some(class)
    and supports(class, board)
    and class.prices.has(way.price)
    and counts_tooling(way, have)
    and holds_run(way, shop, board, quantity)
}

// Whether it also costs no more, with its stencils, than any other class, panel and grid of boards
// that makes the run.
pub spec fn is_cheapest(
  way: Fabrication,
  shop: BoardShop,
  board: Board,
  stencil_need: StencilNeed,
  have: Stock,
  quantity: Int,
) -> Bool {
  makes_run(way, shop, board, have, quantity) and every other: Fabrication {
    if makes_run(other, shop, board, have, quantity) {
      is_no_dearer(way, other, stencil_need, have)
    }
  }
}

spec fn is_no_dearer(
  best: Fabrication?,
  other: Fabrication,
  stencil_need: StencilNeed,
  have: Stock,
) -> Bool {
  best is some(way)
    and exact_cost_with_stencils(way, stencil_need, have)
      <= exact_cost_with_stencils(other, stencil_need, have)
}

// Returns none if the price is for other layers, or the board is too big for its panel.
fn BoardShop.way_at(
  self,
  class: Str,
  price: PanelPrice,
  board: Board,
  have: Stock,
  quantity: Positive,
) -> Fabrication? {
  claim if succeeds { (result is not none) == has_room(price, self, board) }
  claim if succeeds and result is some(way) {
    way.class == class
      and way.price == price
      and counts_tooling(way, have)
      and holds_run(way, self, board, quantity)
  }

  claim if succeeds {
    every other: Fabrication {
      if other.class == class
          and other.price == price
          and counts_tooling(other, have)
          and holds_run(other, self, board, quantity) {
        result is some(way)
          and exact_cost_without_stencils(way) <= exact_cost_without_stencils(other)
      }
    }
  }

  claim if ordinary.shop(self) and ordinary.price(price) and quantity <= ordinary.max_quantity {
    succeeds
      and if result is some(way) { exact_cost_without_stencils(way) <= ordinary.max_board_cents }
  }

  if price.layers != board.layers { return none }
  panel = @panels.get(price.panel) else panic("every price's panel is listed")
  layout = best_layout(board.size, panel)
  if layout.boards == 0 { return none }
  panels = quantity.ceil_div(layout.boards)

  // No other layout holds more boards, so none needs fewer panels.
  prove every other: Fabrication {
    if other.price == price and holds_run(other, self, board, quantity) {
      panels * price.per_panel.units <= other.panels_cost.units
    }
  } by {
    fewest_panels(
      quantity, layout.boards, panels, other.layout.boards, other.panels, price.per_panel,
    )
  }

  tooling = Tooling { class, panel: price.panel, layers: price.layers }
  Fabrication {
    class,
    price,
    is_tooling_reused: have.tooling.has(tooling),
    layout,
    panels,
    panels_cost: times(price.per_panel, panels),
  }
}

proof fn fewest_panels(
  quantity: Int,
  boards: Int,
  panels: Int,
  other_boards: Int,
  other_panels: Int,
  price: Money,
) {
  claim if 0 <= other_boards <= boards
      and other_panels >= 0
      and (panels - 1) * boards < quantity <= other_panels * other_boards {
    panels <= other_panels and panels * price.units <= other_panels * price.units
  }
}

internal fn Fabrication.tooling_cost(self) -> Money {
  if @is_tooling_reused { 0 } else { @price.tooling }
}

fn Fabrication.cost_without_stencils(self) -> Money { add_money(@tooling_cost(), @panels_cost) }

// This is wide, as the charge for stencils is.
fn Fabrication.cents_with_stencils(self, stencil_need: StencilNeed, have: Stock) -> i128 {
  stencil_need.cents_on(@price.panel, have) + @cost_without_stencils().units
}

// Returns the way with the least cost of tooling, stencils and panels, and of those, the first
// that's listed. The tooling and stencils that the customer has cost nothing.
internal fn BoardShop.cheapest(
  self,
  board: Board,
  stencil_need: StencilNeed,
  have: Stock,
  quantity: Positive,
) -> Fabrication {
  claim if succeeds {
    is_cheapest(result, self, board, stencil_need, have, quantity)
  }

  claim if fails NoClass(refusal) { not can_make(self, board) and explains(refusal, self, board) }

  claim if ordinary.shop(self) and quantity <= ordinary.max_quantity {
    if succeeds {
      exact_cost_without_stencils(result) <= ordinary.max_board_cents
    } else {
      never fails TooLarge
    }
  }

  var best: Fabrication? = none
  for name, class in @classes {
    invariant every other: Fabrication {
      if makes_run(other, self, board, have, quantity) and not _rest.has(other.class) {
        is_no_dearer(best, other, stencil_need, have)
      }
    }

    invariant best is not none or every done, tried in @classes {
      _rest.has(done)
        or not (supports(tried, board) and tried.prices.any(price => has_room(price, self, board)))
    }

    if class.missing_feature(board) is not none { continue }
    spec earlier = best
    for at, price in class.prices {
      invariant best is not none or not class.prices[..at].any(row => has_room(row, self, board))
      invariant if earlier is some(way) { is_no_dearer(best, way, stencil_need, have) }
      invariant every other: Fabrication {
        if other.class == name
            and class.prices[..at].has(other.price)
            and makes_run(other, self, board, have, quantity) {
          is_no_dearer(best, other, stencil_need, have)
        }
      }

      way = @way_at(name, price, board, have, quantity) else continue
      if best is some(rival)
          and rival.cents_with_stencils(stencil_need, have)
            <= way.cents_with_stencils(stencil_need, have) {
        continue
      }

      best = way
    }
  }

  best else fail NoClass {
    shortfalls: Map.of_pairs(@classes.map((name, class) => (name, class.shortfall(board)))),
  }
}
