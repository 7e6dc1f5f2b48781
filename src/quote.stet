// Prices a run of assembled circuit boards. `quote` is the library's entry point.

import json { Json }
import ./assembly { AssemblyLine, Part, Work }
import ./bill { Bill }
import ./fabrication { Board, BoardShop, Fabrication, NoClass, can_make, explains }
import ./lookup { Unlisted, listed }
import ./numbers {
  Money, Percent, Positive, TooLarge, add, add_money, exact_percent, extended, percent_of, share,
  times,
}
import ./purchasing { Purchase, exact_outlay }
import ./rules

pub data Job {
  board: Board,
  parts: Map<Text, Part>,
  tests: Set<Text> = Set(),
  rush: Text? = none,
  quantities: Quantities,
}

pub type Quantities = List<Positive> where it.size > 0, "needs at least one quantity"

pub data Factory {
  fabrication: BoardShop,
  assembly: AssemblyLine,
  tests: Map<Text, TestPrice> = Map(),
  rushes: Map<Text, Rush> = Map(),
}

pub data TestPrice { setup: Money, per_board: Money }

// A flat fee, plus a percentage of the factory's work.
pub data Rush { fee: Money, percent: Percent }

// The price of one run. Both bills are for the whole run, and a job's bills have the same charges
// in the same order at every quantity, even those that come to nothing.
pub data Quote {
  quantity: Positive,
  fabrication: Fabrication,
  surface: Work,
  through_hole: Work,
  purchases: Map<Text, Purchase>,
  one_time: Bill,
  per_board: Bill,
  total: Money,
  average: Money,  // This is the total for each board, to the nearest cent.
}

pub Job is Json
pub Factory is Json
pub Quote is Json

// What a run's purchases cost, by what becomes of the parts.
data PartCosts { placed: Money = 0, spare: Money = 0, leftover: Money = 0, loading: Money = 0 }

fn part_costs(purchases: Map<Text, Purchase>) -> PartCosts {
  proved require every _, purchase in purchases { rules.leftover_cost(purchase) >= 0 }
  claim if succeeds {
    result.placed.units + result.spare.units + result.leftover.units + result.loading.units
      == purchases.values().sum(exact_outlay)
  }

  claim if succeeds {
    result.placed.units == purchases.values().sum(rules.placed_cost)
      and result.spare.units == purchases.values().sum(rules.spare_cost)
      and result.leftover.units == purchases.values().sum(rules.leftover_cost)
      and result.loading.units == purchases.values().sum(purchase => purchase.loading.units)
  }

  var costs = PartCosts {}
  for _, purchase in purchases {
    // Each share is the difference of two rounded costs, so the three add up to what's paid.
    placed = extended(purchase.offer.each, purchase.need.placed)
    with_spares = extended(purchase.offer.each, add(purchase.need.placed, purchase.spares))
    costs.placed = add_money(costs.placed, placed)
    costs.spare = add_money(costs.spare, with_spares - placed)
    costs.leftover = add_money(costs.leftover, purchase.cost - with_spares)
    costs.loading = add_money(costs.loading, purchase.loading)
  }

  costs
}

fn Rush.surcharge(self, work: Money) -> Money { Money.units(percent_of(@percent, work.units)) }

// The percentage is rounded once, on all the work, and the per-board bill has whatever the one-time
// bill doesn't. Rounding each by itself could make the cheapest class a cent dearer than another.
fn Rush.add_to(self, edit one_time: Bill, edit per_board: Bill) {
  spec one_time_share = exact_percent(@percent, (old one_time).rushed_cents())
  spec surcharge =
    exact_percent(@percent, (old one_time).rushed_cents() + (old per_board).rushed_cents())
  claim if succeeds {
    one_time.lines() == (old one_time).lines() + [(:rush, @fee.units + one_time_share)]
      and per_board.lines() == (old per_board).lines() + [(:rush, surcharge - one_time_share)]
  }

  claim if succeeds {
    one_time.total.units == (old one_time).total.units + @fee.units + one_time_share
      and per_board.total.units == (old per_board).total.units + surcharge - one_time_share
  }

  on_one_time = @surcharge(one_time.rushed_total())
  on_both = @surcharge(add_money(one_time.rushed_total(), per_board.rushed_total()))
  one_time.add(:rush, add_money(@fee, on_one_time))
  per_board.add(:rush, on_both - on_one_time)
}

fn Factory.add_tests(
  self,
  tests: [Text],
  quantity: Positive,
  edit one_time: Bill,
  edit per_board: Bill,
) {
  claim if succeeds {
    one_time.lines() == (old one_time).lines() + rules.test_setup_lines(tests, self)
      and per_board.lines() == (old per_board).lines() + rules.test_lines(tests, self, quantity)
  }

  spec setups = tests.sum(name => rules.test_setup_cost(name, self))
  spec testing = tests.sum(name => rules.test_cost(name, self, quantity))
  claim if succeeds {
    one_time.total.units == (old one_time).total.units + setups
      and one_time.rushed_cents() == (old one_time).rushed_cents() + setups
      and per_board.total.units == (old per_board).total.units + testing
      and per_board.rushed_cents() == (old per_board).rushed_cents() + testing
  }

  claim if succeeds {
    every name in tests { @tests.has(name) }
  }

  claim if fails Unlisted(missing) {
    missing.kind == :test and tests.has(missing.name) and not @tests.has(missing.name)
  }

  for name in tests {
    price = listed(@tests, :test, name)
    one_time.add(:test_setup(name), price.setup)
    per_board.add(:test(name), times(price.per_board, quantity))
  }
}

fn quote_run(job: Job, factory: Factory, quantity: Positive) -> Quote {
  claim if succeeds {
    result.quantity == quantity and rules.is_planned(result, job, factory)
  }

  claim if succeeds { rules.is_itemized(result, job, factory) }
  claim if succeeds { rules.adds_up(result) }
  claim if succeeds {
    result.total.units == rules.exact_total(result, job, factory)
  }

  claim if succeeds { rules.is_all_listed(job, factory) }
  claim if fails Unlisted(missing) { rules.is_missing(missing, job, factory) }
  claim if fails NoClass(refusal) {
    not can_make(factory.fabrication, job.board)
      and explains(refusal, factory.fabrication, job.board)
  }

  line = factory.assembly
  fabrication = factory.fabrication.cheapest(job.board, quantity)
  surface = line.work(job.parts, :surface)
  through_hole = line.work(job.parts, :through_hole)
  purchases = line.buy_parts(job.parts, quantity)
  parts = part_costs(purchases)

  var one_time = Bill()
  one_time.add(:tooling, fabrication.price.tooling)
  one_time.add(:stencils, times(line.stencil, surface.sides))
  one_time.add(:surface_setup, times(line.surface_setup, surface.sides))
  one_time.add(:through_hole_setup, times(line.through_hole_setup, through_hole.sides))
  one_time.add(:loading, parts.loading)

  var per_board = Bill()
  per_board.add(:panels, fabrication.panels_cost)
  per_board.add(:placed_parts, parts.placed)
  per_board.add(:spare_parts, parts.spare)
  per_board.add(:leftover_parts, parts.leftover)
  per_board.add(:surface_soldering, extended(surface.soldering, quantity))
  per_board.add(:through_hole_soldering, extended(through_hole.soldering, quantity))

  factory.add_tests(job.tests.keys(), quantity, edit one_time, edit per_board)
  if job.rush is some(name) {
    listed(factory.rushes, :rush, name).add_to(edit one_time, edit per_board)
  }

  proof sum_join(one_time.items, per_board.items, item => item.amount.units)
  total = add_money(one_time.total, per_board.total)
  average = share(total, quantity)
  Quote {
    quantity,
    fabrication,
    surface,
    through_hole,
    purchases,
    one_time,
    per_board,
    total,
    average,
  }
}

// Returns a quote for each of the job's quantities, in their order.
pub fn quote(job: Job, factory: Factory) -> List<Quote> fails NoClass | Unlisted | TooLarge {
  claim never panics
  claim terminates
  claim if succeeds { result.size == job.quantities.size }
  claim if succeeds {
    every at, run in result {
      run.quantity == job.quantities[at] and rules.is_sound(run, job, factory)
    }
  }

  claim if succeeds { rules.is_all_listed(job, factory) }
  claim if fails Unlisted(missing) { rules.is_missing(missing, job, factory) }
  claim if fails NoClass(refusal) {
    not can_make(factory.fabrication, job.board)
      and explains(refusal, factory.fabrication, job.board)
  }

  job.quantities.map(quantity => quote_run(job, factory, quantity))
}

// Fewer boards never cost more in total, whether or not the two quantities are asked for together.
pub proof fn fewer_boards_never_cost_more(job: Job, factory: Factory, quantities: Quantities) {
  spec reorder = Job { ..job, quantities }
  claim if quote(job, factory) returns runs and quote(reorder, factory) returns others {
    every few in runs {
      every many in others {
        if few.quantity <= many.quantity { few.total <= many.total }
      }
    }
  }

  prove every few: Quote, many: Quote {
    if rules.is_sound(few, job, factory)
        and rules.is_sound(many, reorder, factory)
        and few.quantity <= many.quantity {
      few.total <= many.total
    }
  } by {
    rules.fewer_cost_no_more(few, many, job, factory)
  }
}
