// Prices one run of assembled circuit boards.

part itemize

import json { Json }
import ./after { stock_after }
import ./assembly { AssemblyLine, Part, Work }
import ./bill { Bill }
import ./fabrication { Board, BoardShop, Fabrication, NoClass, can_make, explains }
import ./handling { exact_handling, handling_for }
import ./lookup { Unlisted, listed }
import ./numbers {
  Count, Money, Percent, Positive, TooLarge, add, add_money, exact_percent, extended, percent_of,
  share, times,
}
import ./ordinary
import ./purchasing { Purchase, exact_outlay, exact_used }
import ./rules
import ./stencils { StencilNeed, no_stencil_need }
import ./stock { Stock }
import ./supply { Supply, TooFew, is_too_few, supplies_all, supply_run }

pub data Job {
  board: Board,
  parts: Map<Text, Part>,
  tests: Set<Text> = Set(),
  rush: Text? = none,
  quantities: Quantities,
  have: Stock = Stock {},  // Each quantity starts from all of this.
}
  where every name, _ in have.parts { parts.has(name) },
    "has a part in \"have\" that isn't on the parts list"

pub type Quantities = List<Positive> where it.size > 0, "needs at least one quantity"

pub data Factory {
  fabrication: BoardShop,
  assembly: AssemblyLine,
  tests: Map<Text, TestPrice> = Map(),
  rushes: Map<Text, Rush> = Map(),
}

pub data TestPrice { setup: Money, per_board: Money }

// A flat fee, plus a percentage of the factory's work.
pub data Rush { fee: Money, percent: Percent }

// The price of one run. Both bills are for the whole run, and a job's bills have the same charges
// in the same order at every quantity, even those that come to nothing.
pub data Quote {
  quantity: Positive,
  fabrication: Fabrication,
  surface: Work,
  through_hole: Work,
  reused_stencils: Count,
  purchases: Map<Text, Purchase>,
  // If the handling fee is all that keeps the run from using the customer's parts, this is what
  // they'd save in price plus loading, which may be 0.
  forgone_saving: Money?,
  one_time: Bill,
  per_board: Bill,
  total: Money,
  average: Money,  // This is the total for each board, to the nearest cent.
  after: Stock,    // This can be the next job's `have`.
}

pub Job is Json
pub Factory is Json
pub Quote is Json { writes_null = true }

// What a run takes, before its costs are itemized.
pub data Plan {
  quantity: Positive,
  fabrication: Fabrication,
  surface: Work,
  through_hole: Work,
  reused_stencils: Count,
  purchases: Map<Text, Purchase>,
}

// A misspelled name would never match, and the customer would pay again for what they have.
fn Factory.check_names(self, have: Stock) {
  claim if succeeds { rules.lists_stock(have, self) }
  claim if fails Unlisted(missing) { rules.stock_lacks(have, missing, self) }

  for tooling in have.tooling {
    _ = listed(@fabrication.classes, :class, tooling.class)
    _ = listed(@fabrication.panels, :panel, tooling.panel)
  }

  for stencil in have.stencils { _ = listed(@fabrication.panels, :panel, stencil.panel) }

  for _, lots in have.parts {
    for packaging, _ in lots { _ = listed(@assembly.packagings, :packaging, packaging) }
  }
}

pub fn quote_run(job: Job, factory: Factory, quantity: Positive) -> Quote {
  claim if succeeds {
    result.quantity == quantity and rules.is_sound(result, job, factory)
  }

  claim if succeeds { rules.gives_forgone_saving(result, job, factory.assembly) }
  claim if succeeds { rules.is_all_listed(job, factory) }
  claim if fails Unlisted(missing) { rules.is_missing(missing, job, factory) }
  claim if fails NoClass(refusal) {
    not can_make(factory.fabrication, job.board)
      and explains(refusal, factory.fabrication, job.board)
  }

  claim if fails TooFew(refusal) {
    refusal.boards == quantity and is_too_few(refusal, job.parts, job.have, factory.assembly)
  }

  spec is_ordinary =
    ordinary.job(job) and ordinary.factory(factory) and quantity <= ordinary.max_quantity
  claim if is_ordinary { never fails TooLarge }

  factory.check_names(job.have)
  surface = factory.assembly.work(job.parts, :surface) catch e {
    // A refusal of the bare boards comes first, and their stencils play no part in it.
    _ = factory.fabrication.cheapest(job.board, no_stencil_need, job.have, quantity)
    fail e
  }

  stencil_need = StencilNeed { surface, price: factory.assembly.stencil }
  bare_boards = factory.fabrication.cheapest(job.board, stencil_need, job.have, quantity)
  through_hole = factory.assembly.work(job.parts, :through_hole)
  Supply { purchases, forgone_saving } = supply_run(job.parts, job.have, factory.assembly, quantity)
  plan = Plan {
    quantity,
    fabrication: bare_boards,
    surface,
    through_hole,
    reused_stencils: surface.sides - stencil_need.count_to_buy(bare_boards.price.panel, job.have),
    purchases,
  }

  prove rules.is_planned(plan, job, factory)
  proof if is_ordinary { rules.total_fits(plan, job, factory) }
  proof plan_pays_for_spares(plan, job, factory)  // This saves the prover a long search.
  stencil_cents = stencil_need.cents_on(plan.fabrication.price.panel, job.have)
  Bills { one_time, per_board } = plan.itemize(stencil_cents, job, factory)

  // The items of both bills add up to the sum of their totals.
  proof sum_join(one_time.items, per_board.items, item => item.amount.units)
  total = add_money(one_time.total, per_board.total)
  after = stock_after(job.have, plan)
  Quote {
    quantity,
    fabrication: plan.fabrication,
    surface: plan.surface,
    through_hole: plan.through_hole,
    reused_stencils: plan.reused_stencils,
    purchases: plan.purchases,
    forgone_saving,
    one_time,
    per_board,
    total,
    average: share(total, quantity),
    after,
  }
}
