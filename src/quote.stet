// Prices a run of assembled circuit boards. `quote` is the library's entry point.

part itemize

import json { Json }
import ./assembly { AssemblyLine, Part, Work }
import ./bill { Bill }
import ./fabrication { Board, BoardShop, Fabrication, NoClass, can_make, explains }
import ./lookup { Unlisted, listed }
import ./numbers {
  Money, Percent, Positive, TooLarge, add, add_money, exact_percent, extended, percent_of, share,
  times,
}
import ./ordinary
import ./purchasing { Purchase, exact_outlay }
import ./rules

pub data Job {
  board: Board,
  parts: Map<Text, Part>,
  tests: Set<Text> = Set(),
  rush: Text? = none,
  quantities: Quantities,
}

pub type Quantities = List<Positive> where it.size > 0, "needs at least one quantity"

pub data Factory {
  fabrication: BoardShop,
  assembly: AssemblyLine,
  tests: Map<Text, TestPrice> = Map(),
  rushes: Map<Text, Rush> = Map(),
}

pub data TestPrice { setup: Money, per_board: Money }

// A flat fee, plus a percentage of the factory's work.
pub data Rush { fee: Money, percent: Percent }

// The price of one run. Both bills are for the whole run, and a job's bills have the same charges
// in the same order at every quantity, even those that come to nothing.
pub data Quote {
  quantity: Positive,
  fabrication: Fabrication,
  surface: Work,
  through_hole: Work,
  purchases: Map<Text, Purchase>,
  one_time: Bill,
  per_board: Bill,
  total: Money,
  average: Money,  // This is the total for each board, to the nearest cent.
}

pub Job is Json
pub Factory is Json
pub Quote is Json

// What a run takes, before its costs are itemized.
pub data Plan {
  quantity: Positive,
  fabrication: Fabrication,
  surface: Work,
  through_hole: Work,
  purchases: Map<Text, Purchase>,
}

fn quote_run(job: Job, factory: Factory, quantity: Positive) -> Quote {
  claim if succeeds {
    result.quantity == quantity and rules.is_sound(result, job, factory)
  }

  claim if succeeds { rules.is_all_listed(job, factory) }
  claim if fails Unlisted(missing) { rules.is_missing(missing, job, factory) }
  claim if fails NoClass(refusal) {
    not can_make(factory.fabrication, job.board)
      and explains(refusal, factory.fabrication, job.board)
  }

  spec is_ordinary =
    ordinary.job(job) and ordinary.factory(factory) and quantity <= ordinary.max_quantity
  claim if is_ordinary { never fails TooLarge }

  plan = Plan {
    quantity,
    fabrication: factory.fabrication.cheapest(job.board, quantity),
    surface: factory.assembly.work(job.parts, :surface),
    through_hole: factory.assembly.work(job.parts, :through_hole),
    purchases: factory.assembly.buy_parts(job.parts, quantity),
  }

  prove rules.is_planned(plan, job, factory)
  proof if is_ordinary { rules.total_fits(plan, job, factory) }
  Bills { one_time, per_board } = plan.itemize(job, factory)
  proof sum_join(one_time.items, per_board.items, item => item.amount.units)
  total = add_money(one_time.total, per_board.total)
  Quote {
    quantity,
    fabrication: plan.fabrication,
    surface: plan.surface,
    through_hole: plan.through_hole,
    purchases: plan.purchases,
    one_time,
    per_board,
    total,
    average: share(total, quantity),
  }
}

// Returns a quote for each of the job's quantities, in their order.
pub fn quote(job: Job, factory: Factory) -> List<Quote> fails NoClass | Unlisted | TooLarge {
  claim never panics
  claim terminates
  claim if succeeds { result.size == job.quantities.size }
  claim if succeeds {
    every at, run in result {
      run.quantity == job.quantities[at] and rules.is_sound(run, job, factory)
    }
  }

  claim if succeeds { rules.is_all_listed(job, factory) }
  claim if fails Unlisted(missing) { rules.is_missing(missing, job, factory) }
  claim if fails NoClass(refusal) {
    not can_make(factory.fabrication, job.board)
      and explains(refusal, factory.fabrication, job.board)
  }

  // A good job is always quoted, as long as its numbers are ordinary ones.
  claim if ordinary.job(job) and ordinary.factory(factory) { never fails TooLarge }
  claim if ordinary.job(job)
      and ordinary.factory(factory)
      and can_make(factory.fabrication, job.board)
      and rules.is_all_listed(job, factory) {
    succeeds
  }

  job.quantities.map(quantity => quote_run(job, factory, quantity))
}

// Fewer boards never cost more in total, whether or not the two quantities are asked for together.
pub proof fn fewer_boards_never_cost_more(job: Job, factory: Factory, quantities: Quantities) {
  spec reorder = Job { ..job, quantities }
  claim if quote(job, factory) returns runs and quote(reorder, factory) returns others {
    every few in runs {
      every many in others {
        if few.quantity <= many.quantity { few.total <= many.total }
      }
    }
  }

  prove every few: Quote, many: Quote {
    if rules.is_sound(few, job, factory)
        and rules.is_sound(many, reorder, factory)
        and few.quantity <= many.quantity {
      few.total <= many.total
    }
  } by {
    rules.fewer_cost_no_more(few, many, job, factory)
  }
}
