// Prices a run of assembled circuit boards. This is all that another project can import, and
// `quote` is its entry point.

pub module

import ./src/assembly
import ./src/bill
import ./src/fabrication { can_make, explains, has_no_second_price }
import ./src/handling { is_forgone }
import ./src/lookup
import ./src/numbers
import ./src/ordinary
import ./src/panels
import ./src/pricing { quote_run }
import ./src/purchasing
import ./src/rules
import ./src/stock
import ./src/supply { are_best_buys, is_too_few }

// A job.
pub type Job = pricing.Job
pub type Board = fabrication.Board
pub type Outline = panels.Outline
pub type Features = fabrication.Features
pub type Part = assembly.Part
pub type Offers = purchasing.Offers
pub type Offer = purchasing.Offer
pub type Quantities = pricing.Quantities
pub type Stock = stock.Stock
pub type Tooling = stock.Tooling
pub type Stencil = stock.Stencil
pub type Side = stock.Side
pub type Lots = stock.Lots

// A factory's price tables.
pub type Factory = pricing.Factory
pub type BoardShop = fabrication.BoardShop
pub type Panel = panels.Panel
pub type Class = fabrication.Class
pub type Prices = fabrication.Prices
pub type PanelPrice = fabrication.PanelPrice
pub type AssemblyLine = assembly.AssemblyLine
pub type Package = assembly.Package
pub type Mount = assembly.Mount
pub type Packaging = purchasing.Packaging
pub type TestPrice = pricing.TestPrice
pub type Rush = pricing.Rush

// A quote.
pub type Quote = pricing.Quote
pub type Fabrication = fabrication.Fabrication
pub type Layout = panels.Layout
pub type Work = assembly.Work
pub type Purchase = purchasing.Purchase
pub type Need = purchasing.Need
pub type Bill = bill.Bill
pub type Item = bill.Item
pub type Charge = bill.Charge

// The refusals.
pub type NoClass = fabrication.NoClass
pub type Shortfall = fabrication.Shortfall
pub type Unlisted = lookup.Unlisted
pub type Kind = lookup.Kind
pub type TooFew = supply.TooFew
pub type TooLarge = numbers.TooLarge

// The kinds of number.
pub type Count = numbers.Count
pub type Positive = numbers.Positive
pub type Millimeters = numbers.Millimeters
pub type Length = numbers.Length
pub type Clearance = numbers.Clearance
pub type FeatureSize = numbers.FeatureSize
pub type Money = numbers.Money
pub type UnitPrice = numbers.UnitPrice
pub type Percent = numbers.Percent

// Returns a quote for each of the job's quantities, in their order.
pub fn quote(job: Job, factory: Factory) -> List<Quote>
    fails NoClass | Unlisted | TooFew | TooLarge {
  claim never panics
  claim terminates
  claim if succeeds { result.size == job.quantities.size }
  claim if succeeds {
    every at, run in result {
      run.quantity == job.quantities[at] and rules.is_sound(run, job, factory)
    }
  }

  claim if succeeds {
    every run in result { rules.gives_forgone_saving(run, job, factory.assembly) }
  }

  claim if succeeds { rules.is_all_listed(job, factory) }
  claim if fails Unlisted(missing) { rules.is_missing(missing, job, factory) }
  claim if fails NoClass(refusal) {
    not can_make(factory.fabrication, job.board)
      and explains(refusal, factory.fabrication, job.board)
  }

  claim if fails TooFew(refusal) {
    job.quantities.has(refusal.boards)
      and is_too_few(refusal, job.parts, job.have, factory.assembly)
  }

  // A good job is always quoted, as long as its numbers are ordinary ones.
  claim if ordinary.job(job) and ordinary.factory(factory) { never fails TooLarge }
  claim if ordinary.job(job)
      and ordinary.factory(factory)
      and can_make(factory.fabrication, job.board)
      and rules.is_all_listed(job, factory)
      and rules.has_enough_parts(job, factory) {
    succeeds
  }

  job.quantities.map(quantity => quote_run(job, factory, quantity))
}

// No quote can come from a class with two prices for the same layers and panel, since no Factory
// can hold one.
pub proof fn no_class_has_a_second_price(factory: Factory) {
  claim every _, class in factory.fabrication.classes { has_no_second_price(class.prices) }
}

// Fewer boards never cost more in total, whether or not the two quantities are asked for together.
pub proof fn fewer_boards_never_cost_more(job: Job, factory: Factory, quantities: Quantities) {
  spec reorder = Job { ..job, quantities }
  claim if quote(job, factory) returns runs and quote(reorder, factory) returns others {
    every few in runs {
      every many in others {
        if few.quantity <= many.quantity { few.total <= many.total }
      }
    }
  }

  prove every few: Quote, many: Quote {
    if rules.is_sound(few, job, factory)
        and rules.is_sound(many, reorder, factory)
        and few.quantity <= many.quantity {
      few.total <= many.total
    }
  } by {
    rules.fewer_cost_no_more(few, many, job, factory)
  }
}

// Having more tooling, stencils or parts never raises a total.
pub proof fn having_more_never_costs_more(job: Job, factory: Factory, more: Stock) {
  require rules.has_all(more, job.have), every name, _ in more.parts { job.parts.has(name) }

  spec richer = Job { ..job, have: more }
  claim if quote(richer, factory) returns runs and quote(job, factory) returns others {
    every at, run in runs { run.total <= others[at].total }
  }

  prove every rich: Quote, poor: Quote {
    if rules.is_sound(rich, richer, factory)
        and rules.is_sound(poor, job, factory)
        and rich.quantity == poor.quantity {
      rich.total <= poor.total
    }
  } by {
    rules.more_costs_no_more(rich, richer, poor, job, factory)
  }
}

// A run has a forgone saving exactly when it uses none of the customer's parts, and the same run
// with no handling fee uses some. It's what they save there, and it's less than the fee.
pub proof fn only_the_fee_forgoes_a_saving(job: Job, factory: Factory) {
  spec line = factory.assembly
  spec no_fee = Factory { ..factory, assembly: AssemblyLine { ..line, handling: 0 } }
  claim if quote(job, factory) returns runs and quote(job, no_fee) returns free {
    every at, run in runs {
      is_forgone(run.forgone_saving, run.purchases.values(), free[at].purchases.values(), line)
    }
  }

  prove every run: Quote {
    if rules.is_sound(run, job, no_fee) {
      are_best_buys(run.purchases, job.parts, job.have, line, run.quantity)
    }
  }
}

// What's left after a run has only parts on the job's list and names that the factory lists, so it
// can be the next job's `have`.
pub proof fn after_can_be_the_next_have(job: Job, factory: Factory) {
  claim if quote(job, factory) returns runs {
    every run in runs { rules.can_be_had(run.after, job, factory) }
  }

  prove every run: Quote {
    if rules.is_sound(run, job, factory) and rules.lists_stock(job.have, factory) {
      rules.can_be_had(run.after, job, factory)
    }
  } by {
    rules.after_can_be_had(run, job, factory)
  }
}
