// Puts each cost of a planned run on its line of the one-time or the per-board bill.

part of pricing

data Bills { one_time: Bill, per_board: Bill }

fn Plan.itemize(self, stencil_cents: i128, job: Job, factory: Factory) -> Bills {
  proved require @reused_stencils <= @surface.sides
  proved require stencil_cents == rules.stencil_cost(self, factory.assembly)
  proved require every _, purchase in @purchases { pays_for_spares(purchase) }
  claim if succeeds {
    result.one_time.lines() == rules.one_time_lines(self, job, factory)
      and result.per_board.lines() == rules.per_board_lines(self, job, factory)
  }

  claim if succeeds {
    result.one_time.total.units + result.per_board.total.units
      == rules.exact_total(self, job, factory)
  }

  claim if succeeds { rules.lists_services(job, factory) }
  claim if fails Unlisted(missing) { rules.is_missing(missing, job, factory) }
  claim if fails TooLarge(_) { rules.exact_total(self, job, factory) > Int.max_value() }

  parts = part_costs(@purchases)
  var one_time = @setup_bill(factory.assembly, stencil_cents, parts)
  var per_board = @making_bill(parts)
  factory.add_tests(job.tests.keys(), @quantity, edit one_time, edit per_board)
  if job.rush is some(name) {
    listed(factory.rushes, :rush, name).add_to(edit one_time, edit per_board)
  }

  Bills { one_time, per_board }
}

fn Plan.setup_bill(self, line: AssemblyLine, stencil_cents: i128, parts: PartCosts) -> Bill {
  spec unrushed = parts.loading.units + exact_handling(@purchases.values(), line)
  proved require @reused_stencils <= @surface.sides
  proved require stencil_cents == rules.stencil_cost(self, line)
  proved require parts.are_for(@purchases)
  claim if succeeds {
    result.lines() == rules.setup_lines(self, line)
      and result.rushed_cents() == rules.setup_work(self, line)
      and result.total.units == result.rushed_cents() + unrushed
  }

  claim if rules.setup_work(self, line) + unrushed <= Int.max_value() { succeeds }

  var costs = Bill()
  costs.add(:tooling, @fabrication.tooling_cost())
  costs.add(:stencils, Money.units(Int.of(stencil_cents) else fail TooLarge {}))
  costs.add(:surface_setup, times(line.surface_setup, @surface.sides))
  costs.add(:through_hole_setup, times(line.through_hole_setup, @through_hole.sides))
  costs.add(:loading, parts.loading)
  costs.add(:handling, handling_for(@purchases, line))
  costs
}

fn Plan.making_bill(self, parts: PartCosts) -> Bill {
  spec bought = parts.placed.units + parts.spare.units + parts.leftover.units
  proved require parts.are_for(@purchases)
  claim if succeeds {
    result.lines() == rules.making_lines(self)
      and result.rushed_cents() == rules.making_work(self)
      and result.total.units == result.rushed_cents() + bought
  }

  claim if rules.making_work(self) + bought <= Int.max_value() { succeeds }

  var costs = Bill()
  costs.add(:panels, @fabrication.panels_cost)
  costs.add(:placed_parts, parts.placed)
  costs.add(:spare_parts, parts.spare)
  costs.add(:leftover_parts, parts.leftover)
  costs.add(:surface_soldering, extended(@surface.soldering, @quantity))
  costs.add(:through_hole_soldering, extended(@through_hole.soldering, @quantity))
  costs
}

// What a run's purchases cost, by what becomes of the parts.
data PartCosts { placed: Money = 0, spare: Money = 0, leftover: Money = 0, loading: Money = 0 }

spec fn PartCosts.are_for(self, purchases: Map<Text, Purchase>) -> Bool {
  @placed.units == purchases.values().sum(rules.placed_cost)
    and @spare.units == purchases.values().sum(rules.spare_cost)
    and @leftover.units == purchases.values().sum(rules.leftover_cost)
    and @loading.units == purchases.values().sum(purchase => purchase.loading.units)
}

spec fn pays_for_spares(purchase: Purchase) -> Bool {
  0 <= exact_used(purchase) - purchase.mine <= purchase.bought
    and rules.leftover_cost(purchase) >= 0
    and (purchase.offer is not none or purchase.cost == 0)
}

proof fn plan_pays_for_spares(plan: Plan, job: Job, factory: Factory) {
  require supplies_all(
    plan.purchases.values(),
    job.parts,
    job.have,
    factory.assembly,
    plan.quantity,
  )
  claim every _, purchase in plan.purchases { pays_for_spares(purchase) }
}

fn part_costs(purchases: Map<Text, Purchase>) -> PartCosts {
  proved require every _, purchase in purchases { pays_for_spares(purchase) }
  claim if succeeds {
    result.placed.units + result.spare.units + result.leftover.units + result.loading.units
      == purchases.values().sum(exact_outlay)
  }

  claim if succeeds { result.are_for(purchases) }

  claim if purchases.values().sum(exact_outlay) <= Int.max_value() { succeeds }

  var costs = PartCosts {}
  for _, purchase in purchases {
    costs.loading = add_money(costs.loading, purchase.loading)
    offer = purchase.offer else continue

    // The customer's own parts are placed first. Each share is the difference of two rounded costs,
    // so the three add up to what's paid.
    unmet = purchase.need.placed - purchase.mine
    placed = extended(offer.each, max(unmet, 0))
    with_spares = extended(offer.each, unmet + purchase.spares)
    costs.placed = add_money(costs.placed, placed)
    costs.spare = add_money(costs.spare, with_spares - placed)
    costs.leftover = add_money(costs.leftover, purchase.cost - with_spares)
  }

  costs
}

fn Rush.surcharge(self, work: Money) -> Money { Money.units(percent_of(@percent, work.units)) }

// The percentage is rounded once, on all the work, and the per-board bill has whatever the one-time
// bill doesn't. Rounding each by itself could make the cheapest class a cent dearer than another.
fn Rush.add_to(self, edit one_time: Bill, edit per_board: Bill) {
  spec one_time_share = exact_percent(@percent, (old one_time).rushed_cents())
  spec surcharge =
    exact_percent(@percent, (old one_time).rushed_cents() + (old per_board).rushed_cents())
  claim if succeeds {
    one_time.lines() == (old one_time).lines() + [(:rush, @fee.units + one_time_share)]
      and per_board.lines() == (old per_board).lines() + [(:rush, surcharge - one_time_share)]
  }

  claim if succeeds {
    one_time.total.units == (old one_time).total.units + @fee.units + one_time_share
      and per_board.total.units == (old per_board).total.units + surcharge - one_time_share
  }

  spec subtotal = (old one_time).total.units + (old per_board).total.units
  claim if subtotal + @fee.units + surcharge <= Int.max_value() { succeeds }

  on_one_time = @surcharge(one_time.rushed_total())
  on_both = @surcharge(add_money(one_time.rushed_total(), per_board.rushed_total()))
  one_time.add(:rush, add_money(@fee, on_one_time))
  per_board.add(:rush, on_both - on_one_time)
}

fn Factory.add_tests(
  self,
  tests: [Text],
  quantity: Positive,
  edit one_time: Bill,
  edit per_board: Bill,
) {
  claim if succeeds {
    one_time.lines() == (old one_time).lines() + rules.test_setup_lines(tests, self)
      and per_board.lines() == (old per_board).lines() + rules.test_lines(tests, self, quantity)
  }

  spec setups = tests.sum(name => rules.test_setup_cost(name, self))
  spec testing = tests.sum(name => rules.test_cost(name, self, quantity))
  claim if succeeds {
    one_time.total.units == (old one_time).total.units + setups
      and one_time.rushed_cents() == (old one_time).rushed_cents() + setups
      and per_board.total.units == (old per_board).total.units + testing
      and per_board.rushed_cents() == (old per_board).rushed_cents() + testing
  }

  claim if succeeds {
    every name in tests { @tests.has(name) }
  }

  claim if fails Unlisted(missing) {
    missing.kind == :test and tests.has(missing.name) and not @tests.has(missing.name)
  }

  spec subtotal = (old one_time).total.units + (old per_board).total.units
  claim if subtotal + setups + testing <= Int.max_value() { never fails TooLarge }

  for name in tests {
    price = listed(@tests, :test, name)
    one_time.add(:test_setup(name), price.setup)
    per_board.add(:test(name), times(price.per_board, quantity))
  }
}
