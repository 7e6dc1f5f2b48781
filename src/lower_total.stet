// Proves that if one run has no more boards than another, and pays no more for its bare boards with
// their stencils or for its parts, then its total is no higher. The proofs about fewer boards and
// about having more both end with this.

part of rules

// Whether two jobs differ only in their quantities and in what the customer has.
spec fn is_same_work(job: Job, other: Job) -> Bool {
  identical(job.board, other.board)
    and identical(job.parts, other.parts)
    and identical(job.tests, other.tests)
    and job.rush == other.rush
}

proof fn total_is_no_higher(low: Plan, low_job: Job, high: Plan, high_job: Job, factory: Factory) {
  require is_same_work(low_job, high_job), low.quantity <= high.quantity
  require is_planned(low, low_job, factory), is_planned(high, high_job, factory)
  require exact_cost_with_stencils(low.fabrication, stencil_need_of(low, factory), low_job.have)
    <= exact_cost_with_stencils(high.fabrication, stencil_need_of(high, factory), high_job.have)
  require exact_supply(low.purchases.values(), factory.assembly)
    <= exact_supply(high.purchases.values(), factory.assembly)
  claim exact_total(low, low_job, factory) <= exact_total(high, high_job, factory)

  low_work = all_work(low, low_job, factory)
  high_work = all_work(high, high_job, factory)
  prove 0 <= low_work <= high_work by {
    sum_le(
      low_job.tests.keys(),
      name => test_cost(name, factory, low.quantity),
      name => test_cost(name, factory, high.quantity),
    )
  }

  if rush_of(low_job, factory) is some(rush) { percent_rises(rush.percent, low_work, high_work) }
}

proof fn percent_rises(percent: Percent, less: Int, more: Int) {
  require 0 <= less <= more
  claim exact_percent(percent, less) <= exact_percent(percent, more)
}
