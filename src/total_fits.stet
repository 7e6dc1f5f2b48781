// Proves that the total of an ordinary job fits in 64 bits.

part of rules

pub proof fn total_fits(plan: Plan, job: Job, factory: Factory) {
  require ordinary.job(job), ordinary.factory(factory), ordinary.plan(plan)
  claim exact_total(plan, job, factory) <= Int.max_value()

  work_is_bounded(plan, job, factory)
  sum_bounds(plan.purchases.values(), exact_outlay, 0, ordinary.max_part_cents)

  // A rush of 1,000% at most adds ten times the work.
  prove if rush_of(job, factory) is some(rush) {
    exact_percent(rush.percent, all_work(plan, job, factory)) <= 10 * ordinary.max_work_cents
  }
}

proof fn work_is_bounded(plan: Plan, job: Job, factory: Factory) {
  require ordinary.job(job), ordinary.factory(factory), ordinary.plan(plan)
  claim 0 <= all_work(plan, job, factory) <= ordinary.max_work_cents

  tests = job.tests.keys()
  sum_bounds(tests, name => test_setup_cost(name, factory), 0, ordinary.max_test_cents)
  sum_bounds(tests, name => test_cost(name, factory, plan.quantity), 0, ordinary.max_test_cents)
}
