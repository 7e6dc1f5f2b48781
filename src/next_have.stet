// Proves that what a run leaves would be accepted as the next job's `have`.

part of rules

pub spec fn can_be_had(have: Stock, job: Job, factory: Factory) -> Bool {
  lists_stock(have, factory) and every name, _ in have.parts { job.parts.has(name) }
}

pub proof fn after_can_be_had(run: Quote, job: Job, factory: Factory) {
  require is_sound(run, job, factory), lists_stock(job.have, factory)
  claim can_be_had(run.after, job, factory)

  // A part is left only if it was supplied, and just the job's parts are.
  prove every name, _ in run.after.parts { run.purchases.has(name) }
  prove run.purchases.keys() == job.parts.keys()
  prove every name: Text { run.purchases.has(name) == job.parts.has(name) }
  prove every name, _ in run.after.parts { job.parts.has(name) }
  prove every name, lots in run.after.parts { lists_lots(lots, factory.assembly.packagings) } by {
    prove lists_lots(lots_of(job.have, name), factory.assembly.packagings)
    prove supplies(
      run.purchases[name],
      job.parts[name],
      lots_of(job.have, name),
      factory.assembly,
      run.quantity,
    )
  }
}
