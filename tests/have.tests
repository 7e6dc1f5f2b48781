// Quotes the example job for a customer who already has tooling, stencils or parts.

import json
import pcb_quote { Charge, Factory, Job, Money, Quote, Stock, Unlisted, quote }

const job_bytes: [u8] = embed "../examples/job.json"
const factory_bytes: [u8] = embed "../examples/factory.json"

fn stock(source: Str) -> Stock { json.decode_strict<Stock>(source) }

fn example(have: Str) -> Job {
  Job { ..json.decode_strict<Job>(job_bytes), have: stock(have) }
}

fn priced(job: Job) -> List<Quote> { quote(job, json.decode_strict<Factory>(factory_bytes)) }

// Returns the quotes for 5, 20 and 250 boards.
fn having(have: Str) -> List<Quote> { priced(example(have)) }

fn totals(runs: [Quote]) -> List<Money> { runs.map(run => run.total) }

fn charged(run: Quote, charge: Charge) -> Money {
  (run.one_time.items + run.per_board.items).first_where(item => item.charge == charge)?.amount
    else panic("every quote has this charge")
}

const usual_totals: List<Money> = [629.59, 717.89, 2891.15]

test "having nothing changes no total" { expect totals(having("\{}")) == usual_totals }

test "tooling that I have isn't charged or rushed, and can change the class" {
  runs = having(`{"tooling": [{"class": "standard", "panel": "quarter"}]}`)
  expect totals(runs) == [526.09, 614.39, 2810.65]
  for run in runs {
    expect (run.fabrication.class, run.fabrication.is_tooling_reused) == ("standard", true)
    expect charged(run, :tooling) == 0
  }
}

test "tooling that can't make the board is never used" {
  // The economy class is too coarse, and the standard one has no price on the full panel.
  runs = having(
    each(
      `{"tooling": [{"class": "economy", "panel": "quarter"}]}`,
      `{"tooling": [{"class": "standard", "panel": "full"}]}`,
    )
  )
  expect totals(runs) == usual_totals
  expect runs.all(run => not run.fabrication.is_tooling_reused)
}

test "tooling for an unlisted class or panel is refused" {
  expect having(`{"tooling": [{"class": "premium", "panel": "quarter"}]}`) fails Unlisted {
    kind: :class,
    name: "premium",
  }

  expect having(`{"tooling": [{"class": "economy", "panel": "half"}]}`) fails Unlisted {
    kind: :panel,
    name: "half",
  }
}

test "a side whose stencil I have still pays for its setup" {
  runs = having(`{"tooling": [{"class": "standard", "panel": "quarter"}], "stencils": ["top"]}`)
  expect totals(runs) == [497.34, 585.64, 2781.9]
  for run in runs {
    expect (run.fabrication.class, run.reused_stencils) == ("standard", 1)
    expect (charged(run, :tooling), charged(run, :stencils)) == (0, 25)
    expect charged(run, :surface_setup) == 120
  }
}

test "a stencil for a side with no surface parts saves nothing" {
  var job = example(`{"stencils": ["bottom"]}`)
  job.parts["100 nF capacitor"].bottom = 0
  job.parts["Debug header"].bottom = 1
  run = priced(job)[0]
  expect (run.reused_stencils, charged(run, :stencils)) == (0, 25)
}
