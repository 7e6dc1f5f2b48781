// Helpers that quote the example job for a customer who already has tooling, stencils or parts, and
// that read the quotes.

import json
import pcb_quote { Charge, Factory, Job, Money, Quantities, Quote, Stock, quote }

const job_bytes: [u8] = embed "../examples/job.json"
const factory_bytes: [u8] = embed "../examples/factory.json"

// The totals for 5, 20 and 250 boards, for a customer who has nothing.
pub const usual_totals: List<Money> = [629.59, 717.89, 2891.15]

// These are values of `have`.
pub const eight_chips = `{"parts": {"Microcontroller": {"cut tape": 8}}}`

pub const tooling_and_stencil =
  `{"tooling": [{"class": "standard", "panel": "quarter", "layers": 4}], `
    + `"stencils": [{"side": "top", "panel": "quarter"}]}`

pub const two_layer_tooling =
  `{"tooling": [{"class": "standard", "panel": "quarter", "layers": 2}]}`

// What a first run of five boards leaves.
pub const after_five = `{"tooling":[{"class":"standard","panel":"quarter","layers":4}],`
  + `"stencils":[{"side":"top","panel":"quarter"},{"side":"bottom","panel":"quarter"}],`
  + `"parts":{"Humidity sensor":{"cut tape":17},"100 nF capacitor":{"cut tape":6},`
  + `"10 k resistor":{"reel":9940},"Debug header":{"bulk":14}}}`

pub fn example_job() -> Job { json.decode_strict<Job>(job_bytes) }

pub fn job_having(have: Str) -> Job {
  Job { ..example_job(), have: json.decode_strict<Stock>(have) }
}

// The example, for a customer who supplies the microcontrollers.
pub fn scarce(quantities: Quantities) -> Job {
  var job = job_having(`{"parts": {"Microcontroller": {"cut tape": 7, "tray": 6}}}`)
  job.parts["Microcontroller"].offers = []
  Job { ..job, quantities }
}

// Quotes a job at the example's prices, with any that are given in their place.
pub fn priced(job: Job, stencil: Money? = none, handling: Money? = none) -> List<Quote> {
  var factory = json.decode_strict<Factory>(factory_bytes)
  if stencil is some(price) { factory.assembly.stencil = price }
  if handling is some(fee) { factory.assembly.handling = fee }
  quote(job, factory)
}

// Returns the quotes for 5, 20 and 250 boards.
pub fn having(have: Str) -> List<Quote> { priced(job_having(have)) }

pub fn totals(runs: [Quote]) -> List<Money> { runs.map(run => run.total) }

pub fn charged(run: Quote, charge: Charge) -> Money {
  (run.one_time.items + run.per_board.items).first_where(item => item.charge == charge)?.amount
    else panic("every quote has this charge")
}

pub fn mine_and_bought(runs: [Quote], part: Str) -> List<(Int, Int)> {
  runs.map(run => (run.purchases[part].mine, run.purchases[part].bought))
}

// Returns what's left of a part as JSON, which shows the order of its lots.
pub fn left(run: Quote, part: Str) -> Text { json.encode(run.after.parts.get(part)) }

pub fn stencils_after(run: Quote) -> Text {
  run.after.stencils.map(stencil => "{stencil.side.name} {stencil.panel}").join(", ")
}
