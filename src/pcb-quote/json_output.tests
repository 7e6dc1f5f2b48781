// What the command prints with --json.

import json
import pcb_quote { Factory, Job, Quote, quote }
import server/scenarios
import ./command {
  factory_bytes, factory_charging, job_bytes, job_having, many_headers, run_changed, run_files,
  run_having, some_stock,
}

fn on_one_line(text: Str) -> Text { text.words().list().join(" ") }

test "the quotes can be printed as JSON" with scenarios {
  outcome = run_changed("[5, 20, 250]", "[5]", "job factory --json")
  expect json.decode_strict<List<Quote>>(outcome.stdout).map(run => run.total) == [629.59]
}

test "the JSON has all of each quote, even a charge that comes to nothing" with scenarios {
  var factory = json.decode_strict<Factory>(factory_bytes)
  factory.assembly.stencil = 0
  outcome = run_changed(`"stencil": 25`, `"stencil": 0`, "job factory --json")
  expect json.decode_strict<List<Quote>>(outcome.stdout)
    == quote(json.decode_strict<Job>(job_bytes), factory)
  expect outcome.stdout.contains(`"stencils"`)
}

test "the JSON shows what's reused and left, and null for a missing lot or offer" with scenarios {
  printed = on_one_line(run_having(some_stock, "job factory --json").stdout)
  expect printed.contains(
    each(
      `"is_tooling_reused": true`,
      `"reused_stencils": 1`,
      `"lot": "cut tape", "mine": 8, "offer": null, "spares": 3, "bought": 0`,
      `"lot": null, "mine": 0, "offer": { "packaging": "tray"`,
      `"parts": { "Microcontroller": { "cut tape": 8, "tray": 7 }`,
    )
  )
}

test "the JSON has handling just after loading, even if no run pays it" with scenarios {
  stdout = run_files(job_bytes, factory_charging("10"), "job factory --json").stdout
  expect on_one_line(stdout)
    .contains(`{ "charge": "loading", "amount": 27.00 }, { "charge": "handling", "amount": 0.00 }`)
}

test "the JSON gives each forgone saving, or null" with scenarios {
  stdout = run_files(job_having(many_headers), factory_charging("10"), "job factory --json").stdout
  expect stdout.lines().filter_map(line => line.trim().strip_prefix(`"forgone_saving": `))
    == ["6.20,", "9.30,", "null,"]
}
