// What a run leaves for the next one.

import json
import pcb_quote { Job, Part, Quote }
import ./example {
  after_five, example_job, having, left, priced, totals, two_layer_tooling, usual_totals,
}

fn tooling_after(run: Quote) -> Text {
  run.after.tooling.map(made => "{made.class} {made.panel} {made.layers}").join(", ")
}

test "a first run leaves its tooling, its stencils and its leftover parts" {
  runs = priced(example_job())
  expect totals(runs) == usual_totals
  expect json.encode(runs[0].after) == after_five
}

test "a second run starts from what the first left, at each quantity" {
  runs = having(after_five)
  expect totals(runs) == [410.89, 542.79, 2717.65]
  expect runs.all(run => run.fabrication.class == "standard")
  expect json.encode(runs[2].after.parts)
    == `{"Microcontroller":{"tray":7},"100 nF capacitor":{"cut tape":6,"reel":6305},`
      + `"10 k resistor":{"reel":8355},"Debug header":{"bulk":1}}`
}

test "tooling for other layers is kept, ahead of the run's own" {
  expect having(two_layer_tooling).map(tooling_after) == [
    "standard quarter 2, standard quarter 4",
    "standard quarter 2, standard quarter 4",
    "standard quarter 2, advanced full 4",
  ]
}

test "tooling that isn't used is kept, with the run's own" {
  runs = having(`{"tooling": [{"class": "economy", "panel": "quarter", "layers": 4}]}`)
  expect runs.map(tooling_after) == [
    "economy quarter 4, standard quarter 4",
    "economy quarter 4, standard quarter 4",
    "economy quarter 4, advanced full 4",
  ]
}

test "what I'll have has all three fields, even for bare boards" {
  run = priced(Job { ..example_job(), parts: Map() })[0]
  expect json.encode(run.after)
    == `{"tooling":[{"class":"standard","panel":"quarter","layers":4}],`
      + `"stencils":[],"parts":{}}`
}

test "two parts that are alike are bought and left over apart" {
  var job = example_job()
  resistor = job.parts["10 k resistor"]
  job.parts.retain((name, _) => name != "10 k resistor")
  for name in ["R1", "R2"] { job.parts[name] = Part { ..resistor, top: 3 } }
  runs = priced(job)
  expect totals(runs) == [643.59, 731.89, 2905.15]
  expect left(runs[0], each("R1", "R2")) == `{"reel":9955}`
}

test "leftovers take the place of an empty lot, and other empty lots are left out" {
  runs = having(`{"parts": {"10 k resistor": {"tray": 0, "reel": 0, "bulk": 1}}}`)
  expect left(runs[0], "10 k resistor") == `{"reel":9940,"bulk":1}`
}

test "the largest lot is counted exactly" {
  runs = having(`{"parts": {"Debug header": {"bulk": 9223372036854775807}}}`)
  expect left(runs[0], "Debug header") == `{"bulk":9223372036854775801}`
}
