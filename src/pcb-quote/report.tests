import json
import pcb_quote { Factory, Job, NoClass, quote }
import server/scenarios { CommandResult }
import ../samples { Sample, up_to_forty }
import ./command {
  cells, eight_chips, factory_bytes, factory_charging, job_bytes, job_having, many_headers,
  run_changed, run_files, run_having, some_stock,
}

const report_bytes: [u8] = embed "../../examples/quote.txt"

test "the example's report is the one in examples/" with scenarios {
  expect run_files(job_bytes, factory_bytes) == CommandResult { stdout: report_bytes.utf8_lossy() }
}

test "a name can't break the tables or reach the terminal" with scenarios {
  outcome = run_changed("Debug header", `a\nb\u001b`)
  expect outcome.stdout.contains("\na\u{FFFD}b\u{FFFD} ")
}

test "a layout that isn't rotated is shown as its columns and then its rows" with scenarios {
  outcome = run_changed(`"width": 52, "height": 38.5`, `"width": 103, "height": 93`)
  expect cells(outcome.stdout, "Columns x rows") == "2 x 3 2 x 3 4 x 6"
}

test "a charge that comes to nothing is left out" with scenarios {
  outcome = run_changed(`"stencil": 25`, `"stencil": 0`)
  expect outcome.stdout.contains("Board tooling") and cells(outcome.stdout, "Stencils") is none
}

test "a charge is kept if it's only nothing at some quantities" {
  // The resistors cost 0.0011 each, and 1,585 boards use all but four of a reel.
  var job = json.decode_strict<Job>(job_bytes)
  job.parts.retain((name, _) => name == "10 k resistor")
  job.quantities = [1585, 5, 1585]
  stdout = report(quote(job, json.decode_strict<Factory>(factory_bytes)))
  expect cells(stdout, "Left over from minimum orders") == "0.00 10.93 0.00"
}

test "the report shows what's reused, and what's left" with scenarios {
  stdout = run_having(some_stock).stdout
  expect cells(stdout, "Tooling reused") == "yes yes yes"
  expect cells(stdout, "Stencils reused") == "1 1 1"
  expect stdout.lines().last_items(16).first_items(4) == [
    "Part              Boards  Placed  Spare  Mine  From lot  Bought     Each    Cost  Packaging  Left",
    "Microcontroller        5       5      3     8  cut tape       0             0.00             0",
    "                      20      20      5     8  cut tape      17  4.10000   69.70  cut tape   0",
    "                     250     250      3     0               260  2.80000  728.00  tray       8 cut tape, 7 tray",
  ]
}

test "the report shows handling just after loading" with scenarios {
  stdout = run_files(job_having(eight_chips), factory_charging("10")).stdout
  rows = stdout.lines()
  at = rows.find_where(line => line.contains("Loading parts")) else panic("parts are loaded")
  expect cells(rows[at], "Loading parts") == "27.00 33.00 19.00"
  expect cells(rows[at + 1], "Handling my parts") == "10.00 10.00 0.00"
  expect cells(stdout, "Total") == "606.79 717.34 2,891.15"
}

test "a handling fee that no run pays is left out of the report" with scenarios {
  expect run_files(job_bytes, factory_charging("10"))
    == CommandResult { stdout: report_bytes.utf8_lossy() }
}

test "the report ends by saying which runs not to send my parts for" with scenarios {
  stdout = run_files(job_having(many_headers), factory_charging("10")).stdout
  expect cells(stdout, "Total") == "629.59 717.89 2,820.55"
  expect stdout.cut_text(" 47 bulk\n").1
    == "\n"
      + "For a run of 5, don't send my parts: they'd save 6.20, less than the handling fee.\n"
      + "For a run of 20, don't send my parts: they'd save 9.30, less than the handling fee.\n"
}

test "the advice is in the order of the quantities, even one that's repeated" with scenarios {
  job = job_having(`{"parts": {"Microcontroller": {"tray": 2000}}}`)
    .replace("[5, 20, 250]", "[1000, 5, 1000]")
  stdout = run_files(job, factory_charging("5000")).stdout
  expect cells(stdout, "Total") == "9,333.95 629.59 9,333.95"
  expect stdout.lines().last_items(4) == [
    "",
    "For a run of 1,000, don't send my parts: they'd save 2,912.00, less than the handling fee.",
    "For a run of 5, don't send my parts: they'd save 34.80, less than the handling fee.",
    "For a run of 1,000, don't send my parts: they'd save 2,912.00, less than the handling fee.",
  ]
}

test "there's advice only if the fee is what keeps my parts from being used" with scenarios {
  (have, handling, is_advised) = each(
    (many_headers, "6.20", false),
    (many_headers, "6.21", true),
    (`{"parts": {"100 nF capacitor": {"bulk": 500}}}`, "10", false),
  )
  outcome = run_files(job_having(have), factory_charging(handling))
  expect (outcome.exit_code, outcome.stdout.contains("For a run of 5,")) == (0, is_advised)
}

test "any report ends with advice for just the runs that forgo a saving" (sample: Sample) {
  runs = quote(sample.job(up_to_forty + [1000, 1]), sample.factory()) catch NoClass(_) { return }
  var advice = List<Text>()
  for run in runs {
    saving = run.forgone_saving else continue
    advice.push(
      "For a run of {run.quantity.with_commas()}, don't send my parts: "
        + "they'd save {saving.text().with_commas()}, less than the handling fee."
    )
  }

  // Four blank lines divide the tables, and a fifth comes only before advice.
  sections = report(runs).split_text("\n\n").list()
  expect sections.get(5)?.lines().join("\n")
    == if advice.is_empty() { none } else { advice.join("\n") }
}
