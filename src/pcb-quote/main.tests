// These tests run the real main on a simulated machine.
import server/scenarios { CommandResult, run_command, write_file }
import ../pricing { Quote }

const job_bytes: [u8] = embed "../../examples/job.json"
const factory_bytes: [u8] = embed "../../examples/factory.json"
const report_bytes: [u8] = embed "../../examples/quote.txt"

// Quotes the example job with one piece of its text, or of the factory's, replaced.
fn run_changed(from: Str, to: Str, arguments: Str = "job factory") -> CommandResult {
  run_files(job_bytes.replace(from, to), factory_bytes.replace(from, to), arguments)
}

fn run_files(job: [u8], factory: [u8], arguments: Str = "job factory") -> CommandResult {
  var outcome = CommandResult {}
  scenarios.run(main, autostart: false, () => {
    write_file("job", job)
    write_file("factory", factory)
    outcome = run_command(arguments)
  })

  outcome
}

fn job_having(have: Str) -> List<u8> { job_bytes.replace(`"rush"`, `"have": ` + have + `, "rush"`) }

fn run_having(have: Str, arguments: Str = "job factory") -> CommandResult {
  run_files(job_having(have), factory_bytes, arguments)
}

fn refused(exit_code: u8, message: Str) -> CommandResult {
  CommandResult { exit_code, stderr: "pcb-quote: {message}\n" }
}

test "the example's report is the one in examples/" with scenarios {
  scenarios.run(main, autostart: false, () => {
    write_file("job", job_bytes)
    write_file("factory", factory_bytes)
    expect run_command("job factory") == CommandResult { stdout: report_bytes.utf8_lossy() }
  })
}

test "a name can't break the tables or reach the terminal" with scenarios {
  outcome = run_changed("Debug header", `a\nb\u001b`)
  expect outcome.stdout.contains("\na\u{FFFD}b\u{FFFD} ")
}

test "a charge that comes to nothing is left out" with scenarios {
  outcome = run_changed(`"stencil": 25`, `"stencil": 0`)
  expect outcome.stdout.contains("Board tooling") and cells(outcome.stdout, "Stencils") is none
}

// The cells of the report's row that has this title.
fn cells(text: Str, title: Str) -> Text? {
  row = try text.lines().first_where(line => line.trim().starts_with("{title}  "))
  row.trim().trim_prefix(title).words().list().join(" ")
}

test "a charge is kept if it's only nothing at some quantities" {
  // The resistors cost 0.0011 each, and 1,585 boards use all but four of a reel.
  var job = json.decode_strict<Job>(job_bytes)
  job.parts.retain((name, _) => name == "10 k resistor")
  job.quantities = [1585, 5, 1585]
  stdout = report(quote(job, json.decode_strict<Factory>(factory_bytes)))
  expect cells(stdout, "Left over from minimum orders") == "0.00 10.93 0.00"
}

test "a layout that isn't rotated is shown as its columns and then its rows" with scenarios {
  outcome = run_changed(`"width": 52, "height": 38.5`, `"width": 103, "height": 93`)
  expect cells(outcome.stdout, "Columns x rows") == "2 x 3 2 x 3 4 x 6"
}

test "the quotes can be printed as JSON" with scenarios {
  outcome = run_changed("[5, 20, 250]", "[5]", "job factory --json")
  expect json.decode_strict<List<Quote>>(outcome.stdout).map(run => run.total) == [629.59]
}

test "the JSON has all of each quote, even a charge that comes to nothing" with scenarios {
  var factory = json.decode_strict<Factory>(factory_bytes)
  factory.assembly.stencil = 0
  outcome = run_changed(`"stencil": 25`, `"stencil": 0`, "job factory --json")
  expect json.decode_strict<List<Quote>>(outcome.stdout)
    == quote(json.decode_strict<Job>(job_bytes), factory)
  expect outcome.stdout.contains(`"stencils"`)
}

const some_stock = `{"tooling": [{"class": "standard", "panel": "quarter", "layers": 4}], `
  + `"stencils": [{"side": "top", "panel": "quarter"}], `
  + `"parts": {"Microcontroller": {"cut tape": 8}}}`

test "the report shows what's reused, and what's left" with scenarios {
  stdout = run_having(some_stock).stdout
  expect cells(stdout, "Tooling reused") == "yes yes yes"
  expect cells(stdout, "Stencils reused") == "1 1 1"
  expect stdout.lines().last_items(16).first_items(4) == [
    "Part              Boards  Placed  Spare  Mine  From lot  Bought     Each    Cost  Packaging  Left",
    "Microcontroller        5       5      3     8  cut tape       0             0.00             0",
    "                      20      20      5     8  cut tape      17  4.10000   69.70  cut tape   0",
    "                     250     250      3     0               260  2.80000  728.00  tray       8 cut tape, 7 tray",
  ]
}

test "so does the JSON, where a missing lot or offer is null" with scenarios {
  printed = run_having(some_stock, "job factory --json").stdout.words().list().join(" ")
  expect printed.contains(
    each(
      `"is_tooling_reused": true`,
      `"reused_stencils": 1`,
      `"lot": "cut tape", "mine": 8, "offer": null, "spares": 3, "bought": 0`,
      `"lot": null, "mine": 0, "offer": { "packaging": "tray"`,
      `"parts": { "Microcontroller": { "cut tape": 8, "tray": 7 }`,
    )
  )
}

fn factory_charging(handling: Str) -> List<u8> {
  factory_bytes.replace(`"stencil"`, `"handling": ` + handling + `, "stencil"`)
}

const eight_chips = `{"parts": {"Microcontroller": {"cut tape": 8}}}`

test "the report shows handling just after loading" with scenarios {
  stdout = run_files(job_having(eight_chips), factory_charging("10")).stdout
  expect cells(stdout.lines()[17], "Loading parts") == "27.00 33.00 19.00"
  expect cells(stdout.lines()[18], "Handling my parts") == "10.00 10.00 0.00"
  expect cells(stdout, "Total") == "606.79 717.34 2,891.15"
}

test "a handling fee of 0 is the same as none" with scenarios {
  outcome = run_files(job_having(eight_chips), each(factory_charging("0"), copy factory_bytes))
  expect cells(outcome.stdout, "Handling my parts") is none
  expect cells(outcome.stdout, "Total") == "596.79 707.34 2,891.15"
}

test "a handling fee in quotes is read as a number" with scenarios {
  outcome = run_files(job_having(eight_chips), factory_charging(each(`"10"`, "10")))
  expect cells(outcome.stdout, "Total") == "606.79 717.34 2,891.15"
}

test "a handling fee that no run pays is left out of the report" with scenarios {
  expect run_files(job_bytes, factory_charging("10"))
    == CommandResult { stdout: report_bytes.utf8_lossy() }
}

test "the JSON has it anyway, just after loading" with scenarios {
  stdout = run_files(job_bytes, factory_charging("10"), "job factory --json").stdout
  expect stdout.words()
    .list()
    .join(" ")
    .contains(`{ "charge": "loading", "amount": 27.00 }, { "charge": "handling", "amount": 0.00 }`)
}

const many_headers = `{"parts": {"Debug header": {"bulk": 300}}}`

test "the report ends by saying which runs not to send my parts for" with scenarios {
  stdout = run_files(job_having(many_headers), factory_charging("10")).stdout
  expect cells(stdout, "Total") == "629.59 717.89 2,820.55"
  expect stdout.cut_text(" 47 bulk\n").1
    == "\n"
      + "For a run of 5, don't send my parts: they'd save 6.20, less than the handling fee.\n"
      + "For a run of 20, don't send my parts: they'd save 9.30, less than the handling fee.\n"
}

test "the advice is in the order of the quantities, even one that's repeated" with scenarios {
  job = job_having(`{"parts": {"Microcontroller": {"tray": 2000}}}`)
    .replace("[5, 20, 250]", "[1000, 5, 1000]")
  stdout = run_files(job, factory_charging("5000")).stdout
  expect cells(stdout, "Total") == "9,333.95 629.59 9,333.95"
  expect stdout.lines().last_items(4) == [
    "",
    "For a run of 1,000, don't send my parts: they'd save 2,912.00, less than the handling fee.",
    "For a run of 5, don't send my parts: they'd save 34.80, less than the handling fee.",
    "For a run of 1,000, don't send my parts: they'd save 2,912.00, less than the handling fee.",
  ]
}

test "the JSON gives each forgone saving, or null" with scenarios {
  stdout = run_files(job_having(many_headers), factory_charging("10"), "job factory --json").stdout
  expect stdout.lines().filter_map(line => line.trim().strip_prefix(`"forgone_saving": `))
    == ["6.20,", "9.30,", "null,"]
}

test "there's advice only if the fee is what keeps my parts from being used" with scenarios {
  (have, handling, is_advised) = each(
    (many_headers, "6.20", false),
    (many_headers, "6.21", true),
    (`{"parts": {"100 nF capacitor": {"bulk": 500}}}`, "10", false),
  )
  outcome = run_files(job_having(have), factory_charging(handling))
  expect (outcome.exit_code, outcome.stdout.contains("For a run of 5,")) == (0, is_advised)
}

test "a handling fee that isn't an amount of money exits with 2" with scenarios {
  (handling, reason) = each(
    ("-1", "must be at least 0"),
    ("0.005", "must have at most 2 digits after the point"),
    ("true", "must be a number"),
  )
  expect run_files(job_bytes, factory_charging(handling))
    == refused(2, `factory: "assembly.handling": ` + reason)
}

test "a trace of 5.9 mil is compared exactly" with scenarios {
  (trace, classes, totals) = each(
    ("0.14986", "economy economy economy", "569.79 658.09 2,678.40"),
    ("0.149859", "standard standard advanced", "629.59 717.89 2,891.15"),
  )
  outcome = run_files(
    job_bytes.replace(
      `"trace": 0.127, "spacing": 0.127, "drill": 0.25`,
      `"trace": ` + trace + `, "spacing": 0.1524, "drill": 0.3`,
    ),
    factory_bytes.replace(`"trace": 0.1524`, `"trace": 0.14986`),
  )
  expect cells(outcome.stdout, "Class") == classes
  expect cells(outcome.stdout, "Total") == totals
}

test "a job that the factory can't quote exits with 1" with scenarios {
  (from, to, message) = each(
    (`"rush": "five days"`, `"rush": "now"`, `the factory lists no rush called "now"`),
    (`["flying probe"`, `["probe"`, `the factory lists no test called "probe"`),
    (`"QFN": {`, `"qfn": {`, `the factory lists no package called "QFN"`),
    (`"tray": {`, `"tray ": {`, `the factory lists no packaging called "tray"`),
    ("[5, 20, 250]", "[9223372036854775807]", "a count or an amount is too large to work out"),
    (
      `"width": 52`,
      `"width": 600`,
      "no class can make this board: economy needs wider traces; "
        + "standard has no panel that's large enough and priced for that many layers; "
        + "advanced has no panel that's large enough and priced for that many layers",
    ),
  )
  expect run_changed(from, to) == refused(1, message)
}

test "a part with no offers and too few in stock exits with 1" with scenarios {
  offers = `"offers": [{ "packaging": "bulk", "each": 0.31, "minimum": 20, "multiple": 10 }]`
  job = job_bytes
    .replace(",\n      " + offers, each("", `, "offers": []`))
    .replace(`"rush"`, `"have": {"parts": {"Debug header": {"bulk": 20}}}, "rush"`)
  expect run_files(job, factory_bytes)
    == refused(1, `"Debug header" has no offers, and no one lot of it is enough for 20 boards`)
}

test "a part that runs short is refused ahead of an unlisted rush" with scenarios {
  job = job_bytes
    .replace(`[{ "packaging": "bulk", "each": 0.31, "minimum": 20, "multiple": 10 }]`, "[]")
    .replace("[5, 20, 250]", "[1]")
    .replace("five days", each("five days", "now"))
  expect run_files(job, factory_bytes)
    == refused(1, `"Debug header" has no offers, and no one lot of it is enough for 1 board`)
}

test "an unlisted panel that I have is refused ahead of a board that can't be made" with scenarios {
  (job, message) = each(
    (
      copy job_bytes,
      "no class can make this board: economy needs wider traces; "
        + "standard has no price for that many layers; advanced has no price for that many layers",
    ),
    (
      job_having(`{"stencils": [{"side": "top", "panel": "half"}]}`),
      `the factory lists no panel called "half"`,
    ),
  )
  expect run_files(job.replace(`"layers": 4`, `"layers": 3`), factory_bytes) == refused(1, message)
}

test "a mistake in a file exits with 2, and says where it is" with scenarios {
  (from, to, message) = each(
    (`"width": 52`, `"width": 0`, `job: "board.size.width": must be more than 0`),
    (
      `"width": 52`,
      `"width": 52.00001`,
      `job: "board.size.width": must have at most 4 digits after the point`,
    ),
    (
      `"trace": 0.127`,
      `"trace": 0.1498601`,
      `job: "board.smallest.trace": must have at most 6 digits after the point`,
    ),
    (`"rush"`, `"rsh"`, `job: line 37: rsh isn't allowed here. Did you mean rush?`),
    ("[5, 20, 250]", "[]", `job: "quantities": needs at least one quantity`),
    ("[5, 20, 250]", "[0]", `job: "quantities[0]": must be at least 1`),
    ("Debug header", "Microcontroller", `job: part "Microcontroller": line 31: appears twice`),
    (`"optical inspection"]`, `"flying probe"]`, `job: "tests[1]": appears twice`),
    (`"tray": {`, `"reel": {`, `factory: packaging "reel": line 46: appears twice`),
    (
      `6, "top": 1`,
      "6",
      `job: part "Debug header": line 31: has to be placed on the top or the bottom`,
    ),
    (`"stencil": 25`, `"stencil": -25`, `factory: "assembly.stencil": must be at least 0`),
    (
      `"full": {`,
      `"whole": {`,
      `factory: class "advanced", field "prices[0].panel": line 26: `
        + `"full" isn't in the list of panels`,
    ),
  )
  expect run_changed(from, to) == refused(2, message)
}

test "a mistake inside an entry gives the entry's name" with scenarios {
  (from, to, message) = each(
    (
      `"pins": 2, "top": 6`,
      `"pins": 0, "top": 6`,
      `job: part "10 k resistor", field "pins": line 28: must be at least 1`,
    ),
    (
      "0.0019",
      "-1",
      `job: part "100 nF capacitor", field "offers[1].each": line 24: must be at least 0`,
    ),
    (
      `"pins": 6`,
      `"pns": 6`,
      `job: part "Debug header", field "pns": line 32: pns isn't allowed here. Did you mean pins?`,
    ),
    (
      `"per_joint": 0.008`,
      `"per_joint": -1`,
      `factory: package "QFN", field "per_joint": line 38: must be at least 0`,
    ),
    (`"fee": 90, `, "", `factory: rush "two days", field "fee": line 57: is needed`),
    (
      `"trace": 0.0889`,
      `"trace": 0.0889001`,
      `factory: class "advanced", field "smallest.trace": line 23: `
        + "must have at most 6 digits after the point",
    ),
    (
      `"border": 15`,
      `"border": 15.00001`,
      `factory: panel "full", field "border": line 5: must have at most 4 digits after the point`,
    ),
    (
      `"lost": 10`,
      `"lost": "ten"`,
      `factory: packaging "reel", field "lost": line 45: must be a whole number`,
    ),
    (
      `{ "setup": 35, "per_board": 1.5 }`,
      "35",
      `factory: test "x-ray": line 53: must be an object`,
    ),
  )
  expect run_changed(from, to) == refused(2, message)
}

test "a mistake in what I have exits with 2, and names any part at fault" with scenarios {
  sensor = `have: part "Humidity sensor"`
  (have, message) = each(
    (
      `{"parts": {"Humidity senser": {"cut tape": 17}}}`,
      `have: part "Humidity senser": line 37: isn't on the parts list`,
    ),
    (
      `{"parts": {"Debug h\u0065ader": {}, "R\u0031": {}}}`,
      `have: part "R\u0031": line 37: isn't on the parts list`,
    ),
    (
      `{"parts": {"Humidity sensor": {"cut tape": -1}}}`,
      sensor + `, field "cut tape": line 37: must be at least 0`,
    ),
    (
      `{"parts": {"Humidity sensor": {"tray": 1.5}}}`,
      sensor + `, field "tray": line 37: must be a whole number`,
    ),
    (
      `{"parts": {"Humidity sensor": {"tray": 1, "tray": 1}}}`,
      sensor + `, field "tray": line 37: appears twice`,
    ),
    (
      `{"parts": {"Humidity sensor": {}, "Humidity sensor": {}}}`,
      sensor + ": line 37: appears twice",
    ),
    (
      `{"stencils": [{"side": "top", "panel": "quarter"}, {"side": "top", "panel": "quarter"}]}`,
      `"have.stencils[1]": appears twice`,
    ),
    (
      `{"stencils": [{"side": "left", "panel": "quarter"}]}`,
      `"have.stencils[0].side": must be top or bottom`,
    ),
    (`{"stencils": ["top", "bottom"]}`, `"have.stencils[0]": must be an object`),
    (`{"stencils": [{"side": "top"}]}`, `"have.stencils[0].panel": is needed`),
    (
      `{"tooling": [{"class": "a", "panel": "b", "layers": 4}, `
        + `{"layers": 4, "panel": "b", "class": "a"}]}`,
      `"have.tooling[1]": appears twice`,
    ),
  )
  expect run_having(have) == refused(2, "job: {message}")
}

test "tooling without a count of layers exits with 2" with scenarios {
  (layers, reason) = each(
    ("", "is needed"),
    (`, "layers": 0`, "must be at least 1"),
    (`, "layers": -4`, "must be at least 1"),
    (`, "layers": 2.5`, "must be a whole number"),
    (`, "layers": "four"`, "must be a whole number"),
  )
  expect run_having(`{"tooling": [{"class": "standard", "panel": "quarter"` + layers + "}]}")
    == refused(2, `job: "have.tooling[0].layers": ` + reason)
}

test "a name in what I have that the factory doesn't list exits with 1" with scenarios {
  (have, message) = each(
    (`{"parts": {"Humidity sensor": {"tube": 17}}}`, `packaging called "tube"`),
    (
      `{"tooling": [{"class": "premium", "panel": "quarter", "layers": 4}]}`,
      `class called "premium"`,
    ),
    (`{"tooling": [{"class": "standard", "panel": "half", "layers": 4}]}`, `panel called "half"`),
    (`{"stencils": [{"side": "top", "panel": "half"}]}`, `panel called "half"`),
  )
  expect run_having(have) == refused(1, "the factory lists no {message}")
}

test "a price on a misspelled panel gives its class and the panel" with scenarios {
  expect run_changed(`"quarter", "tooling": 90`, `"quater", "tooling": 90`) == refused(
    2,
    `factory: class "standard", field "prices[1].panel": line 19: `
      + `"quater" isn't in the list of panels`,
  )
}

test "a panel that's spelled with an escape isn't blamed for another price" with scenarios {
  factory = factory_bytes
    .replace(`"quarter", "tooling": 25`, `"qu\u0061rter", "tooling": 25`)
    .replace(`"full", "tooling": 320`, `"fu\u0031l", "tooling": 320`)
  expect run_files(job_bytes, factory) == refused(
    2,
    `factory: class "advanced", field "prices[1].panel": line 27: `
      + `"fu\u0031l" isn't in the list of panels`,
  )
}

test "a second price for the same layers and panel is refused" with scenarios {
  (after, price, message) = each(
    (
      `"per_panel": 65 }`,
      `{"layers": 4, "panel": "quarter", "tooling": 60, "per_panel": 50}`,
      `class "standard", field "prices[2]": line 19: `
        + `is a second price for 4 layers on the panel "quarter"`,
    ),
    // This one repeats a row exactly, in a class that the board can't use.
    (
      `"per_panel": 48 }`,
      `{ "layers": 2, "panel": "quarter", "tooling": 25, "per_panel": 22 }`,
      `class "economy", field "prices[2]": line 12: `
        + `is a second price for 2 layers on the panel "quarter"`,
    ),
    (
      `"per_panel": 285 }`,
      `{"layers": 6, "panel": "f\u0075ll", "tooling": 1, "per_panel": 1}`,
      `class "advanced", field "prices[2]": line 27: `
        + `is a second price for 6 layers on the panel "f\u0075ll"`,
    ),
  )
  expect run_changed(after, "{after}, {price}") == refused(2, "factory: {message}")
}

test "a volume price is a class of its own" with scenarios {
  volume = `"volume": { "smallest": { "trace": 0.127, "spacing": 0.127, "drill": 0.25 }, `
    + `"prices": [{ "layers": 4, "panel": "quarter", "tooling": 150, "per_panel": 20 }, `
    + `{ "layers": 4, "panel": "full", "tooling": 200, "per_panel": 45 }] }`
  last_class_end = "285 }\n        ]\n      }"
  outcome = run_changed(last_class_end, "{last_class_end}, {volume}")
  expect cells(outcome.stdout, "Class") == "standard standard volume"
  expect cells(outcome.stdout, "Panel") == "quarter quarter full"
  expect cells(outcome.stdout, "Total") == "629.59 717.89 2,448.40"
}

test "a name in a message can't break its line or reach the terminal" with scenarios {
  job = job_bytes.replace("Debug header", `a\nb\u001b` + "\u{202E}")
  expect run_files(job.replace(`"pins": 6`, `"pins": 0`), factory_bytes)
    == refused(2, `job: part "a\nb\u001b\xe2\x80\xae", field "pins": line 32: must be at least 1`)
}

test "a file that isn't JSON blames no entry" with scenarios {
  expect run_changed(`"Humidity sensor": {`, `"Humidity sensor": {{`)
    == refused(2, "job: must be JSON, but has a syntax error at line 16, column 25")
}

test "a syntax error after half of a surrogate pair blames no entry" with scenarios {
  expect run_changed(`"height": 304.8`, `"height\ud800: 304.8`)
    == refused(2, `factory: "*": has half of a surrogate pair`)
}

test "a byte-order mark, or a later mistake of any kind, doesn't hide the name" with scenarios {
  later = each(`"\ud800"`, `1, "rush": 2`, "[".repeat(20_000) + "]".repeat(20_000))
  job = job_bytes.replace(`"pins": 6`, `"pins": 0`).replace(`"five days"`, later)
  expect run_files(concat(["\u{FEFF}", job]), factory_bytes)
    == refused(2, `job: part "Debug header", field "pins": line 32: must be at least 1`)
}

test "a missing file exits with 2" with scenarios {
  scenarios.run(main, autostart: false, () => {
    expect run_command("job factory") == refused(2, "job: no such file or folder")
  })
}

test "a wrong option exits with 2" with scenarios {
  scenarios.run(main, autostart: false, () => {
    expect run_command("job factory --x") == refused(2, "unknown option --x (see --help)")
  })
}
