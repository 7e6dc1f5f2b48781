// A file with a mistake in it exits with 2, and the message says where the mistake is.

import server/scenarios
import ./command {
  factory_bytes, factory_charging, job_bytes, refused, run_changed, run_files, run_having,
}

test "a mistake in a file exits with 2, and says where it is" with scenarios {
  (from, to, message) = each(
    (`"width": 52`, `"width": 0`, `job: "board.size.width": must be more than 0`),
    (
      `"width": 52`,
      `"width": 52.00001`,
      `job: "board.size.width": must have at most 4 digits after the point`,
    ),
    (
      `"trace": 0.127`,
      `"trace": 0.1498601`,
      `job: "board.smallest.trace": must have at most 6 digits after the point`,
    ),
    (`"rush"`, `"rsh"`, `job: line 37: rsh isn't allowed here. Did you mean rush?`),
    ("[5, 20, 250]", "[]", `job: "quantities": needs at least one quantity`),
    ("[5, 20, 250]", "[0]", `job: "quantities[0]": must be at least 1`),
    ("Debug header", "Microcontroller", `job: part "Microcontroller": line 31: appears twice`),
    (`"optical inspection"]`, `"flying probe"]`, `job: "tests[1]": appears twice`),
    (`"tray": {`, `"reel": {`, `factory: packaging "reel": line 46: appears twice`),
    (
      `6, "top": 1`,
      "6",
      `job: part "Debug header": line 31: has to be placed on the top or the bottom`,
    ),
    (`"stencil": 25`, `"stencil": -25`, `factory: "assembly.stencil": must be at least 0`),
    (
      `"full": {`,
      `"whole": {`,
      `factory: class "advanced", field "prices[0].panel": line 26: `
        + `"full" isn't in the list of panels`,
    ),
  )
  expect run_changed(from, to) == refused(2, message)
}

test "a mistake inside an entry gives the entry's name" with scenarios {
  (from, to, message) = each(
    (
      `"pins": 2, "top": 6`,
      `"pins": 0, "top": 6`,
      `job: part "10 k resistor", field "pins": line 28: must be at least 1`,
    ),
    (
      "0.0019",
      "-1",
      `job: part "100 nF capacitor", field "offers[1].each": line 24: must be at least 0`,
    ),
    (
      `"pins": 6`,
      `"pns": 6`,
      `job: part "Debug header", field "pns": line 32: pns isn't allowed here. Did you mean pins?`,
    ),
    (
      `"per_joint": 0.008`,
      `"per_joint": -1`,
      `factory: package "QFN", field "per_joint": line 38: must be at least 0`,
    ),
    (`"fee": 90, `, "", `factory: rush "two days", field "fee": line 57: is needed`),
    (
      `"trace": 0.0889`,
      `"trace": 0.0889001`,
      `factory: class "advanced", field "smallest.trace": line 23: `
        + "must have at most 6 digits after the point",
    ),
    (
      `"border": 15`,
      `"border": 15.00001`,
      `factory: panel "full", field "border": line 5: must have at most 4 digits after the point`,
    ),
    (
      `"lost": 10`,
      `"lost": "ten"`,
      `factory: packaging "reel", field "lost": line 45: must be a whole number`,
    ),
    (
      `{ "setup": 35, "per_board": 1.5 }`,
      "35",
      `factory: test "x-ray": line 53: must be an object`,
    ),
  )
  expect run_changed(from, to) == refused(2, message)
}

test "a mistake in what I have exits with 2, and names any part at fault" with scenarios {
  sensor = `have: part "Humidity sensor"`
  (have, message) = each(
    (
      `{"parts": {"Humidity senser": {"cut tape": 17}}}`,
      `have: part "Humidity senser": line 37: isn't on the parts list`,
    ),
    (
      `{"parts": {"Debug h\u0065ader": {}, "R\u0031": {}}}`,
      `have: part "R\u0031": line 37: isn't on the parts list`,
    ),
    (
      `{"parts": {"Humidity sensor": {"cut tape": -1}}}`,
      sensor + `, field "cut tape": line 37: must be at least 0`,
    ),
    (
      `{"parts": {"Humidity sensor": {"tray": 1.5}}}`,
      sensor + `, field "tray": line 37: must be a whole number`,
    ),
    (
      `{"parts": {"Humidity sensor": {"tray": 1, "tray": 1}}}`,
      sensor + `, field "tray": line 37: appears twice`,
    ),
    (
      `{"parts": {"Humidity sensor": {}, "Humidity sensor": {}}}`,
      sensor + ": line 37: appears twice",
    ),
    (
      `{"stencils": [{"side": "top", "panel": "quarter"}, {"side": "top", "panel": "quarter"}]}`,
      `"have.stencils[1]": appears twice`,
    ),
    (
      `{"stencils": [{"side": "left", "panel": "quarter"}]}`,
      `"have.stencils[0].side": must be top or bottom`,
    ),
    (`{"stencils": ["top", "bottom"]}`, `"have.stencils[0]": must be an object`),
    (`{"stencils": [{"side": "top"}]}`, `"have.stencils[0].panel": is needed`),
    (
      `{"tooling": [{"class": "a", "panel": "b", "layers": 4}, `
        + `{"layers": 4, "panel": "b", "class": "a"}]}`,
      `"have.tooling[1]": appears twice`,
    ),
  )
  expect run_having(have) == refused(2, "job: {message}")
}

test "tooling without a count of layers exits with 2" with scenarios {
  (layers, reason) = each(
    ("", "is needed"),
    (`, "layers": 0`, "must be at least 1"),
    (`, "layers": -4`, "must be at least 1"),
    (`, "layers": 2.5`, "must be a whole number"),
    (`, "layers": "four"`, "must be a whole number"),
  )
  expect run_having(`{"tooling": [{"class": "standard", "panel": "quarter"` + layers + "}]}")
    == refused(2, `job: "have.tooling[0].layers": ` + reason)
}

test "a handling fee that isn't an amount of money exits with 2" with scenarios {
  (handling, reason) = each(
    ("-1", "must be at least 0"),
    ("0.005", "must have at most 2 digits after the point"),
    ("true", "must be a number"),
  )
  expect run_files(job_bytes, factory_charging(handling))
    == refused(2, `factory: "assembly.handling": ` + reason)
}

test "a price on a misspelled panel gives its class and the panel" with scenarios {
  expect run_changed(`"quarter", "tooling": 90`, `"quater", "tooling": 90`) == refused(
    2,
    `factory: class "standard", field "prices[1].panel": line 19: `
      + `"quater" isn't in the list of panels`,
  )
}

test "a panel that's spelled with an escape isn't blamed for another price" with scenarios {
  factory = factory_bytes
    .replace(`"quarter", "tooling": 25`, `"qu\u0061rter", "tooling": 25`)
    .replace(`"full", "tooling": 320`, `"fu\u0031l", "tooling": 320`)
  expect run_files(job_bytes, factory) == refused(
    2,
    `factory: class "advanced", field "prices[1].panel": line 27: `
      + `"fu\u0031l" isn't in the list of panels`,
  )
}

test "a second price for the same layers and panel is refused" with scenarios {
  (after, price, message) = each(
    (
      `"per_panel": 65 }`,
      `{"layers": 4, "panel": "quarter", "tooling": 60, "per_panel": 50}`,
      `class "standard", field "prices[2]": line 19: `
        + `is a second price for 4 layers on the panel "quarter"`,
    ),
    // This one repeats a row exactly, in a class that the board can't use.
    (
      `"per_panel": 48 }`,
      `{ "layers": 2, "panel": "quarter", "tooling": 25, "per_panel": 22 }`,
      `class "economy", field "prices[2]": line 12: `
        + `is a second price for 2 layers on the panel "quarter"`,
    ),
    (
      `"per_panel": 285 }`,
      `{"layers": 6, "panel": "f\u0075ll", "tooling": 1, "per_panel": 1}`,
      `class "advanced", field "prices[2]": line 27: `
        + `is a second price for 6 layers on the panel "f\u0075ll"`,
    ),
  )
  expect run_changed(after, "{after}, {price}") == refused(2, "factory: {message}")
}

test "a name in a message can't break its line or reach the terminal" with scenarios {
  job = job_bytes.replace("Debug header", `a\nb\u001b` + "\u{202E}")
  expect run_files(job.replace(`"pins": 6`, `"pins": 0`), factory_bytes)
    == refused(2, `job: part "a\nb\u001b\xe2\x80\xae", field "pins": line 32: must be at least 1`)
}

test "a file that isn't JSON blames no entry" with scenarios {
  expect run_changed(`"Humidity sensor": {`, `"Humidity sensor": {{`)
    == refused(2, "job: must be JSON, but has a syntax error at line 16, column 25")
}

test "a syntax error after half of a surrogate pair blames no entry" with scenarios {
  expect run_changed(`"height": 304.8`, `"height\ud800: 304.8`)
    == refused(2, `factory: "*": has half of a surrogate pair`)
}

test "a byte-order mark, or a later mistake of any kind, doesn't hide the name" with scenarios {
  later = each(`"\ud800"`, `1, "rush": 2`, "[".repeat(20_000) + "]".repeat(20_000))
  job = job_bytes.replace(`"pins": 6`, `"pins": 0`).replace(`"five days"`, later)
  expect run_files(concat(["\u{FEFF}", job]), factory_bytes)
    == refused(2, `job: part "Debug header", field "pins": line 32: must be at least 1`)
}
