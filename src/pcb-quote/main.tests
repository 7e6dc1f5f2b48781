// How the command stops if it can't start, or can't quote the job.

import server/scenarios { run_command }
import ./command {
  factory_bytes, job_bytes, job_having, refused, run_changed, run_files, run_having,
}

test "a wrong option exits with 2" with scenarios {
  scenarios.run(main, autostart: false, () => {
    expect run_command("job factory --x") == refused(2, "unknown option --x (see --help)")
  })
}

test "a missing file exits with 2" with scenarios {
  scenarios.run(main, autostart: false, () => {
    expect run_command("job factory") == refused(2, "job: no such file or folder")
  })
}

test "a job that the factory can't quote exits with 1" with scenarios {
  (from, to, message) = each(
    (`"rush": "five days"`, `"rush": "now"`, `the factory lists no rush called "now"`),
    (`["flying probe"`, `["probe"`, `the factory lists no test called "probe"`),
    (`"QFN": {`, `"qfn": {`, `the factory lists no package called "QFN"`),
    (`"tray": {`, `"tray ": {`, `the factory lists no packaging called "tray"`),
    ("[5, 20, 250]", "[9223372036854775807]", "a count or an amount is too large to work out"),
    (
      `"width": 52`,
      `"width": 600`,
      "no class can make this board: economy needs wider traces; "
        + "standard has no panel that's large enough and priced for that many layers; "
        + "advanced has no panel that's large enough and priced for that many layers",
    ),
  )
  expect run_changed(from, to) == refused(1, message)
}

test "a part with no offers and too few in stock exits with 1" with scenarios {
  offers = `"offers": [{ "packaging": "bulk", "each": 0.31, "minimum": 20, "multiple": 10 }]`
  job = job_bytes
    .replace(",\n      " + offers, each("", `, "offers": []`))
    .replace(`"rush"`, `"have": {"parts": {"Debug header": {"bulk": 20}}}, "rush"`)
  expect run_files(job, factory_bytes)
    == refused(1, `"Debug header" has no offers, and no one lot of it is enough for 20 boards`)
}

test "a name in what I have that the factory doesn't list exits with 1" with scenarios {
  (have, message) = each(
    (`{"parts": {"Humidity sensor": {"tube": 17}}}`, `packaging called "tube"`),
    (
      `{"tooling": [{"class": "premium", "panel": "quarter", "layers": 4}]}`,
      `class called "premium"`,
    ),
    (`{"tooling": [{"class": "standard", "panel": "half", "layers": 4}]}`, `panel called "half"`),
    (`{"stencils": [{"side": "top", "panel": "half"}]}`, `panel called "half"`),
  )
  expect run_having(have) == refused(1, "the factory lists no {message}")
}

test "a part that runs short is refused ahead of an unlisted rush" with scenarios {
  job = job_bytes
    .replace(`[{ "packaging": "bulk", "each": 0.31, "minimum": 20, "multiple": 10 }]`, "[]")
    .replace("[5, 20, 250]", "[1]")
    .replace("five days", each("five days", "now"))
  expect run_files(job, factory_bytes)
    == refused(1, `"Debug header" has no offers, and no one lot of it is enough for 1 board`)
}

test "an unlisted panel that I have is refused ahead of a board that can't be made" with scenarios {
  (job, message) = each(
    (
      copy job_bytes,
      "no class can make this board: economy needs wider traces; "
        + "standard has no price for that many layers; advanced has no price for that many layers",
    ),
    (
      job_having(`{"stencils": [{"side": "top", "panel": "half"}]}`),
      `the factory lists no panel called "half"`,
    ),
  )
  expect run_files(job.replace(`"layers": 4`, `"layers": 3`), factory_bytes) == refused(1, message)
}
