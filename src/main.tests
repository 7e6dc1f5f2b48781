// These tests run the real main on a simulated machine.
import server/scenarios { CommandResult, run_command, write_file }
import ./quote { Quote }

const job_bytes: [u8] = embed "../examples/job.json"
const factory_bytes: [u8] = embed "../examples/factory.json"
const report_bytes: [u8] = embed "../examples/quote.txt"

// Quotes the example job with one piece of its text, or of the factory's, replaced.
fn run_changed(from: Str, to: Str, arguments: Str = "job factory") -> CommandResult {
  var outcome = CommandResult {}
  scenarios.run(main, autostart: false, () => {
    write_file("job", job_bytes.replace(from, to))
    write_file("factory", factory_bytes.replace(from, to))
    outcome = run_command(arguments)
  })

  outcome
}

fn refused(exit_code: u8, message: Str) -> CommandResult {
  CommandResult { exit_code, stderr: "pcb-quote: {message}\n" }
}

test "the example's report is the one in examples/" with scenarios {
  scenarios.run(main, autostart: false, () => {
    write_file("job", job_bytes)
    write_file("factory", factory_bytes)
    expect run_command("job factory") == CommandResult { stdout: report_bytes.utf8_lossy() }
  })
}

test "a name can't break the tables or reach the terminal" with scenarios {
  outcome = run_changed("Debug header", `a\nb\u001b`)
  expect outcome.stdout.contains("\na\u{FFFD}b\u{FFFD} ")
}

test "a charge that comes to nothing is left out" with scenarios {
  outcome = run_changed(`"stencil": 25`, `"stencil": 0`)
  expect outcome.stdout.contains("Board tooling") and not outcome.stdout.contains("Stencils")
}

test "the quotes can be printed as JSON" with scenarios {
  outcome = run_changed("[5, 20, 250]", "[5]", "job factory --json")
  expect json.decode_strict<List<Quote>>(outcome.stdout).map(run => run.total) == [629.59]
}

test "a job that the factory can't quote exits with 1" with scenarios {
  (from, to, message) = each(
    (`"rush": "five days"`, `"rush": "now"`, `the factory lists no rush called "now"`),
    ("[5, 20, 250]", "[9223372036854775807]", "a count or an amount is too large to work out"),
    (
      `"width": 52`,
      `"width": 600`,
      "no class can make this board: economy needs wider traces; standard has no panel that's large enough; advanced has no panel that's large enough",
    ),
  )
  expect run_changed(from, to) == refused(1, message)
}

test "a mistake in a file exits with 2, and says where it is" with scenarios {
  (from, to, message) = each(
    (`"width": 52`, `"width": 0`, `job: "board.size.width": must be more than 0`),
    (
      `"width": 52`,
      `"width": 52.00001`,
      `job: "board.size.width": must have at most 4 digits after the point`,
    ),
    (`"rush"`, `"rsh"`, `job: line 37: rsh isn't allowed here. Did you mean rush?`),
    ("[5, 20, 250]", "[]", `job: "quantities": needs at least one quantity`),
    ("[5, 20, 250]", "[0]", `job: "quantities[0]": must be at least 1`),
    ("Debug header", "Microcontroller", `job: "parts.*, line 35": appears twice`),
    (`6, "top": 1`, "6", `job: "parts.*, line 35": has to be placed on the top or the bottom`),
    (`"stencil": 25`, `"stencil": -25`, `factory: "assembly.stencil": must be at least 0`),
    (
      `"full": {`,
      `"whole": {`,
      `factory: "fabrication": has a price for a panel that isn't in its list of panels`,
    ),
  )
  expect run_changed(from, to) == refused(2, message)
}

test "a missing file exits with 2" with scenarios {
  scenarios.run(main, autostart: false, () => {
    expect run_command("job factory") == refused(2, "job: no such file or folder")
  })
}
