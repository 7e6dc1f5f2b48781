// Helpers that run the real main on a simulated machine, with the example files or changed copies.

import server/scenarios { CommandResult, run_command, write_file }
import ./main

pub const job_bytes: [u8] = embed "../../examples/job.json"
pub const factory_bytes: [u8] = embed "../../examples/factory.json"

// These are values of `have`.
pub const eight_chips = `{"parts": {"Microcontroller": {"cut tape": 8}}}`

pub const many_headers = `{"parts": {"Debug header": {"bulk": 300}}}`

pub const some_stock = `{"tooling": [{"class": "standard", "panel": "quarter", "layers": 4}], `
  + `"stencils": [{"side": "top", "panel": "quarter"}], `
  + `"parts": {"Microcontroller": {"cut tape": 8}}}`

pub fn job_having(have: Str) -> List<u8> {
  job_bytes.replace(`"rush"`, `"have": ` + have + `, "rush"`)
}

pub fn factory_charging(handling: Str) -> List<u8> {
  factory_bytes.replace(`"stencil"`, `"handling": ` + handling + `, "stencil"`)
}

pub fn run_files(job: [u8], factory: [u8], arguments: Str = "job factory") -> CommandResult {
  var outcome = CommandResult {}
  scenarios.run(main.main, autostart: false, () => {
    write_file("job", job)
    write_file("factory", factory)
    outcome = run_command(arguments)
  })

  outcome
}

// Quotes the example job with one piece of its text, or of the factory's, replaced.
pub fn run_changed(from: Str, to: Str, arguments: Str = "job factory") -> CommandResult {
  run_files(job_bytes.replace(from, to), factory_bytes.replace(from, to), arguments)
}

pub fn run_having(have: Str, arguments: Str = "job factory") -> CommandResult {
  run_files(job_having(have), factory_bytes, arguments)
}

pub fn refused(exit_code: u8, message: Str) -> CommandResult {
  CommandResult { exit_code, stderr: "pcb-quote: {message}\n" }
}

// The cells of the report's row that has this title.
pub fn cells(text: Str, title: Str) -> Text? {
  row = try text.lines().first_where(line => line.trim().starts_with("{title}  "))
  row.trim().trim_prefix(title).words().list().join(" ")
}
