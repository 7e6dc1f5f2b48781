// The command that drives the library. It exits with 1 if the factory can't quote the job, with 2
// for a wrong option or a file that can't be read, and with 3 if the quotes couldn't be written.

import cli
import io
import json { Json }
import pcb_quote { Factory, Job, quote }
import system
import ./mistakes
import ./report { report }

// Prices a small run of assembled circuit boards.
data Options {
  job: cli.File,      // the board, its parts and the quantities, as JSON
  factory: cli.File,  // the factory's price tables, as JSON
  as_json: Bool,      // print JSON in place of tables
}

Options is cli.Cli { job as "JOB", factory as "FACTORY", as_json as "--json" }

data BadFile { message: Text }

// An unknown field is refused, since a misspelled one would otherwise take its default unseen.
fn load<T: Json + Owned>(file: cli.File) -> T {
  contents = io.read(file.path()) catch e { fail BadFile { message: "{e.unquoted()}" } }
  json.decode_strict<T>(contents) catch e {
    fail BadFile { message: "{file}: {mistakes.describe(e, contents)}" }
  }
}

fn stop(exit_code: u8, message: Str) -> u8 {
  io.report(exit_code, "pcb-quote: {system.unquoted_line(message)}")
}

fn main() -> u8 {
  options = cli.read<Options>("pcb-quote") catch e { return cli.report(e) }
  job = load<Job>(options.job) catch e { return stop(2, e.message) }
  factory = load<Factory>(options.factory) catch e { return stop(2, e.message) }
  quotes = quote(job, factory) catch e { return stop(1, "{e}") }
  output = if options.as_json { json.pretty(json.encode(quotes)) + "\n" } else { report(quotes) }
  io.write_stdout(output) catch e { return stop(3, "output was lost: {e}") }

  0
}
