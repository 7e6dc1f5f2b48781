# Prototype circuit board quote

A Stet library, with a small command, that prices a run of assembled circuit boards. It fits the
boards onto panels, picks a manufacturing class, counts joints, spares and setups, adds tests and a
rush, and itemizes the one-time and per-board costs at each quantity.

    stet build
    tmp/main examples/job.json examples/factory.json
    tmp/main examples/job.json examples/factory.json --json

The first run prints [examples/quote.txt](examples/quote.txt). These lines from it show why five
boards cost nearly as much as twenty:

    Boards                                          5             20              250
      Class                                  standard       standard         advanced
      Panels                                        1              1                3
    Total                                      629.59         717.89         2,891.15
    Cost of each board                         125.92          35.89            11.56
      of which one-time                         90.75          22.69             2.34

The command exits with 1 if the factory can't quote the job, 2 for a wrong option or a bad file,
and 3 if output was lost.

## As a library
The entry point is `quote` in src/quote.stet. Build its `Job` and `Factory` in code, or read them
from JSON. It fails with `NoClass`, `Unlisted` or `TooLarge`, each of which prints its reason. This
program goes in src/:

```stet
import io
import json
import ./quote { Factory, Job, quote }

fn main() {
  job = json.decode_strict<Job>(io.read("examples/job.json"))
  factory = json.decode_strict<Factory>(io.read("examples/factory.json"))
  for run in quote(job, factory) {
    Console.print("{run.quantity} boards: {run.total}, of which {run.one_time.total} is one-time")
  }
}
```

## The job and the price tables
[examples/](examples) has one of each, with made-up prices. Lengths are in millimeters, to four
places. Prices are in any one currency, to two places, or five for a part or a joint. The names of
panels, classes, processes, packages, packagings, tests and rushes are the factory's to choose.

| Cost | How it's worked out |
|-|-|
| Bare boards | A class can make a board if its `smallest` trace, spacing and drill are no larger than the board's, and it has all of the board's `processes`. Each of its `prices` is for one layer count and one panel. The least `tooling` plus whole panels wins. Boards all face one way, whichever fits more. |
| Setups | Each side with surface parts pays for a `stencil` and a `surface_setup`. Each side with through-hole parts pays a `through_hole_setup`. |
| Loading | A surface part is loaded once for each side that it's on. Its packaging says what that costs, and how many parts are `lost`. |
| Soldering | A part is placed `top` plus `bottom` times on a board. Each of its `pins` is a joint, at its package's `per_joint`. |
| Spares | The package's `spare_percent` of the parts placed, rounded up, or its `minimum_spares` if that's more, plus those lost in loading. |
| Parts | Of a part's `offers`, the least price plus loading wins. An order is at least the offer's `minimum`, and a whole `multiple`. Both default to 1. A price break is another offer with a higher minimum. |
| Tests | Each of the job's `tests`, if any, has a `setup` and a price `per_board`. |
| Rush | The job's `rush`, if any, adds a one-time `fee`, and a `percent` of everything but parts and loading. |

## What's proved, and what's tested
These are proved of every quote that the library returns:
- The class supports every feature of the board. No other class, panel or grid of boards that could
  make the run costs less in tooling plus panels.
- The boards counted on a panel fit in whole rows and columns, with their gaps and borders. There
  are enough panels for the run, and not one more.
- Every part is bought, in a number that covers the run and its spares and meets its offer's minimum
  and multiple.
- The items add up to the subtotals and the total, which is never less than the bare boards and all
  the purchases cost.

It's also proved that the search for a class gives up with `NoClass` only if there's no way to make
the board, and that the search for an offer finds the cheapest.

These are only tested:
- The joint and setup counts, the test and rush charges, and which line each cost goes on. Totals
  and one-time subtotals are compared with an independent model on generated jobs.
- That fewer boards never cost more in total.
- That a job is refused as `Unlisted` or `TooLarge` only when it should be.
- Reading the files, the messages and the printed report.

The ranges of numbers are checked as a file is read, and arithmetic is checked for overflow as it
runs.
