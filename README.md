# Prototype circuit board quote

This program prices a small run of assembled circuit boards, and shows why five boards can cost
nearly as much as twenty. You give it a job and a factory's price tables. It fits the boards onto
panels, picks a manufacturing class, buys the parts, and itemizes the one-time and per-board costs
at each quantity. It's a Stet library, with a small command that drives it.

## A first quote
Build the command from this folder.

    stet build src/pcb-quote/main.stet -o tmp/pcb-quote

A job gives the board, its parts and the quantities to quote. This one is priced with the made-up
tables in [examples/factory.json](examples/factory.json).

```sh
cat > tmp/first.json <<'END'
{
  "board": {
    "size": { "width": 52, "height": 38.5 },
    "layers": 4,
    "smallest": { "trace": 0.127, "spacing": 0.127, "drill": 0.25 }
  },
  "parts": {
    "Sensor": {
      "package": "QFN", "pins": 5, "top": 1,
      "offers": [{ "packaging": "cut tape", "each": 1.62, "minimum": 25 }]
    }
  },
  "quantities": [5, 20]
}
END
tmp/pcb-quote tmp/first.json examples/factory.json
```

```text
Boards                                          5             20
  Class                                  standard       standard
  Panel                                   quarter        quarter
  Columns x rows                    5 x 5 rotated  5 x 5 rotated
  Panels                                        1              1
  Surface joints on a board                     5              5
  Through-hole joints on a board                0              0
  Surface-mount setups                          1              1
  Through-hole setups                           0              0
  Tooling reused                               no             no
  Stencils reused                               0              0

One-time costs
  Board tooling                             90.00          90.00
  Stencils                                  25.00          25.00
  Surface-mount setup                       60.00          60.00
  Loading parts                              6.00           6.00
  Subtotal                                 181.00         181.00

Per-board costs, for the whole run
  Whole panels                              65.00          65.00
  Parts on the boards                        8.10          32.40
  Spare parts                                4.86           4.86
  Left over from minimum orders             27.54           3.24
  Surface soldering                          0.20           0.80
  Subtotal                                 105.70         106.30

Total                                      286.70         287.30
Cost of each board                          57.34          14.37
  of which one-time                         36.20           9.05

Part    Boards  Placed  Spare  Mine  From lot  Bought     Each   Cost  Packaging  Left
Sensor       5       5      3     0                25  1.62000  40.50  cut tape   17 cut tape
            20      20      3     0                25  1.62000  40.50  cut tape   2 cut tape
```

Fifteen more boards add only 0.60, because both runs pay for the same tooling, stencil, setup, panel
and minimum order. [examples/job.json](examples/job.json) is a larger job, with tests and a rush,
and [examples/quote.txt](examples/quote.txt) is its report.

## A reorder
With `--json`, the command prints the quotes as JSON. Each one ends with `after`, which lists the
tooling, stencils and parts that you'll have once that run is made.

```sh
tmp/pcb-quote tmp/first.json examples/factory.json --json > tmp/quotes.json
```

Suppose that you ordered the five boards, and now want ten more. Copy the first quote's `after` from
tmp/quotes.json into the job, as its `have`.

```sh
cat > tmp/reorder.json <<'END'
{
  "board": {
    "size": { "width": 52, "height": 38.5 },
    "layers": 4,
    "smallest": { "trace": 0.127, "spacing": 0.127, "drill": 0.25 }
  },
  "parts": {
    "Sensor": {
      "package": "QFN", "pins": 5, "top": 1,
      "offers": [{ "packaging": "cut tape", "each": 1.62, "minimum": 25 }]
    }
  },
  "quantities": [10],
  "have": {
    "tooling": [{ "class": "standard", "panel": "quarter", "layers": 4 }],
    "stencils": [{ "side": "top", "panel": "quarter" }],
    "parts": { "Sensor": { "cut tape": 17 } }
  }
}
END
tmp/pcb-quote tmp/reorder.json examples/factory.json | grep -E 'reused|Total|Part|Sensor'
```

```text
  Tooling reused                              yes
  Stencils reused                               1
Total                                      131.40
Part    Boards  Placed  Spare  Mine  From lot  Bought  Each  Cost  Packaging  Left
Sensor      10      10      3    13  cut tape       0        0.00             4 cut tape
```

**The tooling and the stencils must have been made for this very design.** The program checks only
the fields that you see in `have`. It can't detect other changes to a design, so leave them out if
the board has changed.

## How a run is priced
Lengths are in millimeters, to four places. The `smallest` trace, spacing and drill may have six,
which holds any hundredth of a mil, so 5.9 mil is 0.14986. Prices are in any one currency, to two
places, or five for a part or a joint.

The factory chooses the names of its panels, classes, processes, packages, packagings, tests and
rushes. A *package* is a part's shape, such as 0402 or QFN. A *packaging* is how parts are
delivered, such as on cut tape or a reel.

| Cost | How it's worked out |
|-|-|
| Bare boards | A class can make a board if its `smallest` trace, spacing and drill are no larger than the board's, and it has all of the board's `processes`. Each of its `prices` is for one layer count and one panel. The least `tooling` plus whole panels plus stencils to buy wins. Boards all face one way, whichever fits more. |
| Setups | Each side with surface parts pays for a `stencil` and a `surface_setup`. Each side with through-hole parts pays a `through_hole_setup`. |
| Loading | A surface part is loaded once for each side that it's on. Its packaging says what that costs, and how many parts are `lost`. |
| Handling my parts | A run that uses any of your own parts pays the `assembly` table's `handling` once, however many it uses, even if they're topped up or through-hole. The fee is 0 if it's left out, and tooling and stencils never bring it. The JSON calls the charge `handling`. |
| Soldering | A part is placed `top` plus `bottom` times on a board. Each of its `pins` is a joint, at its package's `per_joint`. |
| Spares | The package's `spare_percent` of the parts placed, rounded up, or its `minimum_spares` if that's more, plus those lost in loading. |
| Parts | Of a part's `offers`, the least price plus loading wins. An order is the smallest that's enough, at least the offer's `minimum`, and a whole `multiple`. Both default to 1. A price break is another offer with a higher minimum. |
| Tests | Each of the job's `tests`, if any, has a `setup` and a price `per_board`. |
| Rush | The job's `rush`, if any, adds a one-time `fee`, and a `percent` of everything but parts, loading and handling. |

A class may have only one price for each layer count and panel. Different classes may price the same
layers and panel, so list a volume price as a class of its own.

List a component once, with its `top` and `bottom` counts, and not once for each place on the board.
Two parts are never merged, and there's no warning, so each pays for its own minimum order, spares
and loading.

A run uses one class, one size of panel and one grid of boards, and it buys each part from at most
one offer. **Splitting an order between two offers can cost less than the quote, and so can
combining two lots of your own parts.** For 260 of the boards in examples/job.json, a full tray of
microcontrollers and a few on cut tape would save 161.75.

## What you already have
Each field of `have` is optional, and each quantity starts from all of it. What's reused isn't
charged, so it can change which class and panel are cheapest, and it adds nothing to a rush.

Tooling is reused only if its class, panel and layers all match the run's. Tooling for another layer
count, priced or not, is accepted and never used. A stencil is reused only for its side on its
panel, whatever the class or layers, and you may have a side's stencil for several panels. That side
still pays for its setup.

What you have of a part in one packaging is a *lot*. A run takes each part from one lot, from one
offer, or from the whole of one lot topped up from one offer. The least price plus loading wins,
even if that leaves your lots untouched. In a tie, the ways rank in that order, then the first lot
wins, and then the first offer.
- A lot is loaded just as an offer is, so a top-up pays for both loadings and loses parts in both.
  The package's spares count once, and a top-up still meets its offer's minimum and multiple.
- Your parts are free. They count first as parts on the boards, and then as spares.
- A part may have no `offers`. If no one lot of it covers a run, the job is refused.
- If your lots together save less than the handling fee, the run buys everything and leaves them
  untouched. It can't do that if a part has no offers. If the run would use some of them with no
  fee, the report ends with a line that says so:

      For a run of 5, don't send my parts: they'd save 6.20, less than the handling fee.

A quote's `after` keeps all your tooling and stencils, in their order, followed by what's new, top
before bottom. Spares and lost parts count as used. Leftovers join your lot in the same packaging,
or else become the part's last lot. Empty lots, and parts with no lots, are left out.

| To see | In the report | In a quote's JSON |
|-|-|-|
| Whether the tooling is reused | Tooling reused | `fabrication.is_tooling_reused` |
| How many stencils are | Stencils reused | `reused_stencils` |
| How many of your parts are used, and from which lot | Mine, From lot | A purchase's `mine` and `lot`, which is null if none are |
| How many are bought | Bought | A purchase's `bought`. Its `offer` is null if none are. |
| How many you'll have left, in each lot | Left | `after.parts` |
| What your parts would save in price plus loading, if the fee alone keeps them unused | The last lines | `forgone_saving`, which may be 0.00, and is null for any other run |

### Bringing an older `have` up to date
Tooling with no `layers`, or a stencil that's only a side, makes a bad file.
- To each tooling, add the `layers` of the board that it was made for, a whole number of at least 1.
- Replace a stencil such as `"top"` with `{"side": "top", "panel": "quarter"}`. Give the panel of
  the run that paid for it, which is in that quote's Panel row or its `fabrication.price.panel`.

Leave out any that you aren't sure of, and the quote will charge for new ones.

## When the command fails
- It exits with 1 if the factory can't quote the job. That includes a class, panel or packaging in
  `have` that the factory doesn't list, even if it wouldn't be used.
- It exits with 2 for a wrong option or a bad file. A file is also bad if `have` lists something
  twice, or has a part that isn't on the parts list.
- It exits with 3 if the quotes couldn't be written.

A mistake inside a part, panel, class, package, packaging, test or rush, or in a part that you
`have`, is reported with that entry's name:

    pcb-quote: job.json: part "10 k resistor", field "pins": line 28: must be at least 1

## As a library
Add the library to your own project with `stet add DIR shop/pcb_quote`, where DIR is this folder and
`shop` is any scope that you like. The entry point is `quote` in pcb_quote.stet, which also lists
the types. It fails with `NoClass`, `Unlisted`, `TooFew` or `TooLarge`, each of which prints its
reason.

You can read a `Job` and a `Factory` from JSON, or build them in code. Building one panics if it has
a number that's out of range, a class's second price, or a part in `have` that isn't on the parts
list.

```stet
import io
import json
import shop/pcb_quote { Factory, Job, quote }

fn main() {
  job = json.decode_strict<Job>(io.read("job.json"))
  factory = json.decode_strict<Factory>(io.read("factory.json"))
  for run in quote(job, factory) {
    Console.print("{run.quantity} boards: {run.total}, of which {run.one_time.total} is one-time")
  }
}
```

## What's proved, and what's tested
The claims are in pcb_quote.stet, and src/rules.stet spells out what they mean. `stet prove` proves
them, and `stet test --scripts` runs the tests. "Cheapest" compares only the kinds of run that are
described above.

These are proved of every quote that the library returns:
- The class supports every feature of the board, and no other class or panel is cheaper, counting
  tooling, stencils and panels.
- Tooling is free if you have it for that class, panel and layers, and a stencil if you have it for
  that side and panel. Otherwise they're charged.
- The boards counted on a panel fit in whole rows and columns, with their gaps and borders. There
  are enough panels for the run, and not one more.
- There's enough of each part for the run and its spares, and no other part is bought. Each order
  meets its offer's minimum and multiple.
- The run's parts are taken in the cheapest way, counting their loading and the handling fee.
- A run pays the whole handling fee, once, if it uses any of your parts, and otherwise none of it.
  With no fee, each part is taken in its own cheapest way, and in a tie a lot alone beats an offer
  alone, which beats a top-up.
- A quote has a `forgone_saving` exactly when it uses none of your parts, and the same run with no
  fee uses some. It's what they save there in price plus loading, and it's less than the fee.
- Every joint is counted, at its own package's price, and so is every side that needs a setup.
- Each cost in the table of costs is charged once, for the right amount, on its own one-time or
  per-board line. There are no other lines, and you don't buy the tooling, stencils or parts that
  you reuse.
- The items add up to the subtotals and the total, and the cost of each board is the nearest cent.
- Fewer boards never cost more in total, whether the two quantities are asked for together or apart.
- Adding tooling, stencils or lots to `have`, or making a lot larger, never raises a total.
- For each part, what you had plus what's bought equals what's placed, plus spares and lost parts,
  plus what's in `after`. No lot gives more than it holds.
- `after` has just your tooling and stencils and the run's own. Each lot in it is what you had, less
  what's taken from it, plus the leftovers in its packaging. It has no empty lot or part, and no
  name that the next job would be refused for.

These are proved of refusals:
- `NoClass` means that no class can make the board, and the `Shortfall` that it gives for each class
  is true.
- `Unlisted` gives a name that the job uses and the factory doesn't list. A job that has such a name
  is never quoted.
- `TooFew` gives a part that has no offers, and one of the job's quantities that no one lot of it
  covers.
- `quote` always ends, with quotes or one of its four refusals, and never panics. That leaves out
  running out of memory.
- Within the sizes below, a job is never refused as `TooLarge`, so it's always quoted if a class can
  make the board, its names are all listed, and each part has an offer or a lot that's enough. The
  sizes are in src/ordinary.stet. They aren't limits on the input, only where this proof stops.

| Of | At most |
|-|-|
| A job | 10,000 boards in a run, 1,000 different parts and 1,000 tests |
| A part | 10,000 placements and 100,000 joints on a board |
| An offer | a price of 100,000 each, and a minimum and a multiple of 1,000,000 |
| A lot | 1,000,000,000,000 parts |
| A package or a packaging | 1,000 a joint, 100% spares, 10,000 minimum spares and 10,000 parts lost |
| A panel | 10 meters each way |
| A rush | 1,000% |
| Any other price or fee | 10,000,000 |

No `Factory` can hold a class with two prices for the same layers and panel. That's checked whenever
a class is read, built or changed, and the check is proved to refuse all such classes and no others.

These are only tested:
- A job beyond those sizes is refused as `TooLarge` only if a number doesn't fit in 64 bits.
- The other ties are settled as this page and [NOTES.md](NOTES.md) say.
- What's in `after` is in the right order.
- A refusal is printed in words that are true, and the right one comes first if several apply.
- The command reads the files, names the entry that has a mistake, exits with the right code, and
  prints the quotes as a report or as JSON. Nothing about the command is proved.

Every choice and every line of a quote, and its `after`, is also compared with an independent model,
on generated jobs of up to 1,000 boards. The ranges of numbers, and arithmetic that could overflow,
are checked as the program runs.
