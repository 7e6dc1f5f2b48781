// Quotes the example job for a customer who already has tooling, stencils or parts.

import json
import pcb_quote {
  Charge, Factory, Features, Job, Money, Part, Quantities, Quote, Stock, TooFew, TooLarge, Unlisted,
  quote,
}

const job_bytes: [u8] = embed "../examples/job.json"
const factory_bytes: [u8] = embed "../examples/factory.json"

fn stock(source: Str) -> Stock { json.decode_strict<Stock>(source) }

fn example(have: Str) -> Job {
  Job { ..json.decode_strict<Job>(job_bytes), have: stock(have) }
}

fn priced(job: Job) -> List<Quote> { quote(job, json.decode_strict<Factory>(factory_bytes)) }

// Returns the quotes for 5, 20 and 250 boards.
fn having(have: Str) -> List<Quote> { priced(example(have)) }

fn totals(runs: [Quote]) -> List<Money> { runs.map(run => run.total) }

// Returns what's left of a part as JSON, which shows the order of its lots.
fn left(run: Quote, part: Str) -> Text { json.encode(run.after.parts.get(part)) }

fn charged(run: Quote, charge: Charge) -> Money {
  (run.one_time.items + run.per_board.items).first_where(item => item.charge == charge)?.amount
    else panic("every quote has this charge")
}

const usual_totals: List<Money> = [629.59, 717.89, 2891.15]

test "having nothing changes no total" { expect totals(having("\{}")) == usual_totals }

test "tooling that I have isn't charged or rushed, and can change the class" {
  runs = having(`{"tooling": [{"class": "standard", "panel": "quarter", "layers": 4}]}`)
  expect totals(runs) == [526.09, 614.39, 2810.65]
  for run in runs {
    expect (run.fabrication.class, run.fabrication.is_tooling_reused) == ("standard", true)
    expect charged(run, :tooling) == 0
  }
}

test "tooling that can't make the board is never used" {
  // The economy class is too coarse, and the standard one has no price on the full panel, or for
  // three layers.
  runs = having(
    each(
      `{"tooling": [{"class": "economy", "panel": "quarter", "layers": 4}]}`,
      `{"tooling": [{"class": "standard", "panel": "full", "layers": 4}]}`,
      `{"tooling": [{"class": "standard", "panel": "quarter", "layers": 3}]}`,
    )
  )
  expect totals(runs) == usual_totals
  expect runs.all(run => not run.fabrication.is_tooling_reused)
}

test "tooling for an unlisted class or panel is refused" {
  expect having(
    `{"tooling": [{"class": "premium", "panel": "quarter", "layers": 4}]}`
  ) fails Unlisted { kind: :class, name: "premium" }

  expect having(
    `{"tooling": [{"class": "economy", "panel": "half", "layers": 4}]}`
  ) fails Unlisted { kind: :panel, name: "half" }
}

const tooling_and_stencil = `{"tooling": [{"class": "standard", "panel": "quarter", "layers": 4}], `
  + `"stencils": [{"side": "top", "panel": "quarter"}]}`

test "a side whose stencil I have still pays for its setup" {
  runs = having(tooling_and_stencil)
  expect totals(runs) == [497.34, 585.64, 2781.9]
  for run in runs {
    expect (run.fabrication.class, run.reused_stencils) == ("standard", 1)
    expect (charged(run, :tooling), charged(run, :stencils)) == (0, 25)
    expect charged(run, :surface_setup) == 120
  }
}

test "a stencil for a side with no surface parts saves nothing" {
  var job = example(`{"stencils": [{"side": "bottom", "panel": "quarter"}]}`)
  job.parts["100 nF capacitor"].bottom = 0
  job.parts["Debug header"].bottom = 1
  run = priced(job)[0]
  expect (run.reused_stencils, charged(run, :stencils)) == (0, 25)
}

test "through-hole parts on both sides need two setups, and no stencil" {
  var job = example(`{"stencils": [{"side": "bottom", "panel": "quarter"}]}`)
  job.parts.retain((name, _) => name == "Debug header")
  job.parts["Debug header"].bottom = 1
  run = priced(job)[0]
  expect (run.total, run.through_hole.sides) == (342.56, 2)
  expect (run.reused_stencils, charged(run, :stencils)) == (0, 0)
  expect stencils_after(run) == "bottom quarter"
}

test "stencils are reused in another class and for other layers, though tooling isn't" {
  var job = example(
    `{"tooling": [{"class": "standard", "panel": "quarter", "layers": 4}], `
      + `"stencils": [{"side": "top", "panel": "quarter"}, {"side": "bottom", "panel": "quarter"}]}`
  )
  job.board.layers = 2
  job.board.smallest = Features { trace: 0.2, spacing: 0.2, drill: 0.3 }
  runs = priced(job)
  expect totals(runs) == [447.89, 536.19, 2287.4]
  for run in runs {
    expect (run.fabrication.class, run.fabrication.is_tooling_reused) == ("economy", false)
    expect run.reused_stencils == 2
  }
}

fn stencils_after(run: Quote) -> Text {
  run.after.stencils.map(stencil => "{stencil.side.name} {stencil.panel}").join(", ")
}

test "each side's stencil is reused only on its own panel" {
  runs = having(
    `{"stencils": [{"side": "top", "panel": "quarter"}, {"side": "bottom", "panel": "full"}]}`
  )
  expect totals(runs) == [600.84, 689.14, 2862.4]
  expect runs.all(run => run.reused_stencils == 1)
  expect stencils_after(runs[2]) == "top quarter, bottom full, top full"
}

const full_stencils =
  `{"stencils": [{"side": "top", "panel": "full"}, {"side": "bottom", "panel": "full"}]}`

test "stencils that I have can change the class" {
  runs = priced(Job { ..example(full_stencils), quantities: [75, 100, 101] })
  expect totals(runs) == [1266.26, 1500.98, 1607.52]
  expect runs.map(run => run.fabrication.class) == ["standard", "advanced", "standard"]
}

fn with_stencil_price(price: Money, job: Job) -> List<Quote> {
  var factory = json.decode_strict<Factory>(factory_bytes)
  factory.assembly.stencil = price
  quote(job, factory)
}

test "a tie goes to the first class, even over one whose stencils I have" {
  job = Job { ..example(full_stencils), quantities: [100] }
  runs = with_stencil_price(15, job) + with_stencil_price(15.01, job)
  expect totals(runs) == [1500.98, 1500.98]
  expect runs.map(run => run.fabrication.class) == ["standard", "advanced"]
  expect runs.map(run => run.reused_stencils) == [0, 2]
}

test "the largest price for a stencil is refused only if one has to be bought" {
  most = Money.units(Int.max_value())
  expect with_stencil_price(most, example(full_stencils)).all(run => run.reused_stencils == 2)
  expect with_stencil_price(most, example("\{}")) fails TooLarge {}
}

fn part_lines(run: Quote) -> List<Money> {
  [charged(run, :placed_parts), charged(run, :spare_parts), charged(run, :leftover_parts)]
}

fn mine_and_bought(runs: [Quote], part: Str) -> List<(Int, Int)> {
  runs.map(run => (run.purchases[part].mine, run.purchases[part].bought))
}

test "a lot is used alone, topped up or left alone, whichever is cheapest" {
  runs = having(`{"parts": {"Microcontroller": {"cut tape": 8}}}`)
  expect totals(runs) == [596.79, 707.34, 2891.15]
  expect mine_and_bought(runs, "Microcontroller") == [(8, 0), (8, 17), (0, 260)]
  expect left(runs[2], "Microcontroller") == `{"cut tape":8,"tray":7}`

  top_up = runs[1].purchases["Microcontroller"]
  expect (top_up.lot, top_up.offer?.each) == ("cut tape", 4.1)
  expect (top_up.spares, top_up.loading) == (5, 12)
  expect part_lines(runs[1]) == [91.3, 25.99, 18.01]
}

test "my parts count first as parts on the boards, and then as spares" {
  runs = having(`{"parts": {"Microcontroller": {"cut tape": 7}}}`)
  expect (runs[0].total, mine_and_bought(runs, "Microcontroller")[0]) == (615.09, (7, 3))
  expect part_lines(runs[0]) == [10.53, 17.79, 42.88]
  expect charged(runs[0], :loading) == 33
}

test "two lots aren't combined, even if that would save buying any" {
  run = having(`{"parts": {"Microcontroller": {"cut tape": 5, "tray": 5}}}`)[0]
  top_up = run.purchases["Microcontroller"]
  expect (top_up.lot, top_up.mine) == ("tray", 5)
  expect (top_up.offer?.packaging, top_up.bought, top_up.cost) == ("cut tape", 3, 12.3)
  expect run.total == 613.09
  expect left(run, "Microcontroller") == `{"cut tape":5}`
}

test "two parts that are alike are bought and left over apart" {
  var job = example("\{}")
  resistor = job.parts["10 k resistor"]
  job.parts.retain((name, _) => name != "10 k resistor")
  for name in ["R1", "R2"] { job.parts[name] = Part { ..resistor, top: 3 } }
  runs = priced(job)
  expect totals(runs) == [643.59, 731.89, 2905.15]
  expect left(runs[0], each("R1", "R2")) == `{"reel":9955}`
}

test "a lot that's dearer to load than to buy is left alone" {
  runs = having(`{"parts": {"100 nF capacitor": {"bulk": 500}}}`)
  expect totals(runs) == usual_totals
  expect runs.all(run => run.after.parts["100 nF capacitor"]["bulk"] == 500)
}

test "a through-hole lot isn't loaded, and isn't used for a top-up that saves nothing" {
  runs = having(`{"parts": {"Debug header": {"bulk": 3}}}`)
  expect totals(runs) == [629.59, 714.79, 2888.05]
  expect mine_and_bought(runs, "Debug header") == [(0, 20), (3, 20), (3, 250)]
  expect left(runs[0], "Debug header") == `{"bulk":17}`
}

test "a lot in unlisted packaging is refused, even if it's empty" {
  expect having(
    `{"parts": {"Humidity sensor": {"tube": ` + each("0", "17") + "}}}"
  ) fails Unlisted { kind: :packaging, name: "tube" }
}

// The example, for a customer who supplies the microcontrollers.
fn scarce(quantities: Quantities) -> Job {
  var job = example(`{"parts": {"Microcontroller": {"cut tape": 7, "tray": 6}}}`)
  job.parts["Microcontroller"].offers = []
  Job { ..job, quantities }
}

test "a part with no offers comes from the one lot that covers the run" {
  run = priced(scarce([5]))[0]
  expect (run.purchases["Microcontroller"].lot, run.total) == ("tray", 594.79)
  expect left(run, "Microcontroller") == `{"cut tape":7}`
  expect priced(scarce([5, 6])) fails TooFew { part: "Microcontroller", boards: 6 }
}

const after_five = `{"tooling":[{"class":"standard","panel":"quarter","layers":4}],`
  + `"stencils":[{"side":"top","panel":"quarter"},{"side":"bottom","panel":"quarter"}],`
  + `"parts":{"Humidity sensor":{"cut tape":17},"100 nF capacitor":{"cut tape":6},`
  + `"10 k resistor":{"reel":9940},"Debug header":{"bulk":14}}}`

test "a first run leaves its tooling, its stencils and its leftover parts" {
  runs = priced(json.decode_strict<Job>(job_bytes))
  expect totals(runs) == usual_totals
  expect json.encode(runs[0].after) == after_five
}

test "a second run starts from what the first left, at each quantity" {
  runs = having(after_five)
  expect totals(runs) == [410.89, 542.79, 2717.65]
  expect runs.all(run => run.fabrication.class == "standard")
  expect json.encode(runs[2].after.parts)
    == `{"Microcontroller":{"tray":7},"100 nF capacitor":{"cut tape":6,"reel":6305},`
      + `"10 k resistor":{"reel":8355},"Debug header":{"bulk":1}}`
}

test "a second run on another panel pays for new stencils" {
  have = having("\{}")[0].after
  runs = priced(Job { ..example("\{}"), have, quantities: [5, 350, 1000] })
  expect totals(runs) == [410.89, 3907.63, 9301.55]
  expect runs.map(run => run.fabrication.class) == ["standard", "standard", "advanced"]
  expect runs.map(run => run.reused_stencils) == [2, 2, 0]
  expect stencils_after(runs[2]) == "top quarter, bottom quarter, top full, bottom full"
}

test "a second run with other layers pays for new tooling" {
  var first = example("\{}")
  first.board.layers = 2
  have = Stock { tooling: priced(first)[0].after.tooling }
  runs = priced(Job { ..example("\{}"), have })
  expect totals(runs) == usual_totals
  expect runs.all(run => not run.fabrication.is_tooling_reused)
}

const two_layer_tooling = `{"tooling": [{"class": "standard", "panel": "quarter", "layers": 2}]}`

test "tooling for two layers is reused for two" {
  var job = example(two_layer_tooling)
  job.board.layers = 2
  runs = priced(job)
  expect totals(runs) == [485.84, 574.14, 2408.15]
  expect runs.all(run => run.fabrication.is_tooling_reused)
}

fn tooling_after(run: Quote) -> Text {
  run.after.tooling.map(made => "{made.class} {made.panel} {made.layers}").join(", ")
}

test "tooling for other layers is kept, ahead of the run's own" {
  expect having(two_layer_tooling).map(tooling_after) == [
    "standard quarter 2, standard quarter 4",
    "standard quarter 2, standard quarter 4",
    "standard quarter 2, advanced full 4",
  ]
}

test "tooling that isn't used is kept, with the run's own" {
  runs = having(`{"tooling": [{"class": "economy", "panel": "quarter", "layers": 4}]}`)
  expect runs.map(run => run.after.tooling.map(made => "{made.class} {made.panel}").join(", ")) == [
    "economy quarter, standard quarter",
    "economy quarter, standard quarter",
    "economy quarter, advanced full",
  ]
}

test "what I'll have has all three fields, even for bare boards" {
  run = priced(Job { ..example("\{}"), parts: Map() })[0]
  expect json.encode(run.after)
    == `{"tooling":[{"class":"standard","panel":"quarter","layers":4}],`
      + `"stencils":[],"parts":{}}`
}

test "leftovers take the place of an empty lot, and other empty lots are left out" {
  runs = having(`{"parts": {"10 k resistor": {"tray": 0, "reel": 0, "bulk": 1}}}`)
  expect left(runs[0], "10 k resistor") == `{"reel":9940,"bulk":1}`
}

test "the largest lot is counted exactly" {
  runs = having(`{"parts": {"Debug header": {"bulk": 9223372036854775807}}}`)
  expect left(runs[0], "Debug header") == `{"bulk":9223372036854775801}`
}

fn with_fee(handling: Money, job: Job) -> List<Quote> {
  var factory = json.decode_strict<Factory>(factory_bytes)
  factory.assembly.handling = handling
  quote(job, factory)
}

fn fees(runs: [Quote]) -> List<Money> { runs.map(run => charged(run, :handling)) }

fn forgone(runs: [Quote]) -> List<Money?> { runs.map(run => run.forgone_saving) }

const eight_chips = `{"parts": {"Microcontroller": {"cut tape": 8}}}`

test "a run pays for handling once, however many lots it draws on" {
  runs = with_fee(10, example(after_five))
  expect runs.map(run => run.purchases.count((_, purchase) => purchase.mine > 0)) == [3, 2, 3]
  expect fees(runs) == [10, 10, 10]
  expect runs.map(run => run.one_time.total) == [302.75, 302.75, 300.75]
  expect totals(runs) == [420.89, 552.79, 2727.65]
}

test "a lot that's topped up is handled, and one that's untouched isn't" {
  runs = with_fee(10, example(eight_chips))
  expect fees(runs) == [10, 10, 0]
  expect totals(runs) == [606.79, 717.34, 2891.15]
}

test "a rush's percentage doesn't apply to handling" {
  runs = with_fee(7.25, Job { ..example(eight_chips), rush: "two days" })
  expect runs.map(run => charged(run, :rush)) == [297, 297, 369]
  expect totals(runs) == [852.21, 973.78, 3573.5]
}

test "a through-hole lot is handled, though it isn't loaded" {
  runs = with_fee(2.5, example(`{"parts": {"Debug header": {"bulk": 300}}}`))
  expect fees(runs) == [2.5, 2.5, 2.5]
  expect totals(runs) == [625.89, 711.09, 2813.05]
}

test "my tooling and stencils aren't handled" {
  runs = with_fee(10, example(tooling_and_stencil))
  expect fees(runs) == [0, 0, 0]
  expect totals(runs) == [497.34, 585.64, 2781.9]
}

test "a run that uses none of my parts pays no handling" {
  have = each("\{}", `{"parts": {"100 nF capacitor": {"bulk": 500}, "Debug header": {"bulk": 0}}}`)
  runs = with_fee(10, example(have))
  expect fees(runs) == [0, 0, 0]
  expect totals(runs) == usual_totals
  expect forgone(runs) == [none, none, none]
}

test "a part with no offers is handled" {
  var job = example(`{"parts": {"Microcontroller": {"tray": 6}}}`)
  job.parts["Microcontroller"].offers = []
  run = with_fee(10, Job { ..job, quantities: [5] })[0]
  expect (charged(run, :handling), run.total) == (10, 604.79)
}

test "my parts are left untouched if they save less than the fee" {
  // They would save 3.10 at 20 boards and at 250.
  runs = with_fee(each(3.11, 10), example(`{"parts": {"Debug header": {"bulk": 3}}}`))
  expect fees(runs) == [0, 0, 0]
  expect totals(runs) == usual_totals
  expect mine_and_bought(runs, "Debug header") == [(0, 20), (0, 30), (0, 260)]
  expect left(runs[1], "Debug header") == `{"bulk":12}`
}

test "my parts are used if they save exactly the fee" {
  runs = with_fee(3.1, example(`{"parts": {"Debug header": {"bulk": 3}}}`))
  expect fees(runs) == [0, 3.1, 3.1]
  expect totals(runs) == usual_totals
  expect mine_and_bought(runs, "Debug header") == [(0, 20), (3, 20), (3, 250)]
}

test "a saving is forgone only if it's less than the fee" {
  job = example(`{"parts": {"Debug header": {"bulk": 300}}}`)
  expect forgone(with_fee(6.2, job)) == [none, none, none]
  expect forgone(with_fee(6.21, job)) == [6.2, none, none]
  expect forgone(with_fee(10, job)) == [6.2, 9.3, none]
}

test "a saving of nothing is forgone by a lot alone, which wins a tie, but not by a top-up" {
  var job = example(`{"parts": {"Debug header": {"bulk": 6}}}`)
  job.parts["Debug header"].offers[0].each = 0
  expect forgone(with_fee(10, job)) == [0, none, none]
}

test "lots that are worth the fee only together are all used" {
  // For five boards, the resistors save 11.00 and the headers 6.20.
  have = `{"parts": {"10 k resistor": {"reel": 9940}, "Debug header": {"bulk": 14}}}`
  run = with_fee(15, example(have))[0]
  expect (charged(run, :handling), run.total) == (15, 627.39)
}

test "once a part with no offers has forced the fee, any lot that saves something is used" {
  var job = scarce([5])
  job.have.parts["Debug header"] = Map.of_pairs([("bulk", 14)])
  run = with_fee(1000, job)[0]
  expect (charged(run, :handling), run.total) == (1000, 1588.59)
}

test "the largest fee is refused only if it has to be paid" {
  most = Money.units(Int.max_value())
  expect totals(with_fee(most, example(eight_chips))) == usual_totals
  expect with_fee(most, scarce([5])) fails TooLarge {}
}

test "my parts are used if buying everything would come to more than 64 bits hold" {
  var job = Job { ..example(after_five), quantities: [5] }
  for name in ["Humidity sensor", "Debug header"] {
    edit offer = job.parts[name].offers[0]
    offer.each = 1
    offer.minimum = 50_000_000_000_000_000
  }

  expect totals(with_fee(10, job)) == [420.89]
}
