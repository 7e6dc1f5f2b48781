// When a run pays the fee for handling the customer's parts, and when it forgoes their saving.

import pcb_quote { Job, Money, Quote, TooLarge }
import ./example {
  after_five, charged, eight_chips, job_having, left, mine_and_bought, priced, scarce,
  tooling_and_stencil, totals, usual_totals,
}

fn fees(runs: [Quote]) -> List<Money> { runs.map(run => charged(run, :handling)) }

fn forgone(runs: [Quote]) -> List<Money?> { runs.map(run => run.forgone_saving) }

test "a run pays for handling once, however many lots it draws on" {
  runs = priced(job_having(after_five), handling: 10)
  expect runs.map(run => run.purchases.count((_, purchase) => purchase.mine > 0)) == [3, 2, 3]
  expect fees(runs) == [10, 10, 10]
  expect runs.map(run => run.one_time.total) == [302.75, 302.75, 300.75]
  expect totals(runs) == [420.89, 552.79, 2727.65]
}

test "a lot that's topped up is handled, and one that's untouched isn't" {
  runs = priced(job_having(eight_chips), handling: 10)
  expect fees(runs) == [10, 10, 0]
  expect totals(runs) == [606.79, 717.34, 2891.15]
}

test "a rush's percentage doesn't apply to handling" {
  runs = priced(Job { ..job_having(eight_chips), rush: "two days" }, handling: 7.25)
  expect runs.map(run => charged(run, :rush)) == [297, 297, 369]
  expect totals(runs) == [852.21, 973.78, 3573.5]
}

test "a through-hole lot is handled, though it isn't loaded" {
  runs = priced(job_having(`{"parts": {"Debug header": {"bulk": 300}}}`), handling: 2.5)
  expect fees(runs) == [2.5, 2.5, 2.5]
  expect totals(runs) == [625.89, 711.09, 2813.05]
}

test "my tooling and stencils aren't handled" {
  runs = priced(job_having(tooling_and_stencil), handling: 10)
  expect fees(runs) == [0, 0, 0]
  expect totals(runs) == [497.34, 585.64, 2781.9]
}

test "a run that uses none of my parts pays no handling" {
  have = each("\{}", `{"parts": {"100 nF capacitor": {"bulk": 500}, "Debug header": {"bulk": 0}}}`)
  runs = priced(job_having(have), handling: 10)
  expect fees(runs) == [0, 0, 0]
  expect totals(runs) == usual_totals
  expect forgone(runs) == [none, none, none]
}

test "a part with no offers is handled" {
  var job = job_having(`{"parts": {"Microcontroller": {"tray": 6}}}`)
  job.parts["Microcontroller"].offers = []
  run = priced(Job { ..job, quantities: [5] }, handling: 10)[0]
  expect (charged(run, :handling), run.total) == (10, 604.79)
}

test "my parts are left untouched if they save less than the fee" {
  // They would save 3.10 at 20 boards and at 250.
  runs = priced(job_having(`{"parts": {"Debug header": {"bulk": 3}}}`), handling: each(3.11, 10))
  expect fees(runs) == [0, 0, 0]
  expect totals(runs) == usual_totals
  expect mine_and_bought(runs, "Debug header") == [(0, 20), (0, 30), (0, 260)]
  expect left(runs[1], "Debug header") == `{"bulk":12}`
}

test "my parts are used if they save exactly the fee" {
  runs = priced(job_having(`{"parts": {"Debug header": {"bulk": 3}}}`), handling: 3.1)
  expect fees(runs) == [0, 3.1, 3.1]
  expect totals(runs) == usual_totals
  expect mine_and_bought(runs, "Debug header") == [(0, 20), (3, 20), (3, 250)]
}

test "a saving is forgone only if it's less than the fee" {
  job = job_having(`{"parts": {"Debug header": {"bulk": 300}}}`)
  expect forgone(priced(job, handling: 6.2)) == [none, none, none]
  expect forgone(priced(job, handling: 6.21)) == [6.2, none, none]
  expect forgone(priced(job, handling: 10)) == [6.2, 9.3, none]
}

test "a saving of nothing is forgone by a lot alone, which wins a tie, but not by a top-up" {
  var job = job_having(`{"parts": {"Debug header": {"bulk": 6}}}`)
  job.parts["Debug header"].offers[0].each = 0
  expect forgone(priced(job, handling: 10)) == [0, none, none]
}

test "lots that are worth the fee only together are all used" {
  // For five boards, the resistors save 11.00 and the headers 6.20.
  have = `{"parts": {"10 k resistor": {"reel": 9940}, "Debug header": {"bulk": 14}}}`
  run = priced(job_having(have), handling: 15)[0]
  expect (charged(run, :handling), run.total) == (15, 627.39)
}

test "once a part with no offers has forced the fee, any lot that saves something is used" {
  var job = scarce([5])
  job.have.parts["Debug header"] = Map.of_pairs([("bulk", 14)])
  run = priced(job, handling: 1000)[0]
  expect (charged(run, :handling), run.total) == (1000, 1588.59)
}

test "the largest fee is refused only if it has to be paid" {
  most = Money.units(Int.max_value())
  expect totals(priced(job_having(eight_chips), handling: most)) == usual_totals
  expect priced(scarce([5]), handling: most) fails TooLarge {}
}

test "my parts are used if buying everything would come to more than 64 bits hold" {
  var job = Job { ..job_having(after_five), quantities: [5] }
  for name in ["Humidity sensor", "Debug header"] {
    edit offer = job.parts[name].offers[0]
    offer.each = 1
    offer.minimum = 50_000_000_000_000_000
  }

  expect totals(priced(job, handling: 10)) == [420.89]
}
