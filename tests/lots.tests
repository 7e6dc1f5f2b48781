// How a run draws on the customer's own parts, with no handling fee.

import pcb_quote { Money, Quote, TooFew, Unlisted }
import ./example {
  charged, eight_chips, having, left, mine_and_bought, priced, scarce, totals, usual_totals,
}

fn part_lines(run: Quote) -> List<Money> {
  [charged(run, :placed_parts), charged(run, :spare_parts), charged(run, :leftover_parts)]
}

test "having nothing changes no total" { expect totals(having("\{}")) == usual_totals }

test "a lot is used alone, topped up or left alone, whichever is cheapest" {
  runs = having(eight_chips)
  expect totals(runs) == [596.79, 707.34, 2891.15]
  expect mine_and_bought(runs, "Microcontroller") == [(8, 0), (8, 17), (0, 260)]
  expect left(runs[2], "Microcontroller") == `{"cut tape":8,"tray":7}`

  top_up = runs[1].purchases["Microcontroller"]
  expect (top_up.lot, top_up.offer?.each) == ("cut tape", 4.1)
  expect (top_up.spares, top_up.loading) == (5, 12)
  expect part_lines(runs[1]) == [91.3, 25.99, 18.01]
}

test "my parts count first as parts on the boards, and then as spares" {
  runs = having(`{"parts": {"Microcontroller": {"cut tape": 7}}}`)
  expect (runs[0].total, mine_and_bought(runs, "Microcontroller")[0]) == (615.09, (7, 3))
  expect part_lines(runs[0]) == [10.53, 17.79, 42.88]
  expect charged(runs[0], :loading) == 33
}

test "two lots aren't combined, even if that would save buying any" {
  run = having(`{"parts": {"Microcontroller": {"cut tape": 5, "tray": 5}}}`)[0]
  top_up = run.purchases["Microcontroller"]
  expect (top_up.lot, top_up.mine) == ("tray", 5)
  expect (top_up.offer?.packaging, top_up.bought, top_up.cost) == ("cut tape", 3, 12.3)
  expect run.total == 613.09
  expect left(run, "Microcontroller") == `{"cut tape":5}`
}

test "a lot that's dearer to load than to buy is left alone" {
  runs = having(`{"parts": {"100 nF capacitor": {"bulk": 500}}}`)
  expect totals(runs) == usual_totals
  expect runs.all(run => run.after.parts["100 nF capacitor"]["bulk"] == 500)
}

test "a through-hole lot isn't loaded, and isn't used for a top-up that saves nothing" {
  runs = having(`{"parts": {"Debug header": {"bulk": 3}}}`)
  expect totals(runs) == [629.59, 714.79, 2888.05]
  expect mine_and_bought(runs, "Debug header") == [(0, 20), (3, 20), (3, 250)]
  expect left(runs[0], "Debug header") == `{"bulk":17}`
}

test "a part with no offers comes from the one lot that covers the run" {
  run = priced(scarce([5]))[0]
  expect (run.purchases["Microcontroller"].lot, run.total) == ("tray", 594.79)
  expect left(run, "Microcontroller") == `{"cut tape":7}`
  expect priced(scarce([5, 6])) fails TooFew { part: "Microcontroller", boards: 6 }
}

test "a lot in unlisted packaging is refused, even if it's empty" {
  expect having(
    `{"parts": {"Humidity sensor": {"tube": ` + each("0", "17") + "}}}"
  ) fails Unlisted { kind: :packaging, name: "tube" }
}
