# Notes

## Open questions
SPEC.md is a brief, so these were decided here. The owner may want them otherwise.

- **What is the "cheapest" class?** One class can have cheaper tooling and dearer panels than
  another. So cheapest means the least tooling plus panels for the quantity being quoted, and the
  class and the panel can differ from one quantity to the next.
- **What is "component packaging"?** It's taken in both senses. A part's *package* (0402, QFN) sets
  its price per joint and its spares. An offer's *packaging* (cut tape, reel) sets what it costs to
  load into the machine, and how many parts that loses.
- **Are whole panels, spares and minimum orders one-time or per-board costs?** They change with the
  quantity, though in steps, so they're listed as per-board costs, each on a line of its own.
- **What does a rush surcharge apply to?** To the factory's work, but not to parts or loading them.
- **May a run mix offers, or sizes of panel?** It doesn't, which can cost more. For 260 of the
  example's boards, the microcontrollers cost 920.25 as cut tape, with loading. A tray topped up
  from cut tape would cost 758.50.
- **Should two prices for the same class, layers and panel be refused?** Both are accepted and the
  cheaper wins, so that one can be a volume price. But an old price that's left in the table by
  mistake then lowers the quote with no warning.
- **Are two parts with the same package and offers one component?** They're taken as different, so
  each pays its own minimum order, spares and loading. Listing the example's resistors as R1 to R6
  buys six reels, and adds 70.00.
- **Should a length with more than four places be rounded?** It's refused, so 5.9 mil (0.14986 mm)
  has to be rounded by hand. Rounding it here could let a class pass that's just too coarse.

## Rules that must always hold
1. The chosen class can make every feature of my board, and no class that can would be cheaper.
2. The boards counted on a panel really fit, with their gaps and borders, in whole rows and columns.
   I pay for enough panels, and not one more.
3. Enough of each part is bought for the run and its spares, in an order that the supplier accepts:
   at least the minimum, and in whole packs. No other offer would be cheaper, and nothing is bought
   that isn't on my parts list.
4. Each cost is charged once, on its own line, and the lines add up to the total, to the cent.
5. Ordering fewer boards never costs me more in total.
6. A job that can't be made or priced is refused with the reason. Nothing is left out or guessed.
   The reason is true, and no other job is refused.

## Other rules
- A fraction of a cent is rounded up, once for each purchase, for each kind of soldering and for the
  rush. The cost of each board is rounded to the nearest cent.
- In a tie, the class, price or offer that's listed first wins, and a board isn't rotated.
- A class makes only the exact layer counts that it prices. A 3-layer board isn't quoted as 4.
- A run uses one class and one size of panel, and each part comes from one offer.
- Only the boards that were asked for are assembled, even if the last panel has room for more.
- Through-hole parts are put in by hand, so their packaging adds no loading charge and loses none.
- A job with no parts is quoted as bare boards.
- A board with no holes still has to give a drill size, and a part with no pins is refused.
- Names have to match exactly. An unknown field is refused, and so is a name that's given to two
  parts, tests, panels, classes, packages, packagings or rushes. An offer in packaging that the
  factory doesn't list is refused too, even if the part has other offers.
- If one quantity can't be quoted, none is. A count or an amount that doesn't fit in 64 bits is
  refused, even in a class or an offer that wouldn't have been chosen.
- The report leaves out a charge that's zero at every quantity, but the JSON keeps it.
