# Notes

## Open questions
SPEC.md is a brief, so these were decided here. The owner may want them otherwise.

- **What is the "cheapest" class?** One class can have cheaper tooling and dearer panels than
  another. So cheapest means the least tooling plus panels for the quantity being quoted, and the
  class and the panel can differ from one quantity to the next.
- **What is "component packaging"?** It's taken in both senses. A part's *package* (0402, QFN) sets
  its price per joint and its spares. An offer's *packaging* (cut tape, reel) sets what it costs to
  load into the machine, and how many parts that loses.
- **Are whole panels, spares and minimum orders one-time or per-board costs?** They change with the
  quantity, though in steps, so they're listed as per-board costs, each on a line of its own.
- **What does a rush surcharge apply to?** To the factory's work, but not to parts or loading them.

## Rules that must always hold
1. The chosen class can make every feature of my board, and no class that can would be cheaper.
2. The boards counted on a panel really fit, with their gaps and borders, in whole rows and columns.
   I pay for enough panels, and not one more.
3. Enough of each part is bought for the run and its spares, in an order that the supplier accepts:
   at least the minimum, and in whole packs.
4. The itemized costs add up to the total, to the cent.
5. Ordering fewer boards never costs me more in total.
6. A job that can't be made or priced is refused with the reason. Nothing is left out or guessed.
