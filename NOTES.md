# Notes

## Open questions
None.

## Rules that must always hold
1. The chosen class can make every feature of my board, and no class or panel that can would be
   cheaper, counting the tooling and stencils that I'd have to buy. Tooling is free only if I have
   it for the run's class, panel and layers, and a stencil only if I have it for that side and the
   run's panel. A class that's too coarse for my board, by however little, is never chosen, even if
   I have its tooling.
2. The boards counted on a panel really fit, with their gaps and borders, in whole rows and columns.
   I pay for enough panels, and not one more.
3. My parts and those bought are enough for the run and its spares. An order is one that the
   supplier accepts: at least the minimum, and in whole packs. No other lot, offer or top-up would
   be cheaper, counting the handling fee, and nothing is bought that isn't on my parts list.
4. Each cost is charged once, on its own line, and the lines add up to the total, to the cent.
5. Ordering fewer boards never costs me more in total.
6. A job that can't be made or priced is refused with the reason. Nothing is left out or guessed.
   The reason is true, and no other job is refused.
7. No quote comes from a table in which a class has two prices for the same layers and panel, even
   if the two rows are the same or the job would use neither. The refusal gives the class, the layer
   count and the panel.
8. The entry that a bad file's message names really has that mistake. The message is one line, with
   the file, the entry's whole name as the file spells it, the field and the reason, and a price on
   an unlisted panel gives the class and the panel. Of several mistakes, one is reported. A file
   that isn't JSON blames no entry, since a stray quote or brace could put the blame on the wrong
   one.
9. For each part, what I had plus what's bought equals what's placed, plus spares and lost parts,
   plus what's in `after`. No lot gives more than it holds.
10. Having more never raises a total.
11. A run pays the whole handling fee, once, if it uses any of my parts, and otherwise none of it.
    With no fee, or a fee of 0, each part is taken in its own cheapest way, and nothing is added to
    a total.
12. A quote gives a forgone saving exactly when the fee alone keeps it from using my parts.

## Other rules
- The cheapest class is chosen for each quantity, so the class and the panel can differ from one
  quantity to the next.
- In a tie, the class or price that's listed first wins, even over one whose tooling or stencils I
  have, and a board isn't rotated.
- A class makes only the exact layer counts that it prices. A 3-layer board isn't quoted as 4.
- Tooling for a listed class and a listed panel is accepted even if that class has no price on that
  panel. It's never used.
- A stencil counts as reused only if its side has surface parts.
- Only the boards that were asked for are assembled, even if the last panel has room for more.
- A job with no parts is quoted as bare boards.
- Both sides of a board take a part from the same lot and the same offer.
- Through-hole parts are put in by hand, so their packaging adds no loading charge and loses none.
- If my parts save exactly the handling fee, the run uses them, even in a top-up, and pays the fee.
- A forgone saving of 0.00 comes only from a lot that covers the run. A top-up that saves nothing
  goes unused even with no fee, so it gives none.
- A lot of 0 is allowed. Leftovers in its packaging take its place in the order of lots, as they do
  for a lot that a top-up has emptied. The parts in `after` are in the order of the parts list.
- Whole panels, spares and minimum orders are per-board costs, each on a line of its own.
- A fraction of a cent is rounded up, once for each purchase, for each kind of soldering and for the
  rush.
- The report leaves out a charge that's zero at every quantity, but the JSON keeps it.
- An amount may be in quotes, so a handling fee of `"10"` is 10.
- A length with too many places is refused, and never rounded. So is a trace, spacing or drill of
  over about 9.2 trillion mm, which doesn't fit in 64 bits at six places.
- A board with no holes still has to give a drill size, and a part with no pins is refused.
- Names have to match exactly. An unknown field is refused, and so is a name that's given to two
  parts, tests, panels, classes, packages, packagings or rushes. An offer in packaging that the
  factory doesn't list is refused too, even if the part has other offers.
- An unlisted class, panel or packaging in `have` is refused ahead of any other reason for exit 1.
- If one quantity can't be quoted, none is.
- A count or an amount that doesn't fit in 64 bits is refused, even in a class, a lot or an offer
  that wouldn't have been chosen. But a handling fee or a stencil that would take a total past 64
  bits refuses only a run that has to pay for it.
