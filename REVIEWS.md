# Reviews

## 2027-01-07, after the handling fee
No bug was found.

### What was tried
- 6,000 generated jobs and price tables, with odd names, many ties, lots and fees, each followed by
  up to two more runs from its `after`. All 10,562 answers and 2,493 refusals matched a separate
  model that tries every mix of the parts' ways. That compared totals, classes, panels, fees,
  purchases and the lots that are left, and the report's totals with the JSON's.
- 4,644 copies of the example files, each with one field removed, added or given an odd value, and
  half of them with long or escaped names. None panicked, and each bad entry was rightly named.
- A `handling` that's negative, too fine, too large, quoted, repeated or in exponent form. Names
  and lots given twice. Files that are empty, cut short, doubled, swapped, deeply nested, piped in
  or not in UTF-8.
- 100,000 parts with three lots each, 10,000 quantities, and 20,000 classes and tests. Each report
  took under a second.
- A caller in another project, which adds a part in code and feeds `after` back through JSON.

### For the owner to decide
Each of these is documented, and so isn't a bug, but could cost a user money. They start from the
example files.
1. **A part is never bought from two offers.** For 260 boards, the quote buys 265 microcontrollers
   on cut tape, for 920.25 with loading. A tray of 260 and 5 on cut tape would be 758.50. Should a
   run be able to split an order?
2. **Two lots are never combined.** With 5 microcontrollers on cut tape and 5 in a tray, 5 boards
   need 8, and the quote buys 3 for 12.30 while 5 stay on the shelf. With no offers, the job is
   refused. A run's own `after` can leave a part in two lots like this.
3. **Tooling isn't tied to a design, or even to a layer count.** `after` records only the class and
   the panel, so tooling from a 2-layer run is free for a 4-layer board. That takes 5 boards from
   629.59 to 526.09, and the only sign is `Tooling reused`. Should it record the layers and size?
4. **The report doesn't say why my parts went unused.** With a `handling` of 10 and 300 debug
   headers in bulk, the runs of 5 and 20 buy more headers and show no fee. Someone who sends their
   headers anyway pays 3.80 or 0.70 more than the quote. This is the open question in NOTES.md.
