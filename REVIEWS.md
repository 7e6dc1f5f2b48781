# Reviews
The owner has settled all seven questions below. The program was changed for 3, 4 and 5, and the
others stay as they are.

## 2027-01-07, after the handling fee
No bug was found.

### What was tried
- 6,000 generated jobs and price tables, with odd names, many ties, lots and fees, each followed by
  up to two more runs from its `after`. All 10,562 answers and 2,493 refusals matched a separate
  model that tries every mix of the parts' ways. That compared totals, classes, panels, fees,
  purchases and the lots that are left, and the report's totals with the JSON's.
- 4,644 copies of the example files, each with one field removed, added or given an odd value, and
  half of them with long or escaped names. None panicked, and each bad entry was rightly named.
- A `handling` that's negative, too fine, too large, quoted, repeated or in exponent form. Names
  and lots given twice. Files that are empty, cut short, doubled, swapped, deeply nested, piped in
  or not in UTF-8.
- 100,000 parts with three lots each, 10,000 quantities, and 20,000 classes and tests. Each report
  took under a second.
- A caller in another project, which adds a part in code and feeds `after` back through JSON.

### For the owner to decide
Each of these is documented, and so isn't a bug, but could cost a user money. They start from the
example files.
1. **A part is never bought from two offers.** For 260 boards, the quote buys 265 microcontrollers
   on cut tape, for 920.25 with loading. A tray of 260 and 5 on cut tape would be 758.50. Should a
   run be able to split an order?
2. **Two lots are never combined.** With 5 microcontrollers on cut tape and 5 in a tray, 5 boards
   need 8, and the quote buys 3 for 12.30 while 5 stay on the shelf. With no offers, the job is
   refused. A run's own `after` can leave a part in two lots like this.
3. **Tooling isn't tied to a design, or even to a layer count.** `after` records only the class and
   the panel, so tooling from a 2-layer run is free for a 4-layer board. That takes 5 boards from
   629.59 to 526.09, and the only sign is `Tooling reused`. Should it record the layers and size?
4. **The report doesn't say why my parts went unused.** With a `handling` of 10 and 300 debug
   headers in bulk, the runs of 5 and 20 buy more headers and show no fee. Someone who sends their
   headers anyway pays 3.80 or 0.70 more than the quote. This is the open question in NOTES.md.

## 2027-01-07, a second look
No bug was found. This review left the pricing model to the one above, and looked elsewhere.

### What was tried
- Every cell of the report against the JSON, for 3,000 generated jobs with lots, fees, up to a
  billion boards, and panels within 0.0001 mm of an exact fit. For each job, a caller in another
  project also saved the `Job`, the `Factory` and the quotes as JSON, and read them back unchanged.
- 8,000 files with two to four mistakes at once, shuffled fields, CRLF, byte order marks, and names
  such as `prices`, `a.b` and `}],{`. Whenever an entry was blamed, the entry, the field and the
  line were those of a real mistake.
- 20,000 files with bytes changed or lines repeated. None panicked, and none that had bad JSON or a
  repeated name was accepted.
- Numbers as other programs write them (`5e-05`, `52.000000`, `-0.0`, `"0,012"`), nulls, and names
  that are the same only once their escapes are read. Each was read exactly or refused.
- Part names with wide letters, line breaks and terminal escapes. None could forge a report's line.
- Links, a folder, a slow pipe, odd file names, and the command's output piped back into it.
- 20,000 processes, panels or toolings, 2,000 lots against 2,000 offers, and 1,000 parts at 200
  quantities. Each took under a second. A job near the top of README.md's table of sizes is quoted.

### For the owner to decide
These add to the four above. They too follow the documents, and start from the example files.

5. **A stencil isn't tied to a panel, though tooling is.** With the `after` of 5 boards as `have`,
   1,000 boards move from a 5 x 5 quarter panel to a 10 x 10 full one, and both stencils are still
   free. If the factory prints paste on whole panels, it needs new ones, and the quote of 9,244.05
   is 57.50 too low. The design hasn't changed, so README.md's warning doesn't cover this. Should
   `after` record each stencil's panel?
6. **A top-up loads both the lot and the order on both sides.** Have 80 capacitors on cut tape, and
   make their only offer cut tape at 0.10. For 5 boards, the quote leaves the lot untouched and buys
   94, for 9.40. Taking the top side and the spares from the lot, and buying 27 for the bottom,
   needs no more loading and would cost 2.70. Should each side be able to have its own source?
7. **A component that's listed twice is bought twice, with no warning.** Parts lists often have a
   row for each place on the board. Listing the 6 resistors as two parts of 3 buys two reels of
   10,000, and adds 14.00 at every quantity. Should the report point out parts that have the same
   package and offers?
