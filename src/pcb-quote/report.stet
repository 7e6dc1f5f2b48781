// Lays out a job's quotes for people to read, side by side.

import unicode
import ../bill { Bill, Charge }
import ../numbers { share }
import ../panels { Layout }
import ../pricing { Quote }
import ../stock { Lots }

type Row = List<Text>

// The quotes have to be from one call of `quote`, so that their bills line up.
pub fn report(quotes: [Quote]) -> Text {
  require quotes.size > 0

  alignments = [unicode.Align.left] + List.filled(quotes.size, unicode.Align.right)
  var output = unicode.format_table(summary_rows(quotes), alignments)
  if not quotes[0].purchases.is_empty() { output.add("\n{purchase_table(quotes)}") }
  advice = quotes.filter_map(advice_for)
  if not advice.is_empty() { output.add("\n{advice.join("\n")}\n") }
  output
}

fn advice_for(run: Quote) -> Text? {
  saving = try run.forgone_saving
  "For a run of {run.quantity.with_commas()}, don't send my parts: "
    + "they'd save {amount(saving)}, less than the handling fee."
}

fn summary_rows(quotes: [Quote]) -> List<Row> {
  counts: List<Row> = [
    row("Boards", quotes, run => run.quantity.with_commas()),
    row("  Class", quotes, run => run.fabrication.class),
    row("  Panel", quotes, run => run.fabrication.price.panel),
    row("  Columns x rows", quotes, run => grid(run.fabrication.layout)),
    row("  Panels", quotes, run => run.fabrication.panels.with_commas()),
    row("  Surface joints on a board", quotes, run => run.surface.joints.with_commas()),
    row("  Through-hole joints on a board", quotes, run => run.through_hole.joints.with_commas()),
    row("  Surface-mount setups", quotes, run => "{run.surface.sides}"),
    row("  Through-hole setups", quotes, run => "{run.through_hole.sides}"),
    row("  Tooling reused", quotes, run => if run.fabrication.is_tooling_reused {
      "yes"
    } else {
      "no"
    }),
    row("  Stencils reused", quotes, run => "{run.reused_stencils}"),
  ]
  totals: List<Row> = [
    [],
    row("Total", quotes, run => amount(run.total)),
    row("Cost of each board", quotes, run => amount(run.average)),
    row("  of which one-time", quotes, run => amount(share(run.one_time.total, run.quantity))),
  ]

  counts
    + bill_rows("One-time costs", quotes.map(run => run.one_time))
    + bill_rows("Per-board costs, for the whole run", quotes.map(run => run.per_board))
    + totals
}

// Leaves out a charge that comes to nothing at every quantity.
fn bill_rows(title: Str, bills: [Bill]) -> List<Row> {
  var rows: List<Row> = [[], [title]]
  for at, item in bills[0].items {
    if bills.all(costs => costs.items[at].amount == 0) { continue }
    rows.push(row("  {label(item.charge)}", bills, costs => amount(costs.items[at].amount)))
  }

  rows.push(row("  Subtotal", bills, costs => amount(costs.total)))
  rows
}

// The columns of the table of parts, from left to right.
table Column | title: Str  | align: unicode.Align {
  part       | "Part"      | :left
  boards     | "Boards"    | :right
  placed     | "Placed"    | :right
  spare      | "Spare"     | :right
  mine       | "Mine"      | :right
  lot        | "From lot"  | :left
  bought     | "Bought"    | :right
  each       | "Each"      | :right
  cost       | "Cost"      | :right
  packaging  | "Packaging" | :left
  left       | "Left"      | :left
}

fn purchase_table(quotes: [Quote]) -> Text {
  var rows: List<Row> = [Column.all.map(column => Text(column.title))]
  for name, _ in quotes[0].purchases {
    for at, run in quotes { rows.push(purchase_row(name, run, shows_name: at == 0)) }
  }

  unicode.format_table(rows, Column.all.map(column => column.align))
}

fn purchase_row(name: Str, run: Quote, shows_name: Bool) -> Row {
  purchase = run.purchases[name]
  Column.all.map(column => match column {
    :part => if shows_name { Text(name) } else { "" }
    :boards => run.quantity.with_commas()
    :placed => purchase.need.placed.with_commas()
    :spare => purchase.spares.with_commas()
    :mine => purchase.mine.with_commas()
    :lot => purchase.lot else ""
    :bought => purchase.bought.with_commas()
    :each => purchase.offer.map(offer => amount(offer.each)) else ""
    :cost => amount(purchase.cost)
    :packaging => purchase.offer?.packaging else ""
    :left => if run.after.parts.get(name) is some(lots) { list_lots(lots) } else { "0" }
  })
}

fn list_lots(lots: Lots) -> Text {
  var listed = ""
  for packaging, held in lots {
    if not listed.is_empty() { listed.add(", ") }
    listed.add("{held.with_commas()} {packaging}")
  }

  listed
}

fn amount<D: Decimal>(value: D) -> Text { value.text().with_commas() }

fn row<T>(title: Str, columns: [T], cell: fn(T) -> Text) -> Row {
  [Text(title)] + columns.map(cell)
}

fn grid(layout: Layout) -> Text {
  "{layout.columns} x {layout.rows}{if layout.is_rotated { " rotated" } else { "" }}"
}

fn label(charge: Charge) -> Text {
  match charge {
    :tooling => "Board tooling"
    :stencils => "Stencils"
    :surface_setup => "Surface-mount setup"
    :through_hole_setup => "Through-hole setup"
    :loading => "Loading parts"
    :handling => "Handling my parts"
    :panels => "Whole panels"
    :surface_soldering => "Surface soldering"
    :through_hole_soldering => "Through-hole soldering"
    :placed_parts => "Parts on the boards"
    :spare_parts => "Spare parts"
    :leftover_parts => "Left over from minimum orders"
    :test_setup(name) => "Test setup: {name}"
    :test(name) => "Test: {name}"
    :rush => "Rush"
  }
}
