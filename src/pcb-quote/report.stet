// Lays out a job's quotes for people to read, side by side.

import unicode
import ../bill { Bill, Charge }
import ../numbers { share }
import ../panels { Layout }
import ../pricing { Quote }
import ../stock { Lots }

type Row = List<Text>

// The quotes have to be from one call of `quote`, so that their bills line up.
pub fn report(quotes: [Quote]) -> Text {
  require quotes.size > 0

  alignments = [unicode.Align.left] + List.filled(quotes.size, unicode.Align.right)
  var output = unicode.format_table(summary_rows(quotes), alignments)
  if not quotes[0].purchases.is_empty() { output.add("\n{purchase_table(quotes)}") }
  advice = quotes.filter_map(advice_for)
  if not advice.is_empty() { output.add("\n{advice.join("\n")}\n") }
  output
}

fn advice_for(run: Quote) -> Text? {
  saving = try run.forgone_saving
  "For a run of {run.quantity.with_commas()}, don't send my parts: "
    + "they'd save {saving.text().with_commas()}, less than the handling fee."
}

fn summary_rows(quotes: [Quote]) -> List<Row> {
  counts: List<Row> = [
    row("Boards", quotes, run => run.quantity.with_commas()),
    row("  Class", quotes, run => run.fabrication.class),
    row("  Panel", quotes, run => run.fabrication.price.panel),
    row("  Columns x rows", quotes, run => grid(run.fabrication.layout)),
    row("  Panels", quotes, run => run.fabrication.panels.with_commas()),
    row("  Surface joints on a board", quotes, run => run.surface.joints.with_commas()),
    row("  Through-hole joints on a board", quotes, run => run.through_hole.joints.with_commas()),
    row("  Surface-mount setups", quotes, run => "{run.surface.sides}"),
    row("  Through-hole setups", quotes, run => "{run.through_hole.sides}"),
    row("  Tooling reused", quotes, run => if run.fabrication.is_tooling_reused {
      "yes"
    } else {
      "no"
    }),
    row("  Stencils reused", quotes, run => "{run.reused_stencils}"),
  ]
  totals: List<Row> = [
    [],
    row("Total", quotes, run => run.total.text().with_commas()),
    row("Cost of each board", quotes, run => run.average.text().with_commas()),
    row(
      "  of which one-time",
      quotes,
      run => share(run.one_time.total, run.quantity).text().with_commas(),
    ),
  ]

  counts
    + bill_rows("One-time costs", quotes.map(run => run.one_time))
    + bill_rows("Per-board costs, for the whole run", quotes.map(run => run.per_board))
    + totals
}

// Leaves out a charge that comes to nothing at every quantity.
fn bill_rows(title: Str, bills: [Bill]) -> List<Row> {
  var rows: List<Row> = [[], [title]]
  for at, item in bills[0].items {
    if bills.all(costs => costs.items[at].amount == 0) { continue }
    rows.push(
      row("  {label(item.charge)}", bills, costs => costs.items[at].amount.text().with_commas())
    )
  }

  rows.push(row("  Subtotal", bills, costs => costs.total.text().with_commas()))
  rows
}

fn purchase_table(quotes: [Quote]) -> Text {
  var rows: List<Row> = [
    [
      "Part", "Boards", "Placed", "Spare", "Mine", "From lot", "Bought", "Each", "Cost",
      "Packaging", "Left",
    ],
  ]
  for name, _ in quotes[0].purchases {
    for at, run in quotes {
      purchase = run.purchases[name]
      rows.push([
        if at == 0 { name } else { "" },
        run.quantity.with_commas(),
        purchase.need.placed.with_commas(),
        purchase.spares.with_commas(),
        purchase.mine.with_commas(),
        purchase.lot else "",
        purchase.bought.with_commas(),
        purchase.offer.map(offer => offer.each.text().with_commas()) else "",
        purchase.cost.text().with_commas(),
        purchase.offer?.packaging else "",
        if run.after.parts.get(name) is some(lots) { list_lots(lots) } else { "0" },
      ])
    }
  }

  unicode.format_table(rows, [
    :left,
    :right,
    :right,
    :right,
    :right,
    :left,
    :right,
    :right,
    :right,
    :left,
    :left,
  ])
}

fn list_lots(lots: Lots) -> Text {
  lots.map((packaging, held) => "{held.with_commas()} {packaging}").join(", ")
}

fn row<T>(title: Str, columns: [T], cell: fn(T) -> Text) -> Row {
  [Text(title)] + columns.map(cell)
}

fn grid(layout: Layout) -> Text {
  "{layout.columns} x {layout.rows}{if layout.is_rotated { " rotated" } else { "" }}"
}

fn label(charge: Charge) -> Text {
  match charge {
    :tooling => "Board tooling"
    :stencils => "Stencils"
    :surface_setup => "Surface-mount setup"
    :through_hole_setup => "Through-hole setup"
    :loading => "Loading parts"
    :handling => "Handling my parts"
    :panels => "Whole panels"
    :surface_soldering => "Surface soldering"
    :through_hole_soldering => "Through-hole soldering"
    :placed_parts => "Parts on the boards"
    :spare_parts => "Spare parts"
    :leftover_parts => "Left over from minimum orders"
    :test_setup(name) => "Test setup: {name}"
    :test(name) => "Test: {name}"
    :rush => "Rush"
  }
}
