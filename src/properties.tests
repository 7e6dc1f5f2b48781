// Checks rules that hold across quantities, reorders and what the customer has, on generated jobs.

import json
import ../pcb_quote { quote }
import ./fabrication { Fabrication, NoClass, PanelPrice }
import ./model { count_work, stencils_for, sum_of, ways_to_make }
import ./numbers { Money }
import ./pricing { Job, Quote }
import ./samples { Sample, Some, StockSample, up_to_forty }
import ./stock { Side, Stock }

type Huge = Int where 41 <= it <= 1_000_000_000

test "fewer boards never cost more in total" (sample: Sample, huge: Huge) {
  job = sample.job(up_to_forty + [Int(huge), huge + 1])
  runs = quote(job, sample.factory()) catch NoClass(_) { return }
  expect runs.map(run => run.total).is_sorted()
}

test "a job's bills have the same charges at every quantity" (sample: Sample) {
  runs = quote(sample.job([1, 1000]), sample.factory()) catch NoClass(_) { return }
  charges = runs.map(run => (run.one_time.items + run.per_board.items).map(item => item.charge))
  expect charges[0] == charges[1]
}

fn count_of(part: Str, have: Stock) -> Int { have.parts.get(part)?.values().sum() else 0 }

test "no part appears or vanishes, from one run to the next" (sample: Sample, runs: [Some; 4]) {
  var job = sample.job([1])
  for quantity in runs {
    job.quantities = [quantity]
    run = (quote(job, sample.factory()) catch NoClass(_) { return })[0]
    for name, order in run.purchases {
      expect count_of(name, job.have) + order.bought
        == order.need.placed + order.spares + count_of(name, run.after)
      expect order.mine <= if order.lot is some(lot) { job.have.parts[name][lot] } else { 0 }
    }

    job.have = json.decode_strict<Stock>(json.encode(run.after))
  }
}

// One of several runs, each of which starts from what the last one left.
data Reorder { quantity: Int where 1 <= it <= 200, has_four_layers: Bool }

fn Reorder.job(self, sample: Sample, have: Stock) -> Job {
  Job { ..Sample { ..sample, has_four_layers: @has_four_layers }.job([@quantity]), have }
}

// This keeps the factory's own record of the tooling and stencils that it has made.
test "a reorder pays for just what isn't made yet, at the least cost" (
  sample: Sample,
  reorders: [Reorder; 6],
) {
  factory = sample.factory()
  var have = Stock {}, tooled = Set<(Text, PanelPrice)>(), cut = Set<(Side, Text)>()
  for reorder in reorders {
    job = reorder.job(sample, have)
    run = (quote(job, factory) catch NoClass(_) { continue })[0]
    sides = stencils_for(count_work(job, factory.assembly, :surface))
    ways = ways_to_make(job.board, Stock {}, factory.fabrication, run.quantity)
    invoices = ways.map(way => {
      tooling: Money = if tooled.has((way.class, way.price)) { 0 } else { way.price.tooling }
      uncut = sides.count(side => not cut.has((side, way.price.panel)))
      tooling + factory.assembly.stencil * uncut + way.panels_cost
    })

    Fabrication { class, price, .. } = run.fabrication
    chosen = ways.find_where(way => way.class == class and way.price == price)
      else panic("this isn't a way to make the board")
    items = run.one_time.items + run.per_board.items
    quoted = sum_of(items.filter(line => line.charge is :tooling | :stencils | :panels))
    expect quoted == invoices[chosen]
    expect invoices.min() == quoted

    tooled.add((class, price))
    for side in sides { cut.add((side, price.panel)) }
    have = run.after
  }
}

test "having more never raises a total" (sample: Sample, gift: StockSample) {
  job = sample.job(up_to_forty)
  extra = gift.stock(job.parts)
  var more = copy job.have
  more.tooling.add_all(extra.tooling)
  more.stencils.add_all(extra.stencils)
  for name, lots in extra.parts {
    for lot, held in lots {
      more.parts.get_or_insert(name, Map()).get_or_insert(lot, 0) += held
    }
  }

  runs = quote(job, sample.factory()) catch NoClass(_) { return }
  for at, run in quote(Job { ..job, have: more }, sample.factory()) {
    expect run.total <= runs[at].total
  }
}

fn takes_my_parts(run: Quote) -> Bool { run.purchases.any((_, order) => order.mine > 0) }

test "a saving is forgone just if the fee alone keeps my parts unused" (sample: Sample) {
  job = sample.job(up_to_forty + [1000, 1])
  runs = quote(job, sample.factory()) catch NoClass(_) { return }
  for at, free in quote(job, Sample { ..sample, handling: none }.factory()) {
    run = runs[at]
    if takes_my_parts(free) and not takes_my_parts(run) {
      expect run.forgone_saving == run.total - free.total
    } else {
      expect run.forgone_saving is none
    }
  }
}
