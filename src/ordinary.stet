// Says which jobs and prices are proved never to be refused as TooLarge. These aren't limits on the
// input. A larger job is still quoted, as long as its counts and amounts fit in 64 bits.

import ./assembly { AssemblyLine, Part, Work }
import ./fabrication { BoardShop, PanelPrice, exact_cost_without_stencils }
import ./numbers { Money }
import ./panels { Panel }
import ./purchasing { Need, Offer, Packaging, Purchase, exact_outlay }
import ./pricing { Factory, Job, Plan, Rush }
import ./stock { Lots, Stock }

pub const max_quantity = 10_000
pub const max_parts = 1000
pub const max_tests = 1000
pub const max_part_joints = 100_000

pub spec fn charge(amount: Money) -> Bool { amount <= 10_000_000 }

pub spec fn panel(size: Panel) -> Bool { size.width <= 10_000 and size.height <= 10_000 }

pub spec fn price(row: PanelPrice) -> Bool { charge(row.tooling) and charge(row.per_panel) }

pub spec fn shop(tables: BoardShop) -> Bool {
  (every _, size in tables.panels { panel(size) })
    and every _, class in tables.classes { class.prices.all(price) }
}

pub spec fn offer(terms: Offer) -> Bool {
  terms.each <= 100_000 and terms.minimum <= 1_000_000 and terms.multiple <= 1_000_000
}

pub spec fn part(entry: Part) -> Bool {
  entry.top + entry.bottom <= 10_000
    and entry.pins * (entry.top + entry.bottom) <= max_part_joints
    and every terms in entry.offers { offer(terms) }
}

pub spec fn parts(list: Map<Text, Part>) -> Bool {
  list.size <= max_parts and every _, entry in list { part(entry) }
}

pub spec fn packagings(list: Map<Text, Packaging>) -> Bool {
  every _, packaging in list { charge(packaging.loading) and packaging.lost <= 10_000 }
}

pub spec fn line(tables: AssemblyLine) -> Bool {
  charge(tables.stencil)
    and charge(tables.surface_setup)
    and charge(tables.through_hole_setup)
    and charge(tables.handling)
    and packagings(tables.packagings)
    and every _, package in tables.packages {
      package.per_joint <= 1000
        and package.spare_percent <= 100
        and package.minimum_spares <= 10_000
    }
}

pub spec fn rush(terms: Rush) -> Bool { charge(terms.fee) and terms.percent <= 1000 }

pub spec fn factory(tables: Factory) -> Bool {
  shop(tables.fabrication)
    and line(tables.assembly)
    and (every _, test in tables.tests { charge(test.setup) and charge(test.per_board) })
    and every _, terms in tables.rushes { rush(terms) }
}

pub spec fn lots(counts: Lots) -> Bool {
  every _, held in counts { held <= 1_000_000_000_000 }
}

pub spec fn stock(have: Stock) -> Bool {
  every _, counts in have.parts { lots(counts) }
}

pub spec fn job(order: Job) -> Bool {
  parts(order.parts)
    and stock(order.have)
    and order.tests.size <= max_tests
    and every quantity in order.quantities { quantity <= max_quantity }
}

// The rest follow from those, and carry the proof from one function to the next.

pub const max_board_cents = 20_000_000_000_000
pub const max_test_cents = 20_000_000_000_000
pub const max_work_cents = 300_000_000_000_000_000
pub const max_part_cents = 4_000_000_000_000_000
pub const max_part_soldering = 10_000_000_000_000  // This is in a UnitPrice's units.

pub spec fn need(counts: Need) -> Bool {
  counts.placed <= 100_000_000 and counts.spares <= 100_000_000 and counts.loads <= 2
}

pub spec fn purchase(order: Purchase) -> Bool {
  exact_outlay(order) <= max_part_cents and order.bought <= 1_000_000_000
}

spec fn work(counts: Work) -> Bool {
  counts.sides <= 2 and counts.soldering.units <= max_parts * max_part_soldering
}

pub spec fn plan(run: Plan) -> Bool {
  run.quantity <= max_quantity
    and exact_cost_without_stencils(run.fabrication) <= max_board_cents
    and work(run.surface)
    and work(run.through_hole)
    and run.reused_stencils <= run.surface.sides
    and run.purchases.size <= max_parts
    and every _, order in run.purchases { purchase(order) }
}
