// A small assembly line and three parts, for the tests of assembly.stet and supply.stet.

import ./assembly { AssemblyLine, Package, Part }
import ./purchasing { Offer, Offers, Packaging }

pub const line = AssemblyLine {
  stencil: 10,
  surface_setup: 25,
  through_hole_setup: 15,
  packages: Map.of_pairs([
    ("0402", Package { mount: :surface, per_joint: 0.002, spare_percent: 2.5, minimum_spares: 5 }),
    ("QFN", Package { mount: :surface, per_joint: 0.01, spare_percent: 0, minimum_spares: 1 }),
    ("pin", Package { mount: :through_hole, per_joint: 0.03, spare_percent: 0, minimum_spares: 0 }),
  ]),
  packagings: Map.of_pairs([("tape", Packaging { loading: 3, lost: 2 })]),
}

const offers: Offers = [Offer { packaging: "tape", each: 0.1 }]
pub const capacitor = Part { package: "0402", pins: 2, top: 6, bottom: 4, offers }
pub const chip = Part { package: "QFN", pins: 33, top: 1, offers }
pub const header = Part { package: "pin", pins: 6, bottom: 2, offers }

pub fn named(parts: [Part]) -> Map<Text, Part> { Map.of(parts, part => (part.package, part)) }
