import ./lookup { Unlisted }
import ./purchasing { Offer }

const line = AssemblyLine {
  stencil: 10,
  surface_setup: 25,
  through_hole_setup: 15,
  packages: Map.of_pairs([
    ("0402", Package { mount: :surface, per_joint: 0.002, spare_percent: 2.5, minimum_spares: 5 }),
    ("QFN", Package { mount: :surface, per_joint: 0.01, spare_percent: 0, minimum_spares: 1 }),
    ("pin", Package { mount: :through_hole, per_joint: 0.03, spare_percent: 0, minimum_spares: 0 }),
  ]),
  packagings: Map.of_pairs([("tape", Packaging { loading: 3, lost: 2 })]),
}

const offers: Offers = [Offer { packaging: "tape", each: 0.1 }]
const capacitor = Part { package: "0402", pins: 2, top: 6, bottom: 4, offers }
const chip = Part { package: "QFN", pins: 33, top: 1, offers }
const header = Part { package: "pin", pins: 6, bottom: 2, offers }

fn named(parts: [Part]) -> Map<Text, Part> { Map.of(parts, part => (part.package, part)) }

test "joints are counted and priced by mount" {
  parts = named([capacitor, chip, header])
  expect line.work(parts, :surface)
    == Work { joints: 53, soldering: 0.37, sides: 2, has_top: true, has_bottom: true }
  expect line.work(parts, :through_hole)
    == Work { joints: 12, soldering: 0.36, sides: 1, has_top: false, has_bottom: true }
}

test "a side is set up only for the mounts that it has" {
  expect line.work(named([chip, header]), :surface).sides == 1
  expect line.work(named([chip]), :through_hole)
    == Work { joints: 0, soldering: 0, sides: 0, has_top: false, has_bottom: false }
}

test "spares are a percentage, rounded up, but no fewer than the minimum" {
  expect line.buy_part(capacitor, Map(), 1)?.need == Need { placed: 10, spares: 5, loads: 2 }
  expect line.buy_part(capacitor, Map(), 20)?.need.spares == 5
  expect line.buy_part(capacitor, Map(), 21)?.need.spares == 6
}

test "a surface part is loaded once for each side, and a through-hole part never" {
  purchases = line.buy_parts(named([capacitor, chip, header]), Stock {}, 5)
  expect purchases.map((_, purchase) => (purchase.bought, purchase.loading))
    == [(59, 6), (8, 3), (10, 0)]
}

test "an unknown package is refused" {
  parts = named([Part { ..chip, package: "BGA" }])
  expect line.work(parts, :through_hole) fails Unlisted { kind: :package, name: "BGA" }
  expect line.buy_parts(parts, Stock {}, 1) fails Unlisted { kind: :package, name: "BGA" }
}
