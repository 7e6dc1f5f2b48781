// Counts the solder joints, machine setups and spare parts that a parts list needs.

import ./lookup { Unlisted, listed }
import ./numbers { Count, Money, Percent, Positive, TooLarge, UnitPrice, add, percent_of, product }
import ./ordinary
import ./purchasing { Need, Offers, Packaging, offers_lack }

// `top` and `bottom` are how many go on that side of one board. Each pin makes one solder joint.
pub data Part {
  package: Text,
  pins: Positive,
  top: Count = 0,
  bottom: Count = 0,
  offers: Offers = [],
} where top > 0 or bottom > 0, "has to be placed on the top or the bottom"

pub type Mount = surface | through_hole

pub data Package {
  mount: Mount,
  per_joint: UnitPrice,
  spare_percent: Percent,
  minimum_spares: Count,
}

// The stencil and the two setups are each for one side of the board.
pub data AssemblyLine {
  stencil: Money,
  surface_setup: Money,
  through_hole_setup: Money,
  handling: Money = 0,  // A run pays this once if it uses any of the customer's own parts.
  packages: Map<Text, Package>,
  packagings: Map<Text, Packaging>,
}

// The work on one board for the parts with one kind of mount. Each side that has any needs a setup.
pub data Work { joints: Count, soldering: UnitPrice, sides: Count, has_top: Bool, has_bottom: Bool }

spec fn has_mount(part: Part, line: AssemblyLine, mount: Mount) -> Bool {
  line.packages.get(part.package) is some(package) and package.mount == mount
}

spec fn joints_of(part: Part, line: AssemblyLine, mount: Mount) -> Int {
  if has_mount(part, line, mount) { part.pins * (part.top + part.bottom) } else { 0 }
}

spec fn soldering_of(part: Part, line: AssemblyLine, mount: Mount) -> Int {
  package = line.packages.get(part.package) else return 0
  package.per_joint.units * joints_of(part, line, mount)
}

// Whether this counts every joint of the parts with one mount, each at its own package's price, and
// just the sides that those parts are on.
pub spec fn is_work(work: Work, parts: [Part], line: AssemblyLine, mount: Mount) -> Bool {
  has_top = parts.any(part => has_mount(part, line, mount) and part.top > 0)
  has_bottom = parts.any(part => has_mount(part, line, mount) and part.bottom > 0)
  work.joints == parts.sum(part => joints_of(part, line, mount))
    and work.soldering.units == parts.sum(part => soldering_of(part, line, mount))
    and work.sides == if has_top and has_bottom { 2 } else if has_top or has_bottom { 1 } else { 0 }
    and (work.has_top, work.has_bottom) == (has_top, has_bottom)
}

internal fn AssemblyLine.work(self, parts: Map<Text, Part>, mount: Mount) -> Work {
  claim if succeeds { is_work(result, parts.values(), self, mount) }
  claim if fails Unlisted(missing) {
    any _, part in parts { part_lacks(part, missing, self) }
  }

  claim if ordinary.line(self) and ordinary.parts(parts) {
    if succeeds {
      result.soldering.units <= parts.size * ordinary.max_part_soldering
    } else {
      never fails TooLarge
    }
  }

  var joints: Count = 0, soldering: Count = 0, has_top = false, has_bottom = false
  for _, part in parts {
    spec done = parts.values()[..parts.size - _rest.size()]

    invariant joints == done.sum(each => joints_of(each, self, mount))
    invariant soldering == done.sum(each => soldering_of(each, self, mount))
    invariant has_top == done.any(each => has_mount(each, self, mount) and each.top > 0)
    invariant has_bottom == done.any(each => has_mount(each, self, mount) and each.bottom > 0)
    invariant if ordinary.line(self) and ordinary.parts(parts) {
      joints <= done.size * ordinary.max_part_joints
        and soldering <= done.size * ordinary.max_part_soldering
    }

    package = listed(@packages, :package, part.package)
    if package.mount != mount { continue }
    part_joints = product(part.pins, add(part.top, part.bottom))
    prove if ordinary.line(self) and ordinary.parts(parts) {
      part_joints <= ordinary.max_part_joints
        and package.per_joint.units * part_joints <= ordinary.max_part_soldering
    }

    joints = add(joints, part_joints)
    soldering = add(soldering, product(package.per_joint.units, part_joints))
    has_top = has_top or part.top > 0
    has_bottom = has_bottom or part.bottom > 0
  }

  Work {
    joints,
    soldering: UnitPrice.units(soldering),
    sides: count_sides(has_top, has_bottom),
    has_top,
    has_bottom,
  }
}

fn count_sides(has_top: Bool, has_bottom: Bool) -> Count { [has_top, has_bottom].count(it => it) }

// Whether this is what a run needs of a part. The spares are the package's percentage, rounded up,
// or its minimum if that's more. Through-hole parts are put in by hand, so they're never loaded.
pub spec fn is_need(need: Need, part: Part, package: Package, quantity: Int) -> Bool {
  sides = if part.top > 0 and part.bottom > 0 { 2 } else { 1 }
  need.placed == (part.top + part.bottom) * quantity
    and need.spares
      == max(package.minimum_spares, (need.placed * package.spare_percent.units + 9999) / 10_000)
    and need.loads == if package.mount == :surface { sides } else { 0 }
}

internal fn Part.need(self, package: Package, quantity: Positive) -> Need {
  claim if succeeds { is_need(result, self, package, quantity) }

  placed = product(add(@top, @bottom), quantity)
  spares = max(package.minimum_spares, percent_of(package.spare_percent, placed))
  loads = match package.mount {
    :surface => count_sides(@top > 0, @bottom > 0)
    :through_hole => 0
  }

  Need { placed, spares, loads }
}

// Whether the line lists a part's package, and the packaging of each of its offers.
pub spec fn is_listed(part: Part, line: AssemblyLine) -> Bool {
  line.packages.has(part.package)
    and every offer in part.offers { line.packagings.has(offer.packaging) }
}

// Whether `missing` names one of those that the line doesn't list.
pub spec fn part_lacks(part: Part, missing: Unlisted, line: AssemblyLine) -> Bool {
  (missing.kind == :package
      and missing.name == part.package
      and not line.packages.has(part.package))
    or offers_lack(part.offers, missing, line.packagings)
}
