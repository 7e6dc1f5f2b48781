// What a customer already has, from an earlier run of the same design or from their own shelves.

import json { Json }
import ./numbers { Count, Positive }

pub data Tooling { class: Text, panel: Text, layers: Positive }

pub type Side = top | bottom

pub data Stencil { side: Side, panel: Text }

// How many there are of one part, by packaging. Each entry is a lot.
pub type Lots = Map<Text, Count>

pub data Stock {
  tooling: Set<Tooling> = Set(),
  stencils: Set<Stencil> = Set(),
  parts: Map<Text, Lots> = Map(),
}

pub Stock is Json

pub spec fn lots_of(have: Stock, part: Text) -> Lots { have.parts.get(part) else Map() }

internal fn Stock.lots(self, part: Str) -> Lots { @parts.get(part) else Map() }
