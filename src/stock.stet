// What a customer already has, from an earlier run of the same design or from their own shelves.

import json { Json }

pub data Tooling { class: Text, panel: Text }

pub type Side = top | bottom

pub data Stock { tooling: Set<Tooling> = Set(), stencils: Set<Side> = Set() }

pub Stock is Json
