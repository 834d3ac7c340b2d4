// The way to the old Python module, python/oldcross.py. old_module.py answers the port.
import ./plant_file { Lineage }
import ./season { Relatedness, is_symmetric }

// Each of these plants is a parent of the next, and the last is the first again.
pub data AncestryLoop { names: List<Text> }

pub data BadAnswer {}

pub port OldModule {
  // A row for each of the named plants, in millionths. The values are rounded down, so one is
  // under a limit exactly when the true value is.
  relatedness(family_tree: [Lineage], names: [Text]) readonly -> List<List<u32>> fails AncestryLoop
}

pub fn relatedness(family_tree: [Lineage], names: [Text]) -> List<List<Relatedness>> {
  claim if succeeds { is_symmetric(result, names.size) }

  rows = OldModule.relatedness(family_tree, names).map(row => row.map(millionths => {
    if millionths > 2_000_000 { fail BadAnswer {} }
    Relatedness.units(millionths)
  }))

  if not is_symmetric(rows, names.size) { fail BadAnswer {} }
  rows
}
