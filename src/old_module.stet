// The way to the old Python module, python/oldcross.py. old_module.py answers the port.
import ./plant_file { Lineage }
import ./plants { Cross, Relatedness }
import ./season { Season, is_symmetric }

// Each of these plants is a parent of the next, and the last is the first again.
pub data AncestryLoop { names: List<Text> }

AncestryLoop is Shown {
  fn text(self) -> Text { "a plant is its own ancestor: {@names.join(" > ")}" }
}

pub data BadAnswer {}

BadAnswer is Shown {
  fn text(self) -> Text { "the Python module gave an impossible answer" }
}

pub port OldModule {
  // A row for each of the named plants, in millionths. The values are rounded down, so one is
  // under a limit exactly when the true value is.
  relatedness(family_tree: [Lineage], names: [Text]) readonly -> List<List<u32>> fails AncestryLoop

  // The old way of choosing. Scores, relatedness and limits are in millionths, and the pairs are
  // positions in `scores`.
  select(
    scores: [Int],
    related: [List<u32>],
    count: Int,
    pair_limit: Int,
    overall_limit: Int,
  ) readonly -> List<(Size, Size)>
}

pub fn relatedness(family_tree: [Lineage], names: [Text]) -> List<List<Relatedness>> {
  claim if succeeds { is_symmetric(result, names.size) }

  rows = OldModule.relatedness(family_tree, names).map(row => row.map(millionths => {
    if millionths > 2_000_000 { fail BadAnswer {} }
    Relatedness.units(millionths)
  }))

  if not is_symmetric(rows, names.size) { fail BadAnswer {} }
  rows
}

// Returns the list that the old module would have made. It needn't keep the breeders' rules.
pub fn old_list(season: Season) -> List<Cross> {
  claim before OldModule.select(_, _, count, pair_limit, overall_limit) {
    count == season.limits.crosses
      and pair_limit == season.limits.pair.units
      and overall_limit == season.limits.overall.units
  }

  pairs = OldModule.select(
    season.plants.map(plant => plant.score.units),
    season.relatedness.map(row => row.map(value => u32(value.units))),
    season.limits.crosses,
    season.limits.pair.units,
    season.limits.overall.units,
  )
  if pairs.any(((a, b)) => max(a, b) >= season.plants.size) { fail BadAnswer {} }
  pairs.map(((a, b)) => season.cross(a, b))
}
