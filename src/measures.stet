// The figures that describe a list of crosses. They're worked out from the list alone.
import ./plants { Cross, Relatedness, Score }
import ./season { Season }

pub data Measures {
  // The mean, over the crosses, of the parents' mean score.
  quality: Score,
  // The mean relatedness of two parents drawn from the list, with replacement. A plant counts once
  // for each of its crosses, so this rises when a plant is reused as well as when relatives are.
  overall: Relatedness,
  parents: Int,
  most_uses: Int,
  pairs_flowering_apart: Int,
  plants_short_of_flowers: Int,
}

// The figures as README.md defines them, for claims. They're in millionths, and a plant that isn't
// in the season counts as 0.
pub spec fn score_of(season: Season, plant: Int) -> Int {
  if 0 <= plant < season.plants.size { season.plants[plant].score.units } else { 0 }
}

pub spec fn related(season: Season, a: Int, b: Int) -> Int {
  if 0 <= a < season.plants.size and 0 <= b < season.plants.size {
    season.relatedness[a][b].units
  } else {
    0
  }
}

pub spec fn total_merit(season: Season, crosses: [Cross]) -> Int {
  crosses.sum(cross => score_of(season, cross.mother) + score_of(season, cross.father))
}

// One plant's relatedness to all the parents in a list.
pub spec fn total_kin(season: Season, crosses: [Cross], plant: Int) -> Int {
  crosses.sum(cross => related(season, plant, cross.mother) + related(season, plant, cross.father))
}

// The relatedness of every two parents in a list.
pub spec fn total_ancestry(season: Season, crosses: [Cross]) -> Int {
  crosses.sum(
    cross => total_kin(season, crosses, cross.mother) + total_kin(season, crosses, cross.father)
  )
}

// The exact mean, with no rounding, is at or over the overall limit.
pub spec fn is_too_related(season: Season, crosses: [Cross]) -> Bool {
  places = 2 * crosses.size
  places > 0 and total_ancestry(season, crosses) >= places * places * season.limits.overall.units
}

// Returns none for an empty list.
pub fn measure(season: Season, crosses: [Cross]) -> Measures? {
  require season.has_parents_of(crosses)
  claim (result is none) == crosses.is_empty()
  claim if result is some(measures) {
    measures.quality.units == total_merit(season, crosses) / (2 * crosses.size)
      and measures.overall.units
        == total_ancestry(season, crosses) / (4 * crosses.size * crosses.size)
  }

  // Rounding never hides that a list is over the limit, or puts one over it.
  claim if result is some(measures) {
    (measures.overall >= season.limits.overall) == is_too_related(season, crosses)
  }

  var uses = Map<Size, Int>()
  for cross in crosses {
    uses.increment(cross.mother)
    uses.increment(cross.father)
  }

  most_uses = try uses.values().max()
  merit = crosses.sum(cross => season.merit(cross))
  ancestry = ancestry_of(season, crosses)
  prove merit == total_merit(season, crosses)
  places = i128(2 * crosses.size)
  Measures {
    quality: Score.units(Int(merit / places)),
    // Rounding down keeps this under a limit exactly when the mean is.
    overall: Relatedness.units(Int(ancestry / (places * places))),
    parents: uses.size,
    most_uses,
    pairs_flowering_apart: crosses.count(cross => season.days_for(cross) is none),
    plants_short_of_flowers: uses.count((plant, times) => times > season.plants[plant].flowers),
  }
}

fn ancestry_of(season: Season, crosses: [Cross]) -> i128 {
  require season.has_parents_of(crosses)
  claim result == total_ancestry(season, crosses) and result >= 0

  kin = season.relatedness.map(
    row => crosses.sum(cross => row[cross.mother].units + row[cross.father].units)
  )
  prove every plant in 0..season.plants.size {
    kin[plant] == total_kin(season, crosses, plant) and kin[plant] >= 0
  }

  crosses.sum(cross => i128(kin[cross.mother]) + kin[cross.father])
}

pub fn quality_of(season: Season, cross: Cross) -> Score {
  Score.units(Int(season.merit(cross) / 2))
}
