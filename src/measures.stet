// The figures that describe a list of crosses. They're worked out from the list alone.
import ./season { Cross, Relatedness, Score, Season }

pub data Measures {
  // The mean, over the crosses, of the parents' mean score.
  quality: Score,
  // The mean relatedness of two parents drawn from the list, with replacement. A plant counts once
  // for each of its crosses, so this rises when a plant is reused as well as when relatives are.
  overall: Relatedness,
  parents: Int,
  most_uses: Int,
  pairs_flowering_apart: Int,
  plants_short_of_flowers: Int,
}

// Returns none for an empty list.
pub fn measure(season: Season, crosses: [Cross]) -> Measures? {
  var uses = Map<Size, Int>()
  for cross in crosses {
    uses.increment(cross.mother)
    uses.increment(cross.father)
  }

  most_uses = try uses.values().max()
  var merit: i128 = 0, ancestry: i128 = 0
  for a, uses_of_a in uses {
    merit += i128(uses_of_a) * season.plants[a].score.units
    for b, uses_of_b in uses {
      ancestry += i128(uses_of_a) * uses_of_b * season.relatedness[a][b].units
    }
  }

  places = i128(2 * crosses.size)
  Measures {
    quality: Score.units(Int(merit / places)),
    // Rounding down keeps this under a limit exactly when the mean is.
    overall: Relatedness.units(Int(ancestry / (places * places))),
    parents: uses.size,
    most_uses,
    pairs_flowering_apart: crosses.count(cross => season.days_for(cross) is none),
    plants_short_of_flowers: uses.count((plant, times) => times > season.plants[plant].flowers),
  }
}

pub fn quality_of(season: Season, cross: Cross) -> Score {
  Score.units(Int(season.merit(cross) / 2))
}
