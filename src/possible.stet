// Finds the crosses that the search chooses among.
import ./plants { Cross }
import ./rules { may_be_chosen, may_be_planned }
import ./season { Season }

// Returns each cross that may be chosen, best first.
pub fn possible_crosses(season: Season) -> List<Cross> {
  claim every cross: Cross {
    if may_be_chosen(season, cross) {
      any listed in result { listed.is_same_pair(cross) }
    }
  }

  flowers = season.free_flowers()
  var crosses = List<Cross>()
  for a in 0..season.plants.size {
    invariant every pair: Cross {
      if may_be_chosen(season, pair) and min(pair.mother, pair.father) < a {
        any listed in crosses { listed.is_same_pair(pair) }
      }
    }

    for b in a + 1..season.plants.size {
      invariant every pair: Cross {
        if may_be_chosen(season, pair)
            and (min(pair.mother, pair.father), max(pair.mother, pair.father)) < (a, b) {
          any listed in crosses { listed.is_same_pair(pair) }
        }
      }

      cross = season.cross(a, b)
      if flowers[a] > 0
          and flowers[b] > 0
          and may_be_planned(season, cross)
          and season.record.standing(cross) == :new {
        crosses.push(cross)
      }
    }
  }

  crosses.sort_by(cross => -season.merit(cross))
  crosses
}
