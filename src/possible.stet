// Finds the crosses that the search chooses among.
import ./plants { Cross }
import ./record { flowers_needed, has_entry }
import ./rules { allows, can_still_be_made, is_sound }
import ./season { Season }

// The cross is new, and could be made by itself.
pub spec fn is_possible(season: Season, cross: Cross) -> Bool {
  is_sound(season, cross)
    and can_still_be_made(season, cross)
    and not has_entry(season.record.entries, cross, :made)
    and not has_entry(season.record.entries, cross, :wanted)
    and flowers_needed(season.record.entries, season.record.fixed, cross.mother)
      < season.plants[cross.mother].flowers
    and flowers_needed(season.record.entries, season.record.fixed, cross.father)
      < season.plants[cross.father].flowers
}

// Returns each new cross that could be made by itself, best first.
pub fn possible_crosses(season: Season) -> List<Cross> {
  claim every cross: Cross {
    if is_possible(season, cross) {
      any listed in result { listed.is_same_pair(cross) }
    }
  }

  flowers = season.free_flowers()
  var crosses = List<Cross>()
  for a in 0..season.plants.size {
    invariant every pair: Cross {
      if is_possible(season, pair) and min(pair.mother, pair.father) < a {
        any listed in crosses { listed.is_same_pair(pair) }
      }
    }

    for b in a + 1..season.plants.size {
      invariant every pair: Cross {
        if is_possible(season, pair)
            and (min(pair.mother, pair.father), max(pair.mother, pair.father)) < (a, b) {
          any listed in crosses { listed.is_same_pair(pair) }
        }
      }

      cross = season.cross(a, b)
      if flowers[a] > 0
          and flowers[b] > 0
          and allows(season, cross)
          and season.record.standing(cross) == :new {
        crosses.push(cross)
      }
    }
  }

  crosses.sort_by(cross => -season.merit(cross))
  crosses
}
