// Seasons for the tests of several modules.
import time { Date }
import ./season { Cross, Days, Limits, Plant, Relatedness, Score, Season }

pub fn march(first: Int, last: Int) -> Days {
  Days {
    first: Date.of(2027, 3, first) else panic("not a day in March"),
    last: Date.of(2027, 3, last) else panic("not a day in March"),
  }
}

pub fn plant(name: Str, score: Score, flowers: Size = 9, flowering: Days = march(1, 31)) -> Plant {
  Plant { name, score, flowering, flowers }
}

pub fn cross(mother: Size, father: Size) -> Cross { Cross { mother, father } }

// The plants are unrelated, apart from the pairs in `related`.
pub fn season_of(
  plants: [Plant],
  crosses: Size,
  related: [(Int, Int, Relatedness)] = [],
  overall: Relatedness = 2,
) -> Season {
  var rows = List.filled(plants.size, List<Relatedness>.filled(plants.size, 0))
  for at in 0..plants.size { rows[at][at] = 1 }
  for (a, b, value) in related {
    rows[a][b] = value
    rows[b][a] = value
  }

  Season { plants, relatedness: rows, limits: Limits { crosses, pair: 0.25, overall } }
}
