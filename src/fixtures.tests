// Seasons for the tests of several modules.
import random
import time { Date }
import ./record { Entry, Record, Status }
import ./season { Cross, Days, Limits, Plant, Relatedness, Score, Season }

pub fn day_in_march(day: Int) -> Date { Date.of(2027, 3, day) else panic("not a day in March") }

pub fn march(first: Int, last: Int) -> Days {
  Days { first: day_in_march(first), last: day_in_march(last) }
}

pub fn plant(name: Str, score: Score, flowers: Size = 9, flowering: Days = march(1, 31)) -> Plant {
  Plant { name, score, flowering, flowers }
}

pub fn cross(mother: Size, father: Size) -> Cross { Cross { mother, father } }

// Each row is a mother, a father and a status. The first is on line 2, below the headings.
pub fn record_of(rows: [(Size, Size, Status)]) -> Record {
  Record(List.filled_by(rows.size, at => {
    (mother, father, status) = rows[at]
    Entry { line: at + 2, cross: cross(mother, father), status }
  }))
}

// The plants are unrelated, apart from the pairs in `related`.
pub fn season_of(
  plants: [Plant],
  crosses: Size,
  related: [(Int, Int, Relatedness)] = [],
  overall: Relatedness = 2,
) -> Season {
  var rows = List.filled(plants.size, List<Relatedness>.filled(plants.size, 0))
  for at in 0..plants.size { rows[at][at] = 1 }
  for (a, b, value) in related {
    rows[a][b] = value
    rows[b][a] = value
  }

  Season { plants, relatedness: rows, limits: Limits { crosses, pair: 0.25, overall } }
}

// A generated season that's small enough to try every list. Each number picks among a few values,
// so that ties, clashes and shortages are common.
pub data Sketch { plants: [PlantSketch; 6], related: [u8; 15], crosses: u8, overall: u8 }
pub data PlantSketch { score: u8, flowers: u8, first_day: u8, days: u8 }

pub fn random_sketch(edit rng: random.Rng) -> Sketch {
  var plants = [PlantSketch { score: 0, flowers: 0, first_day: 0, days: 0 }; 6]
  for edit sketch in plants {
    sketch = PlantSketch {
      score: byte(edit rng),
      flowers: byte(edit rng),
      first_day: byte(edit rng),
      days: byte(edit rng),
    }
  }

  var related: [u8; 15] = [0; 15]
  for edit value in related { value = byte(edit rng) }
  Sketch { plants, related, crosses: byte(edit rng), overall: byte(edit rng) }
}

fn byte(edit rng: random.Rng) -> u8 { u8(rng.below(256)) }

pub fn Sketch.season(self) -> Season {
  plants = List.filled_by(6, at => {
    sketch = @plants[at]
    first = 1 + Int(sketch.first_day) % 5
    score = Score.units((Int(sketch.score) % 9 - 2) * 500_000)
    plant("P{at}", score, (Int(sketch.flowers) + 1) % 4, march(first, first + Int(sketch.days) % 6))
  })

  var related = List<(Int, Int, Relatedness)>()
  for a in 0..6 {
    for b in 0..a {
      related.push((a, b, Relatedness.units(Int(@related[related.size]) % 6 * 62_500)))
    }
  }

  overall = Relatedness.units(200_000 + Int(@overall) % 8 * 50_000)
  season_of(plants, 1 + Int(@crosses) % 5, related, overall)
}

// Returns every list that keeps the rules. It's written from the spec, and doesn't use Plan.
pub fn every_list(season: Season) -> List<List<Cross>> {
  var lists: List<List<Cross>> = [[]]
  for a, mother in season.plants {
    for b, father in season.plants[..a] {
      overlap = mother.flowering.first.through(mother.flowering.last)
        .any(day => father.flowering.first <= day <= father.flowering.last)
      if not overlap or season.relatedness[a][b] >= season.limits.pair { continue }

      longer = lists
        .filter(
          list => list.size < season.limits.crosses
            and list.count(other => other.mother == a or other.father == a) < mother.flowers
            and list.count(other => other.mother == b or other.father == b) < father.flowers
        )
        .map(list => list + [cross(a, b)])
      lists.append(longer)
    }
  }

  lists
}
