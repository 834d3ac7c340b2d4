// Seasons for the tests of several modules.
import random
import time { Date }
import ./plants { Cross, Days, Plant, Relatedness, Score }
import ./record { Entry, Record, Status }
import ./season { Limits, Season }

pub fn day_in_march(day: Int) -> Date { Date.of(2027, 3, day) else panic("not a day in March") }

pub fn march(first: Int, last: Int) -> Days {
  Days { first: day_in_march(first), last: day_in_march(last) }
}

pub fn plant(name: Str, score: Score, flowers: Size = 9, flowering: Days = march(1, 31)) -> Plant {
  Plant { name, score, flowering, flowers }
}

pub fn cross(mother: Size, father: Size) -> Cross { Cross { mother, father } }

// Each row is a mother, a father and a status. The first is on line 2, below the headings.
pub fn record_of(rows: [(Size, Size, Status)]) -> Record {
  Record(List.filled_by(rows.size, at => {
    (mother, father, status) = rows[at]
    Entry { line: at + 2, cross: cross(mother, father), status }
  }))
}

// The plants are unrelated, apart from the pairs in `related`.
pub fn season_of(
  plants: [Plant],
  crosses: Size,
  related: [(Int, Int, Relatedness)] = [],
  overall: Relatedness = 2,
) -> Season {
  var rows = List.filled(plants.size, List<Relatedness>.filled(plants.size, 0))
  for at in 0..plants.size { rows[at][at] = 1 }
  for (a, b, value) in related {
    rows[a][b] = value
    rows[b][a] = value
  }

  Season { plants, relatedness: rows, limits: Limits { crosses, pair: 0.25, overall } }
}

// A generated season that's small enough to try every list. Each number picks among a few values,
// so that ties, clashes and shortages are common.
pub data Sketch { plants: [PlantSketch; 6], related: [u8; 15], crosses: u8, overall: u8 }
pub data PlantSketch { score: u8, flowers: u8, first_day: u8, days: u8 }

pub fn random_sketch(edit rng: random.Rng) -> Sketch {
  var plants = [PlantSketch { score: 0, flowers: 0, first_day: 0, days: 0 }; 6]
  for edit sketch in plants {
    sketch = PlantSketch {
      score: byte(edit rng),
      flowers: byte(edit rng),
      first_day: byte(edit rng),
      days: byte(edit rng),
    }
  }

  var related: [u8; 15] = [0; 15]
  for edit value in related { value = byte(edit rng) }
  Sketch { plants, related, crosses: byte(edit rng), overall: byte(edit rng) }
}

fn byte(edit rng: random.Rng) -> u8 { u8(rng.below(256)) }

pub fn Sketch.season(self) -> Season {
  plants = List.filled_by(6, at => {
    sketch = @plants[at]
    first = 1 + Int(sketch.first_day) % 5
    score = Score.units((Int(sketch.score) % 9 - 2) * 500_000)
    plant("P{at}", score, (Int(sketch.flowers) + 1) % 4, march(first, first + Int(sketch.days) % 6))
  })

  var related = List<(Int, Int, Relatedness)>()
  for a in 0..6 {
    for b in 0..a {
      related.push((a, b, Relatedness.units(Int(@related[related.size]) % 6 * 62_500)))
    }
  }

  overall = Relatedness.units(200_000 + Int(@overall) % 8 * 50_000)
  season_of(plants, 1 + Int(@crosses) % 5, related, overall)
}

// Returns a small season that's under way, with a record that some list keeps to.
pub fn mid_season(edit rng: random.Rng) -> Season {
  var season = random_sketch(edit rng).season()
  for edit candidate in season.plants { candidate.flowers += rng.below(3) }
  if rng.chance(0.6) { season.today = day_in_march(rng.between(1, 7)) }

  for _ in 0..rng.below(9) {
    longer = with_random_row(season, edit rng)
    if not every_list(longer).is_empty() { season = longer }
  }

  season
}

// Returns a small season, new or under way, whose new crosses need more than one day.
pub fn season_with_min_days(edit rng: random.Rng) -> Season {
  var season = if rng.chance(0.5) { mid_season(edit rng) } else { random_sketch(edit rng).season() }
  season.limits.min_days = rng.between(2, 4)
  season
}

// The row is often for a pair that already has one.
pub fn with_random_row(season: Season, edit rng: random.Rng) -> Season {
  entries = season.record.entries
  plants = season.plants.size
  mother = rng.below(plants)
  var pair = cross(mother, (mother + 1 + rng.below(plants - 1)) % plants)
  if rng.choice(entries) is some(earlier) and rng.chance(0.3) {
    pair = cross(earlier.cross.father, earlier.cross.mother)
  }

  entry = Entry { line: entries.size + 2, cross: pair, status: Status.all[rng.below(4)] }
  Season { ..season, record: Record(entries + [entry]) }
}

// Returns every list that keeps the rules. It's written from the spec, and doesn't use Plan, or
// anything of the record but its rows.
pub fn every_list(season: Season) -> List<List<Cross>> {
  var lists: List<List<Cross>> = if has_room_for(season, []) { [[]] } else { [] }
  for a, mother in season.plants {
    for b, father in season.plants[..a] {
      said = statuses_of(season, cross(a, b))
      days = mother.flowering.first.through(mother.flowering.last)
        .filter(day => father.flowering.first <= day <= father.flowering.last)
      days_needed = if said.has(:wanted) { 1 } else { season.limits.min_days }
      is_open =
        not said.has(:barred) and days.count(day => day >= (season.today else day)) >= days_needed
      may_list = not days.is_empty()
        and season.relatedness[a][b] < season.limits.pair
        and (said.has(:made) or is_open)

      longer = lists
        .map(list => list + [cross(a, b)])
        .filter(list => may_list and has_room_for(season, list))
      if said.has(:made) or said.has(:wanted) { lists.clear() }
      lists.append(longer)
    }
  }

  lists
}

fn statuses_of(season: Season, pair: Cross) -> List<Status> {
  season.record.entries
    .filter(entry => entry.cross == pair or entry.cross == cross(pair.father, pair.mother))
    .map(entry => entry.status)
}

fn has_room_for(season: Season, list: [Cross]) -> Bool {
  pollinations = season.record.entries
      .filter(entry => entry.status is :made | :failed)
      .map(entry => entry.cross)
    + list.filter(pair => not statuses_of(season, pair).has(:made))
  list.size <= season.limits.crosses and every at, candidate in season.plants {
    pollinations.count(pair => pair.mother == at or pair.father == at) <= candidate.flowers
  }
}
