import random
import time { Date }
import ./fixtures { Sketch, every_list, march, mid_season, plant, season_of, season_with_min_days }
import ./plants { Days, Plant, Relatedness, Score }
import ./possible { possible_crosses }

fn first_crosses(season: Season) -> List<Cross> {
  first_list(season, possible_crosses(season)).crosses
}

test "the best cross is given up when that makes room for two" {
  season = season_of(
    [
      plant("best", 9, 1, march(5, 15)),
      plant("second", 8, 1, march(15, 25)),
      plant("early", 1, 1, march(1, 5)),
      plant("late", 1, 1, march(25, 30)),
    ],
    2,
  )
  expect Set.of(first_crosses(season)) == Set.of([season.cross(0, 2), season.cross(1, 3)])
}

test "room is found even if every cross of a long list has to change" {
  // Each plant is related to all but its neighbors, and the two at the ends have the worst scores.
  plants = List.filled_by(96, at => plant("P{at}", if at == 0 or at == 95 { 0 } else { 5 }, 1))
  var related = List<(Int, Int, Relatedness)>()
  for a in 0..96 {
    for b in a + 2..96 { related.push((a, b, 0.5)) }
  }

  expect first_crosses(season_of(plants, 48, related)).size == 48
}

test "a plant may have any number of flowers" {
  plants = List.filled_by(3, at => plant("P{at}", 1, flowers: Size.largest()))
  expect first_crosses(season_of(plants, 9)).size == 3
}

test "with no possible cross, the list is empty" {
  expect first_crosses(season_of([], 3)).is_empty()
  expect first_crosses(season_of([plant("A", 1), plant("B", 1, flowers: 0)], 3)).is_empty()
}

test "the list is as long as any that keeps the rules" (sketch: Sketch) {
  season = sketch.season()
  expect first_crosses(season).size == every_list(season).map(list => list.size).max()
}

test "in mid-season, the list is as long as any that keeps the rules" (seed: u32) {
  var rng = random.new(seed)
  season = mid_season(edit rng)
  expect first_crosses(season).size == every_list(season).map(list => list.size).max()
}

test "with a minimum of days, the list is as long as any that keeps the rules" (seed: u32) {
  var rng = random.new(seed)
  season = season_with_min_days(edit rng)
  expect first_crosses(season).size == every_list(season).map(list => list.size).max()
}

fn days(first: Int, last: Int) -> Days {
  Days { first: Date.from_day_number(first), last: Date.from_day_number(last) }
}

// Builds a season around a list of `size` crosses that uses every flower, so no list is longer.
// Few others are as long. Each day has a few plants, which the list crosses with each other. Those
// at even positions are an early family and end on that day, and the rest are late and begin on it.
fn season_with_room_for(size: Int, wanted: Size, edit rng: random.Rng) -> Season {
  var plants = List<Plant>(), known = Set<(Int, Int)>(), day = 100
  while known.size < size {
    day += 1
    first = plants.size
    for at in first..first + if rng.chance(0.95) { 2 } else { 4 } {
      flowering = if at % 2 == 0 { days(day - 20, day) } else { days(day, day + 20) }
      plants.push(plant("P{at}", Score.units(rng.below(1000)), 0, flowering))
      for other in first..at {
        if known.size == size or (at > first + 1 and rng.chance(0.4)) { continue }
        known.add((at, other))
        plants[at].flowers += 1
        plants[other].flowers += 1
      }
    }
  }

  var related = List<(Int, Int, Relatedness)>()
  for a in 0..plants.size {
    for b in 0..a {
      if not known.has((a, b)) and (a % 2 == b % 2 or rng.chance(0.1)) { related.push((a, b, 0.5)) }
    }
  }

  season_of(plants, wanted, related)
}

test "at real sizes, the list is short only if there's no room for more" (seed: u32) {
  var rng = random.new(seed)
  room = rng.between(1, 72)
  wanted = max(room + rng.between(-3, 3), 1)
  expect first_crosses(season_with_room_for(room, wanted, edit rng)).size == min(wanted, room)
}
