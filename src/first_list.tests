import ./fixtures { Sketch, every_list, march, plant, season_of }
import ./season { Relatedness, Score }

fn first_crosses(season: Season) -> List<Cross> {
  var rng = random.new(1)
  first_list(season, season.possible_crosses(), edit rng).crosses
}

test "the best cross is given up when that makes room for two" {
  season = season_of(
    [
      plant("best", 9, 1, march(5, 15)),
      plant("second", 8, 1, march(15, 25)),
      plant("early", 1, 1, march(1, 5)),
      plant("late", 1, 1, march(25, 30)),
    ],
    2,
  )
  expect Set.of(first_crosses(season)) == Set.of([season.cross(0, 2), season.cross(1, 3)])
}

test "room is found even if every cross of a long list has to change" {
  // Each plant is related to all but its neighbors, and the two at the ends have the worst scores.
  plants = List.filled_by(96, at => plant("P{at}", if at == 0 or at == 95 { 0 } else { 5 }, 1))
  var related = List<(Int, Int, Relatedness)>()
  for a in 0..96 {
    for b in a + 2..96 { related.push((a, b, 0.5)) }
  }

  expect first_crosses(season_of(plants, 48, related)).size == 48
}

test "with no possible cross, the list is empty" {
  expect first_crosses(season_of([], 3)).is_empty()
  expect first_crosses(season_of([plant("A", 1), plant("B", 1, flowers: 0)], 3)).is_empty()
}

test "the list is as long as any that keeps the rules" (sketch: Sketch) {
  season = sketch.season()
  expect first_crosses(season).size == every_list(season).map(list => list.size).max()
}
