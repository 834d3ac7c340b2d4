import ./fixtures { Sketch, every_list, plant, season_of }
import ./season { Relatedness }

// Orders lists from best to worst, in the slow and obvious way.
fn rank(season: Season, crosses: [Cross]) -> (Int, Int, Int, Int) {
  parents = crosses.flat_map(cross => [cross.mother, cross.father])
  ancestry = parents.sum(a => parents.sum(b => season.relatedness[a][b].units))
  limit = parents.size * parents.size * season.limits.overall.units
  (
    -crosses.size,
    if ancestry < limit { 0 } else { ancestry },
    -parents.sum(parent => season.plants[parent].score.units),
    ancestry,
  )
}

test "a champion is used as often as the overall limit allows" {
  plants = List.filled_by(7, at => plant("P{at}", if at == 0 { 9 } else { 5 }))
  cases: List<(Relatedness, Int)> = [(0.2, 1), (0.25, 2), (0.4, 3)]
  (overall, uses) = cases[each(0..3)]
  season = season_of(plants, 3, overall: overall)
  expect choose(season).crosses.count(cross => cross.has(0)) == uses
}

test "the same parents are paired so that their seedlings are least inbred" {
  plants = List.filled_by(4, at => plant("P{at}", 5, flowers: 1))
  season = season_of(plants, 2, [(0, 1, 0.125), (0, 2, 0.0625)])
  expect Set.of(choose(season).crosses) == Set.of([season.cross(0, 3), season.cross(1, 2)])
}

test "even with no annealing, no list that differs by one cross is better" (sketch: Sketch) {
  season = sketch.season()
  chosen = choose(season, steps: 0).crosses
  for list in every_list(season) {
    if list.count(cross => not chosen.any(other => other.is_same_pair(cross))) <= 1 {
      expect rank(season, chosen) <= rank(season, list)
    }
  }
}

test "in a small season, the list is the best of all" (sketch: Sketch) {
  season = sketch.season()
  best = every_list(season).map(list => rank(season, list)).min()
  expect rank(season, choose(season, steps: 20_000).crosses) == best
}
