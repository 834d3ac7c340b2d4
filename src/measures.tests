import ./fixtures { Sketch, cross, march, plant, season_of }

fn four_plants() -> Season {
  season_of([plant("A", 8), plant("B", 6), plant("C", 5), plant("D", -1)], 2, [(0, 2, 0.5)])
}

test "a list is measured as it would be by hand" {
  // Of the 16 draws, 4 are one plant twice, and 2 are the siblings A and C.
  expect measure(four_plants(), [cross(0, 1), cross(2, 3)]) == Measures {
    quality: 4.5,
    overall: 0.3125,
    parents: 4,
    most_uses: 1,
    pairs_flowering_apart: 0,
    plants_short_of_flowers: 0,
  }
}

test "reusing a champion raises overall relatedness" {
  expect measure(four_plants(), [cross(0, 1), cross(3, 0)]) == Measures {
    quality: 5.25,
    overall: 0.375,
    parents: 3,
    most_uses: 2,
    pairs_flowering_apart: 0,
    plants_short_of_flowers: 0,
  }
}

test "an empty list has no measures" { expect measure(four_plants(), []) is none }

test "crosses that can't be made are counted" {
  season =
    season_of([plant("A", 1, 1, march(1, 2)), plant("B", 1, 1, march(3, 4)), plant("C", 1, 1)], 2)
  expect measure(season, [cross(0, 1), cross(2, 0)])
    is some(Measures { pairs_flowering_apart: 1, plants_short_of_flowers: 1, .. })
}

type Parent = Int where 0 <= it < 6

test "the counts are right for any list, even one that breaks every rule" (
  sketch: Sketch,
  pairs: List<(Parent, Parent)>,
) {
  season = sketch.season()
  measures = measure(season, pairs.map(((a, b)) => cross(a, b))) else return
  uses = List.filled_by(6, at => pairs.sum(((a, b)) => Int(a == at) + Int(b == at)))
  spare = List.filled_by(6, at => season.plants[at].flowers - uses[at])
  days = season.plants.map(candidate => candidate.flowering)

  expect measures.parents == uses.count(times => times > 0)
  expect measures.most_uses == uses.max()
  expect measures.plants_short_of_flowers == spare.count(flowers => flowers < 0)
  expect measures.pairs_flowering_apart
    == pairs.count(((a, b)) => days[a].last < days[b].first or days[b].last < days[a].first)
}
