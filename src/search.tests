import ./fixtures {
  Sketch, cross, day_in_march, every_list, march, mid_season, plant, random_sketch, season_of,
  season_with_min_days, with_random_row,
}
import ./plants { Cross, Relatedness, Score }
import ./record_file

// Orders lists from best to worst, in the slow and obvious way.
fn rank(season: Season, crosses: [Cross]) -> (Int, Int, Int, Int) {
  parents = crosses.flat_map(cross => [cross.mother, cross.father])
  ancestry = parents.sum(a => parents.sum(b => season.relatedness[a][b].units))
  limit = parents.size * parents.size * season.limits.overall.units
  (
    -crosses.size,
    if ancestry < limit { 0 } else { ancestry },
    -parents.sum(parent => season.plants[parent].score.units),
    ancestry,
  )
}

fn within_pairs(season: Season, crosses: [Cross]) -> Int {
  crosses.sum(cross => season.relatedness[cross.mother][cross.father].units)
}

// `choose` tries every list of a small season, which would hide a fault in the exchanges.
fn by_exchanges(season: Season, steps: Size) -> List<Cross> {
  search_by_exchanges(season, steps).plan.crosses
}

fn best_rank(season: Season) -> (Int, Int, Int, Int) {
  every_list(season).map(list => rank(season, list)).min() else panic("the record fits")
}

test "a champion is used as often as the overall limit allows" {
  plants = List.filled_by(7, at => plant("P{at}", if at == 0 { 9 } else { 5 }))
  cases: List<(Relatedness, Int)> = [(0.2, 1), (0.25, 2), (0.4, 3)]
  (overall, uses) = cases[each(0..3)]
  season = season_of(plants, 3, overall: overall)
  expect choose(season).crosses.count(cross => cross.has(0)) == uses
}

test "the same parents are paired so that their seedlings are least inbred" {
  plants = List.filled_by(4, at => plant("P{at}", 5, flowers: 1))
  season = season_of(plants, 2, [(0, 1, 0.125), (0, 2, 0.0625)])
  least_inbred = Set.of([season.cross(0, 3), season.cross(1, 2)])
  expect Set.of(choose(season).crosses) == least_inbred
  expect Set.of(by_exchanges(season, steps: 0)) == least_inbred
}

test "an exchange of partners that's refused doesn't hide one that's allowed" {
  plants = [
    plant("late", 1, 1, march(2, 2)),
    plant("long", 1, 2, march(1, 2)),
    plant("early", 1, 1, march(1, 1)),
    plant("cousin", 1, 1, march(1, 1)),
    plant("other cousin", 1, 1, march(1, 1)),
  ]
  season = season_of(plants, 3, [(3, 4, 0.125)])
  expect by_exchanges(season, steps: 0).all(cross => season.relatedness_of(cross) == 0)
}

test "even with no annealing, no list that differs by one cross is better" (sketch: Sketch) {
  season = sketch.season()
  chosen = by_exchanges(season, steps: 0)
  for list in every_list(season) {
    if list.count(cross => not chosen.any(other => other.is_same_pair(cross))) <= 1 {
      expect rank(season, chosen) <= rank(season, list)
    }
  }
}

test "even with no annealing, no other pairing of two crosses' parents is less related" (
  sketch: Sketch,
) {
  season = sketch.season()
  chosen = by_exchanges(season, steps: 0)
  parents = chosen.flat_map(cross => [cross.mother, cross.father]).sorted()
  for list in every_list(season) {
    changed = list.count(cross => not chosen.any(other => other.is_same_pair(cross)))
    if changed <= 2 and list.flat_map(cross => [cross.mother, cross.father]).sorted() == parents {
      expect within_pairs(season, chosen) <= within_pairs(season, list)
    }
  }
}

fn drawn_season(size: Size, crosses: Size, edit rng: random.Rng) -> Season {
  plants = List.filled_by(size, at => {
    first = rng.between(1, 20)
    flowering = march(first, first + rng.between(2, 11))
    plant("P{at}", Score.units(rng.below(9) * 500_000), rng.between(1, 4), flowering)
  })

  var related = List<(Int, Int, Relatedness)>()
  for a in 0..size {
    for b in 0..a {
      related.push((a, b, Relatedness.units(rng.below(6) * 62_500)))
    }
  }

  season_of(plants, crosses, related, Relatedness.units(rng.between(150_000, 250_000)))
}

// Returns each list that has one cross replaced, or the parents of two crosses paired another way.
fn lists_one_exchange_from(season: Season, crosses: [Cross]) -> List<List<Cross>> {
  possible = possible_crosses(season)
  var lists = List<List<Cross>>()
  for at, a in crosses {
    others = crosses.filter(other => other != a)
    lists.append(possible.map(fresh => others + [fresh]))
    for b in crosses[..at] {
      rest = others.filter(other => other != b)
      lists.push(rest + [season.cross(a.mother, b.mother), season.cross(a.father, b.father)])
      lists.push(rest + [season.cross(a.mother, b.father), season.cross(a.father, b.mother)])
    }
  }

  lists.filter(list => {
    var plan = Plan(season)
    list.all(cross => plan.add(cross))
  })
}

fn expect_no_better_exchange(season: Season, steps: Size) {
  plan = choose(season, steps)
  standing = (rank(season, plan.crosses), within_pairs(season, plan.crosses))
  for rest in lists_one_exchange_from(season, plan.new_crosses()) {
    list = season.record.fixed + rest
    expect standing <= (rank(season, list), within_pairs(season, list))
  }
}

test "at real sizes, no single exchange would improve the list" (seed: u32) {
  var rng = random.new(seed)
  expect_no_better_exchange(drawn_season(24, 24, edit rng), steps: each(0, 2000))
}

test "at real sizes in mid-season, no exchange of new crosses would improve the list" (seed: u32) {
  var rng = random.new(seed)
  var season = drawn_season(24, 16, edit rng)
  season.today = day_in_march(rng.between(1, 15))
  for _ in 0..30 {
    longer = with_random_row(season, edit rng)
    record_file.check(longer) catch _ { continue }
    season = longer
  }

  expect_no_better_exchange(season, steps: each(0, 2000))
}

test "at real sizes with a minimum of days, no single exchange would improve the list" (seed: u32) {
  var rng = random.new(seed)
  var season = drawn_season(24, 16, edit rng)
  season.limits.min_days = rng.between(2, 6)
  expect_no_better_exchange(season, steps: each(0, 2000))
}

// With no annealing, the exchanges often miss the best list.
fn expect_best_list(season: Season) {
  expect rank(season, choose(season, steps: 0).crosses) == best_rank(season)
}

test "in a small season, the list is the best of all" (sketch: Sketch) {
  expect_best_list(sketch.season())
}

test "in a small season that's under way, the whole list is the best of all" (seed: u32) {
  var rng = random.new(seed)
  expect_best_list(mid_season(edit rng))
}

test "in a small season with a minimum of days, the list is the best that's allowed" (seed: u32) {
  var rng = random.new(seed)
  expect_best_list(season_with_min_days(edit rng))
}

test "six candidates get the best list, however many crosses they have room for" {
  plants = List.filled_by(6, at => plant("P{at}", Score.units(at * at * 100_000)))
  expect_best_list(season_of(plants, each(8, 15), [(4, 5, 0.125)], overall: 0.2))
}

// These seasons are the same on every run, so this notices a weaker search and can't be unlucky.
test "even a short search finds the best list in 200 fixed seasons" {
  set_time_limit(120s)
  var rng = random.new(1)
  for _ in 0..200 {
    season = random_sketch(edit rng).season()
    expect rank(season, by_exchanges(season, steps: 20_000)) == best_rank(season)
  }
}

test "a short search finds the best list in 200 fixed seasons with a record or a minimum of days" {
  set_time_limit(120s)
  var rng = random.new(1)
  for _ in 0..100 {
    for season in [mid_season(edit rng), season_with_min_days(edit rng)] {
      expect rank(season, by_exchanges(season, steps: 20_000)) == best_rank(season)
    }
  }
}

test "a list that's over the overall limit doesn't get stuck short of the least related" {
  season = season_of(
    [
      plant("P0", 1, 3, march(5, 5)),
      plant("P1", -1, 3, march(2, 5)),
      plant("P2", 1, 3, march(2, 7)),
      plant("P3", -0.5, 1, march(1, 1)),
      plant("P4", 2, 3, march(2, 7)),
      plant("P5", -1, 2, march(5, 6)),
    ],
    2,
    [
      (2, 0, 0.3125),
      (2, 1, 0.3125),
      (3, 0, 0.25),
      (4, 0, 0.0625),
      (4, 1, 0.3125),
      (4, 2, 0.125),
      (4, 3, 0.1875),
      (5, 0, 0.0625),
      (5, 1, 0.3125),
      (5, 2, 0.25),
      (5, 4, 0.0625),
    ],
    overall: 0.2,
  )

  // Every list is over the limit. P0×P5 with P2×P4 is nearly as good as this one, but has
  // neither of its crosses, so no single exchange leads here.
  least_related = [cross(0, 1), cross(4, 5)]
  expect rank(season, least_related) == best_rank(season)
  expect rank(season, by_exchanges(season, steps: 20_000)) == best_rank(season)
}

// A search of 20,000 steps misses this one, so it runs at full length.
test "of two far-apart lists of the same quality, the less related one is found" {
  season = season_of(
    [
      plant("P0", 3, 2, march(2, 6)),
      plant("P1", -1, 1, march(3, 4)),
      plant("P2", -1, 1, march(4, 7)),
      plant("P3", -0.5, 2, march(3, 5)),
      plant("P4", 1, 3, march(5, 10)),
      plant("P5", 0, 2, march(3, 6)),
    ],
    5,
    [
      (2, 0, 0.3125),
      (2, 1, 0.3125),
      (3, 0, 0.1875),
      (3, 1, 0.25),
      (4, 1, 0.1875),
      (4, 2, 0.3125),
      (4, 3, 0.125),
      (5, 2, 0.3125),
      (5, 3, 0.3125),
      (5, 4, 0.1875),
    ],
    overall: 0.4,
  )

  // The other list has P0×P5 and P2×P3 in place of the first two. P1 and P2 have the same score.
  less_related = [cross(0, 3), cross(1, 5), cross(0, 4), cross(3, 4), cross(4, 5)]
  expect rank(season, less_related) == best_rank(season)
  expect rank(season, by_exchanges(season, annealing_steps)) == best_rank(season)
}
