import ./fixtures { Sketch, cross, every_list, plant, season_of }

test "a pair just under the limit isn't printed as the limit" {
  season = season_of([plant("A", 7.001), plant("B", 7)], 1, [(0, 1, 0.249999)])
  expect crossing_row(3, season, cross(0, 1))
    == ["3", "A", "B", "2027-03-01", "2027-03-31", "7.001", "0.2499"]
}

test quality_text {
  7.000499  => "7.000"
  7.0005    => "7.001"
  -0.000499 => "0.000"
  -7.0005   => "-7.001"
}

// Returns the comparison's columns for the old list and the new one.
fn columns(season: Season, old_list: [Cross], new_list: [Cross]) -> (List<Text>, List<Text>) {
  var plan = Plan(season), before = List<Text>(), after = List<Text>()
  for listed in new_list { expect plan.add(listed) }
  for line in comparison(plan, old_list).lines()[1..] {
    words = line.words().list()
    before.push(words[words.size - 2])
    after.push(words[words.size - 1])
  }

  (before, after)
}

test "a list has the same figures as the old list that it has as the new one" (
  sketch: Sketch,
  picks: (u16, u16),
) {
  season = sketch.season()
  lists = every_list(season)
  a = lists[Int(picks.0) % lists.size]
  b = lists[Int(picks.1) % lists.size]
  (a_as_old, b_as_new) = columns(season, a, b)
  expect columns(season, b, a) == (b_as_new, a_as_old)
}
