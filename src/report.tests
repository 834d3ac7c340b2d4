import ./fixtures { cross, plant, season_of }

test "a pair just under the limit isn't printed as the limit" {
  season = season_of([plant("A", 7.001), plant("B", 7)], 1, [(0, 1, 0.249999)])
  expect crossing_row(3, season, cross(0, 1))
    == ["3", "A", "B", "2027-03-01", "2027-03-31", "7.001", "0.2499"]
}

test quality_text {
  7.000499  => "7.000"
  7.0005    => "7.001"
  -0.000499 => "0.000"
  -7.0005   => "-7.001"
}
