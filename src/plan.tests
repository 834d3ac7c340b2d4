import time { Date }
import ./fixtures { cross, day_in_march, march, plant, record_of, season_of }
import ./plants { Days }
import ./record { Status }

test "one shared day of flowering is enough, and none isn't" {
  season = season_of(
    [
      plant("A", 1, 9, march(1, 10)),
      plant("B", 1, 9, march(10, 20)),
      plant("C", 1, 9, march(11, 20)),
    ],
    5,
  )
  var plan = Plan(season)
  expect plan.add(cross(0, 1))
  expect not plan.add(cross(0, 2))
  expect season.days_for(cross(0, 1)) == march(10, 10)
}

test "a cross can be made on its last shared day, and not on the day after" {
  var season = season_of(
    [plant("A", 1, 9, march(1, 9)), plant("B", 1, 9, march(1, 10)), plant("C", 1, 9, march(5, 20))],
    5,
  )
  season.today = day_in_march(10)
  var plan = Plan(season)
  expect not plan.add(cross(0, 2)) and not plan.add(cross(2, 0))
  expect plan.add(cross(1, 2))
  expect season.days_left_for(cross(1, 2)) == march(10, 10)
}

test "exactly the fewest days are enough, and those that have passed don't count" {
  var season = season_of(
    [
      plant("A", 1, 9, march(1, 10)),
      plant("B", 1, 9, march(8, 20)),
      plant("C", 1, 9, march(9, 20)),
    ],
    5,
  )
  season.limits.min_days = 3
  (today, is_enough) = each((1, true), (8, true), (9, false))
  season.today = day_in_march(today)
  var plan = Plan(season)
  expect plan.add(cross(0, 1)) == is_enough
  expect not plan.add(cross(0, 2)) and not plan.add(cross(2, 0))
}

test "days are counted by the calendar" {
  (first, last, days) = each(
    ("2027-02-28", "2027-03-01", 2),
    ("2028-02-28", "2028-03-01", 3),
    ("2100-02-28", "2100-03-01", 2),
    ("2027-12-31", "2028-01-01", 2),
    ("0000-01-01", "9999-12-31", 3_652_425),
  )
  flowering = Days {
    first: Date.parse(first) else panic("not a date"),
    last: Date.parse(last) else panic("not a date"),
  }

  var season = season_of([plant("A", 1, 9, flowering), plant("B", 1, 9, flowering)], 1)
  season.limits.min_days = each(days, days + 1, Int.max_value())
  var plan = Plan(season)
  expect plan.add(cross(0, 1)) == (season.limits.min_days == days)
}

test "a pair exactly at the limit is refused" {
  season = season_of([plant("A", 1), plant("B", 1), plant("C", 1)], 5, related: [
    (0, 1, 0.25),
    (0, 2, 0.249999),
  ])
  var plan = Plan(season)
  expect not plan.add(cross(0, 1))
  expect plan.add(cross(0, 2))
}

test "a plant isn't paired with itself, even under a loose limit" {
  var season = season_of([plant("A", 1)], 5)
  season.limits.pair = 2
  var plan = Plan(season)
  expect not plan.add(cross(0, 0))
}

test "a flower is spent as mother or as father, and comes back when its cross is removed" {
  season = season_of([plant("A", 1, flowers: 2), plant("B", 1), plant("C", 1), plant("D", 1)], 5)
  var plan = Plan(season)
  expect plan.add(cross(0, 1)) and plan.add(cross(2, 0))
  expect not plan.add(cross(0, 3)) and not plan.add(cross(3, 0))
  expect plan.remove(0) == cross(0, 1)
  expect plan.add(cross(3, 0))
}

test "a reversed cross isn't a second cross" {
  season = season_of([plant("A", 1), plant("B", 1)], 5)
  var plan = Plan(season)
  expect plan.add(cross(0, 1))
  expect not plan.add(cross(0, 1)) and not plan.add(cross(1, 0))
}

test "a full list takes no more" {
  season = season_of([plant("A", 1), plant("B", 1), plant("C", 1)], 1)
  var plan = Plan(season)
  expect plan.add(cross(0, 1))
  expect not plan.add(cross(0, 2))
}

test "an exchange is made whole or not at all" {
  season = season_of(List.filled_by(4, at => plant("P{at}", 1, flowers: 1)), 2, [(1, 3, 0.5)])
  listed = [cross(0, 1), cross(2, 3)]
  var plan = Plan(season)
  for each_cross in listed { expect plan.add(each_cross) }

  expect not plan.exchange(listed, [cross(0, 2), cross(1, 3)])
  expect plan.crosses == listed
  expect plan.exchange(listed, [cross(0, 3), cross(1, 2)])
  expect plan.crosses == [cross(0, 3), cross(1, 2)]
}

test "a made or wanted cross is there from the start, and can't be repeated or exchanged" {
  var season = season_of([plant("A", 1), plant("B", 1), plant("C", 1)], 3)
  season.record = record_of([(1, 0, each(Status.made, Status.wanted))])
  var plan = Plan(season)
  expect not plan.add(cross(0, 1))
  expect not plan.exchange([cross(1, 0)], [cross(0, 2)])
  expect plan.crosses == [cross(1, 0)] and plan.new_crosses().is_empty()
}

test "a failed pair may be tried again while its flowers last, and a barred one may not" {
  var season = season_of([plant("A", 1, flowers: 2), plant("B", 1), plant("C", 1)], 3)
  season.record = record_of([(0, 1, :failed), (1, 2, :barred)])
  var plan = Plan(season)
  expect not plan.add(cross(2, 1))
  expect plan.add(cross(0, 1))
  expect not plan.add(cross(0, 2))
}
