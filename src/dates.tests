import ./fixtures { day_in_march, plant }
import ./plants { Days }

// These are close to a year apart, and often the same.
fn drawn_date(number: u8) -> Date {
  days = [0, 1, 2, 180, 364, 365, 366][number % 7]
  day_in_march(1).plus_days(days) else panic("it's in 2027 or 2028")
}

test "a refusal gives the earliest and the latest date, and where each is from" (
  rows: List<(u8, u8, Bool)>,
  today_number: u8?,
) {
  var plants = List<Plant>(), all = List<GivenDate>()
  for at, (a, b, has_flowers) in rows {
    ends = [drawn_date(a), drawn_date(b)].sorted()
    plants.push(plant("P{at}", 1, Int(has_flowers), Days { first: ends[0], last: ends[1] }))
    for date in ends { all.push(GivenDate { date, source: "P{at}" }) }
  }

  today = today_number.map(number => drawn_date(number))
  if today is some(date) { all.push(GivenDate { date, source: "--today" }) }

  is_refused = all.any(a => all.any(b => b.date.day_number() - a.date.day_number() > 364))
  check(plants, today) catch apart {
    expect is_refused and all.has(apart.earliest) and all.has(apart.latest)
    expect all.all(given => apart.earliest.date <= given.date <= apart.latest.date)
    return
  }

  expect not is_refused
}
