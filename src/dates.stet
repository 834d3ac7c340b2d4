// Catches a date with the wrong year, such as one that's left over from last year's sheet.
import time { Date }
import ./plants { Plant }

// `source` is a plant's name, or --today.
pub data GivenDate { date: Date, source: Text }

pub data YearApart { earliest: GivenDate, latest: GivenDate }

YearApart is Shown {
  fn text(self) -> Text {
    "the season's dates are 365 days or more apart, "
      + "from {@earliest.date} ({@earliest.source}) to {@latest.date} ({@latest.source})"
  }
}

// No two of the season's dates are 365 days or more apart.
pub spec fn are_within_a_year(plants: [Plant], today: Date?) -> Bool {
  every a: Date {
    every b: Date {
      if is_given(plants, today, a) and is_given(plants, today, b) {
        b.day_number() - a.day_number() < 365
      }
    }
  }
}

spec fn is_given(plants: [Plant], today: Date?, date: Date) -> Bool {
  today == date
    or plants.any(plant => plant.flowering.first == date or plant.flowering.last == date)
}

pub fn check(plants: [Plant], today: Date?) {
  claim succeeds == are_within_a_year(plants, today)

  var firsts = plants.map(plant => GivenDate { date: plant.flowering.first, source: plant.name })
  var lasts = plants.map(plant => GivenDate { date: plant.flowering.last, source: plant.name })
  if today is some(date) {
    firsts.push(GivenDate { date, source: "--today" })
    lasts.push(GivenDate { date, source: "--today" })
  }

  earliest = firsts.min_by(given => given.date.day_number()) else return
  latest = lasts.max_by(given => given.date.day_number()) else return
  if latest.date.day_number() - earliest.date.day_number() >= 365 {
    fail YearApart { earliest, latest }
  }
}
