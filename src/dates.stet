// Catches a date with the wrong year, such as one that's left over from last year's sheet.
import time { Date }
import ./season { Plant }

// No two of the season's dates are 365 days or more apart.
pub spec fn are_within_a_year(plants: [Plant], today: Date?) -> Bool {
  every a: Date {
    every b: Date {
      if is_given(plants, today, a) and is_given(plants, today, b) {
        b.day_number() - a.day_number() < 365
      }
    }
  }
}

spec fn is_given(plants: [Plant], today: Date?, date: Date) -> Bool {
  today == date
    or plants.any(plant => plant.flowering.first == date or plant.flowering.last == date)
}
