// A plant, its days in flower, and a cross of two plants.
import time { Date }

// A breeding value for fruit quality, on any scale where higher is better.
pub type Score = Decimal(6)

// Wright's additive relationship: 0.5 for full siblings, 0.25 for half siblings, and 1 for a plant
// with itself. Inbreeding raises each of those.
pub type Relatedness = Decimal(6) where 0 <= it <= 2

// Both days are included.
pub data Days { first: Date, last: Date } where first <= last

pub data Plant { name: Text, score: Score, flowering: Days, flowers: Size }

// The parents are positions in the season's plants.
pub data Cross { mother: Size, father: Size }

pub fn Days.has(self, day: Date) -> Bool { @first <= day <= @last }

pub fn Days.count(self) -> Int { @last.day_number() - @first.day_number() + 1 }

pub fn Days.shared_with(self, other: Days) -> Days? {
  // Nobody is sent to pollinate on a day when one of the plants has no flowers.
  claim every day: Date {
    (result is some(days) and days.has(day)) == (@has(day) and other.has(day))
  }

  first = if @first < other.first { other.first } else { @first }
  last = if @last < other.last { @last } else { other.last }
  if first <= last { Days { first, last } } else { none }
}

pub fn Cross.has(self, plant: Int) -> Bool { @mother == plant or @father == plant }

pub fn Cross.is_same_pair(self, other: Cross) -> Bool {
  @mother == other.mother and @father == other.father
    or @mother == other.father and @father == other.mother
}
