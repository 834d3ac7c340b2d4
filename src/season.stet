// A season's candidates, how they're related, and what the breeders have asked for and recorded.
import time { Date }
import ./plants { Cross, Days, Plant, Relatedness }
import ./record { Record }

pub type CrossCount = Int where it >= 1

pub type DayCount = Int where it >= 1

pub data Limits {
  crosses: CrossCount,
  pair: Relatedness,
  overall: Relatedness,
  // The fewest days that a cross may have left, unless it's made or wanted.
  min_days: DayCount = 1,
}

pub data Season {
  // The highest score first, and then by name, as plant_file.parse sorts them. Ties are broken by
  // position, so any other order would change the list.
  plants: List<Plant>,
  // A row and a column for each plant.
  relatedness: List<List<Relatedness>>,
  limits: Limits,
  // If this is none, no day has passed.
  today: Date? = none,
  record: Record = Record([]),
  // Whether the breeders gave a record, even one with no rows.
  has_record: Bool = false,
} where is_symmetric(relatedness, plants.size)

pub fn is_symmetric(rows: [List<Relatedness>], size: Int) -> Bool {
  rows.size == size and rows.all(row => row.size == size) and every a in 0..size {
    every b in 0..size { rows[a][b] == rows[b][a] }
  }
}

// The plant that starts flowering later is the mother, so that the father's pollen is ready. If
// they start together, it's the one that's first in `plants`, which goes by score and then by name.
pub fn Season.cross(self, a: Size, b: Size) -> Cross {
  is_a_mother = (@plants[a].flowering.first, b) > (@plants[b].flowering.first, a)
  if is_a_mother { Cross { mother: a, father: b } } else { Cross { mother: b, father: a } }
}

pub fn Season.has_parents_of(self, crosses: [Cross]) -> Bool {
  crosses.all(cross => cross.mother < @plants.size and cross.father < @plants.size)
}

pub fn Season.days_for(self, cross: Cross) -> Days? {
  @plants[cross.mother].flowering.shared_with(@plants[cross.father].flowering)
}

// Returns the shared days that haven't passed.
pub fn Season.days_left_for(self, cross: Cross) -> Days? {
  days = try @days_for(cross)
  today = @today else return days
  if days.last < today { none } else { days.shared_with(Days { first: today, last: days.last }) }
}

pub fn Season.relatedness_of(self, cross: Cross) -> Relatedness {
  @relatedness[cross.mother][cross.father]
}

// The sum of the parents' scores in millionths, which ranks crosses as their expected quality does.
pub fn Season.merit(self, cross: Cross) -> i128 {
  i128(@plants[cross.mother].score.units) + @plants[cross.father].score.units
}

// Returns how many flowers the record leaves each plant for new crosses.
pub fn Season.free_flowers(self) -> List<Int> {
  taken = @record.flowers_taken(@plants.size)
  List.filled_by(@plants.size, plant => @plants[plant].flowers - taken[plant])
}
