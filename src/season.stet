// A season's candidates, how they're related, and which two of them may be crossed.
import time { Date }
import ./plants { Cross, Days, Plant, Relatedness }
import ./record { Record, flowers_needed, has_entry }

pub type CrossCount = Int where it >= 1

pub type DayCount = Int where it >= 1

pub data Limits {
  crosses: CrossCount,
  pair: Relatedness,
  overall: Relatedness,
  // The fewest days that a cross may have left, unless it's made or wanted.
  min_days: DayCount = 1,
}

pub data Season {
  plants: List<Plant>,
  // A row and a column for each plant.
  relatedness: List<List<Relatedness>>,
  limits: Limits,
  // If this is none, no day has passed.
  today: Date? = none,
  record: Record = Record([]),
} where is_symmetric(relatedness, plants.size)

pub fn is_symmetric(rows: [List<Relatedness>], size: Int) -> Bool {
  rows.size == size and rows.all(row => row.size == size) and every a in 0..size {
    every b in 0..size { rows[a][b] == rows[b][a] }
  }
}

// The plant that starts flowering later is the mother, so that the father's pollen is ready.
pub fn Season.cross(self, a: Size, b: Size) -> Cross {
  is_a_mother = (@plants[a].flowering.first, b) > (@plants[b].flowering.first, a)
  if is_a_mother { Cross { mother: a, father: b } } else { Cross { mother: b, father: a } }
}

pub fn Season.has_parents_of(self, crosses: [Cross]) -> Bool {
  crosses.all(cross => cross.mother < @plants.size and cross.father < @plants.size)
}

pub fn Season.days_for(self, cross: Cross) -> Days? {
  @plants[cross.mother].flowering.shared_with(@plants[cross.father].flowering)
}

// Returns the shared days that haven't passed.
pub fn Season.days_left_for(self, cross: Cross) -> Days? {
  days = try @days_for(cross)
  today = @today else return days
  if days.last < today { none } else { days.shared_with(Days { first: today, last: days.last }) }
}

pub fn Season.relatedness_of(self, cross: Cross) -> Relatedness {
  @relatedness[cross.mother][cross.father]
}

// The rules for one cross, in the spec's words. Only claims use this.
pub spec fn is_sound(season: Season, cross: Cross) -> Bool {
  cross.mother < season.plants.size
    and cross.father < season.plants.size
    and cross.mother != cross.father
    and season.plants[cross.mother].flowering.first <= season.plants[cross.father].flowering.last
    and season.plants[cross.father].flowering.first <= season.plants[cross.mother].flowering.last
    and season.relatedness[cross.mother][cross.father] < season.limits.pair
    and season.relatedness[cross.father][cross.mother] < season.limits.pair
}

pub spec fn is_made(season: Season, cross: Cross) -> Bool {
  has_entry(season.record.entries, cross, :made)
}

// The further rules for a cross that's still to be made.
pub spec fn can_still_be_made(season: Season, cross: Cross) -> Bool {
  mother = season.plants.get(cross.mother) else return false
  father = season.plants.get(cross.father) else return false
  has_passed =
    season.today is some(today) and (mother.flowering.last < today or father.flowering.last < today)
  not has_passed
    and not has_entry(season.record.entries, cross, :barred)
    and (days_left(season, mother, father) >= season.limits.min_days
      or has_entry(season.record.entries, cross, :wanted))
}

// How many days from today on have both plants in flower.
spec fn days_left(season: Season, mother: Plant, father: Plant) -> Int {
  shared = max(mother.flowering.first.day_number(), father.flowering.first.day_number())
  first = if season.today is some(today) { max(shared, today.day_number()) } else { shared }
  last = min(mother.flowering.last.day_number(), father.flowering.last.day_number())
  max(last - first + 1, 0)
}

pub spec fn may_be_listed(season: Season, cross: Cross) -> Bool {
  is_sound(season, cross) and (is_made(season, cross) or can_still_be_made(season, cross))
}

// The made and wanted crosses keep the rules by themselves, so a list can be built around them.
pub spec fn record_fits(season: Season) -> Bool {
  fixed = season.record.fixed
  fixed.size <= season.limits.crosses
    and (every cross in fixed { may_be_listed(season, cross) })
    and every plant in 0..season.plants.size {
      flowers_needed(season.record.entries, fixed, plant) <= season.plants[plant].flowers
    }
}

// Asking for more days never rules out work that's done or promised, so it never spoils a record.
pub proof fn record_ignores_min_days(season: Season, min_days: DayCount) {
  claim record_fits(season)
    == record_fits(Season { ..season, limits: Limits { ..season.limits, min_days } })
}

// The default rules out no pair that's in flower together on a day that hasn't passed.
pub proof fn one_day_is_enough_by_default(season: Season, cross: Cross, day: Date) {
  require season.limits.min_days == 1, is_sound(season, cross), day >= (season.today else day)
  require season.plants[cross.mother].flowering.has(day)
  require season.plants[cross.father].flowering.has(day)
  claim season.allows(cross) == not has_entry(season.record.entries, cross, :barred)
}

pub fn Season.allows(self, cross: Cross) -> Bool {
  require cross.mother < @plants.size and cross.father < @plants.size
  claim result == (is_sound(self, cross) and can_still_be_made(self, cross))

  cross.mother != cross.father
    and @relatedness_of(cross) < @limits.pair
    and @days_left_for(cross) is some(days)
    // Counting days would slow the search, and one is always there.
    and (@limits.min_days == 1 or days.count() >= @limits.min_days or @record.says(cross, :wanted))
    and not @record.says(cross, :barred)
}

// The sum of the parents' scores in millionths, which ranks crosses as their expected quality does.
pub fn Season.merit(self, cross: Cross) -> i128 {
  i128(@plants[cross.mother].score.units) + @plants[cross.father].score.units
}

// Returns how many flowers the record leaves each plant for new crosses.
pub fn Season.free_flowers(self) -> List<Int> {
  taken = @record.flowers_taken(@plants.size)
  List.filled_by(@plants.size, plant => @plants[plant].flowers - taken[plant])
}

// The cross is new, and could be made by itself.
pub spec fn Season.is_possible(self, cross: Cross) -> Bool {
  is_sound(self, cross)
    and can_still_be_made(self, cross)
    and not has_entry(@record.entries, cross, :made)
    and not has_entry(@record.entries, cross, :wanted)
    and flowers_needed(@record.entries, @record.fixed, cross.mother) < @plants[cross.mother].flowers
    and flowers_needed(@record.entries, @record.fixed, cross.father) < @plants[cross.father].flowers
}

// Returns each new cross that could be made by itself, best first.
pub fn Season.possible_crosses(self) -> List<Cross> {
  claim every cross: Cross {
    if @is_possible(cross) {
      any listed in result { listed.is_same_pair(cross) }
    }
  }

  flowers = @free_flowers()
  var crosses = List<Cross>()
  for a in 0..@plants.size {
    invariant every pair: Cross {
      if @is_possible(pair) and min(pair.mother, pair.father) < a {
        any listed in crosses { listed.is_same_pair(pair) }
      }
    }

    for b in a + 1..@plants.size {
      invariant every pair: Cross {
        if @is_possible(pair)
            and (min(pair.mother, pair.father), max(pair.mother, pair.father)) < (a, b) {
          any listed in crosses { listed.is_same_pair(pair) }
        }
      }

      cross = @cross(a, b)
      if flowers[a] > 0 and flowers[b] > 0 and @allows(cross) and @record.standing(cross) == :new {
        crosses.push(cross)
      }
    }
  }

  crosses.sort_by(cross => -@merit(cross))
  crosses
}
