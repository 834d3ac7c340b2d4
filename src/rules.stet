// The rules for one cross. plan.stet has those for a whole list.
import time { Date }
import ./plants { Cross, Plant }
import ./record { flowers_needed, has_entry }
import ./season { DayCount, Limits, Season }

// The rules for one cross, in the spec's words. Only claims use this.
pub spec fn is_sound(season: Season, cross: Cross) -> Bool {
  cross.mother < season.plants.size
    and cross.father < season.plants.size
    and cross.mother != cross.father
    and season.plants[cross.mother].flowering.first <= season.plants[cross.father].flowering.last
    and season.plants[cross.father].flowering.first <= season.plants[cross.mother].flowering.last
    and season.relatedness[cross.mother][cross.father] < season.limits.pair
    and season.relatedness[cross.father][cross.mother] < season.limits.pair
}

pub spec fn is_made(season: Season, cross: Cross) -> Bool {
  has_entry(season.record.entries, cross, :made)
}

// The further rules for a cross that's still to be made.
pub spec fn can_still_be_made(season: Season, cross: Cross) -> Bool {
  mother = season.plants.get(cross.mother) else return false
  father = season.plants.get(cross.father) else return false
  has_passed =
    season.today is some(today) and (mother.flowering.last < today or father.flowering.last < today)
  not has_passed
    and not has_entry(season.record.entries, cross, :barred)
    and (days_left(season, mother, father) >= season.limits.min_days
      or has_entry(season.record.entries, cross, :wanted))
}

// How many days from today on have both plants in flower.
spec fn days_left(season: Season, mother: Plant, father: Plant) -> Int {
  shared = max(mother.flowering.first.day_number(), father.flowering.first.day_number())
  first = if season.today is some(today) { max(shared, today.day_number()) } else { shared }
  last = min(mother.flowering.last.day_number(), father.flowering.last.day_number())
  max(last - first + 1, 0)
}

pub spec fn may_be_listed(season: Season, cross: Cross) -> Bool {
  is_sound(season, cross) and (is_made(season, cross) or can_still_be_made(season, cross))
}

// The made and wanted crosses keep the rules by themselves, so a list can be built around them.
pub spec fn record_fits(season: Season) -> Bool {
  fixed = season.record.fixed
  fixed.size <= season.limits.crosses
    and (every cross in fixed { may_be_listed(season, cross) })
    and every plant in 0..season.plants.size {
      flowers_needed(season.record.entries, fixed, plant) <= season.plants[plant].flowers
    }
}

// Asking for more days never rules out work that's done or promised, so it never spoils a record.
pub proof fn record_ignores_min_days(season: Season, min_days: DayCount) {
  claim record_fits(season)
    == record_fits(Season { ..season, limits: Limits { ..season.limits, min_days } })
}

// The default rules out no pair that's in flower together on a day that hasn't passed.
pub proof fn one_day_is_enough_by_default(season: Season, cross: Cross, day: Date) {
  require season.limits.min_days == 1, is_sound(season, cross), day >= (season.today else day)
  require season.plants[cross.mother].flowering.has(day)
  require season.plants[cross.father].flowering.has(day)
  claim allows(season, cross) == not has_entry(season.record.entries, cross, :barred)
}

pub fn allows(season: Season, cross: Cross) -> Bool {
  require cross.mother < season.plants.size and cross.father < season.plants.size
  claim result == (is_sound(season, cross) and can_still_be_made(season, cross))

  cross.mother != cross.father
    and season.relatedness_of(cross) < season.limits.pair
    and season.days_left_for(cross) is some(days)
    // Counting days would slow the search, and one is always there.
    and (season.limits.min_days == 1
      or days.count() >= season.limits.min_days
      or season.record.says(cross, :wanted))
    and not season.record.says(cross, :barred)
}
