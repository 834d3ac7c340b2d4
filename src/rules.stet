// The rules for one cross. plan.stet has those for a whole list.
//
// Every cross has to keep the pair rules, and one that isn't made yet has to keep the planning
// rules too. Three questions are built on those, and each is stricter than the one before:
// - may_be_listed: can it be in the list, whatever its status?
// - may_be_planned: can it be there as a cross that's still to be made?
// - may_be_chosen: can the program pick it, as a new cross?
// Only may_be_planned runs. The others are for claims.
import time { Date }
import ./plants { Cross, Plant }
import ./record { flowers_needed, has_entry }
import ./season { DayCount, Limits, Season }

// The parents are two different plants, which flower together and are under the pair limit.
pub spec fn keeps_pair_rules(season: Season, cross: Cross) -> Bool {
  cross.mother < season.plants.size
    and cross.father < season.plants.size
    and cross.mother != cross.father
    and season.plants[cross.mother].flowering.first <= season.plants[cross.father].flowering.last
    and season.plants[cross.father].flowering.first <= season.plants[cross.mother].flowering.last
    and season.relatedness[cross.mother][cross.father] < season.limits.pair
    and season.relatedness[cross.father][cross.mother] < season.limits.pair
}

pub spec fn is_made(season: Season, cross: Cross) -> Bool {
  has_entry(season.record.entries, cross, :made)
}

// The cross's days haven't passed, it isn't barred, and it has --min-days of them unless it's
// wanted.
pub spec fn keeps_planning_rules(season: Season, cross: Cross) -> Bool {
  mother = season.plants.get(cross.mother) else return false
  father = season.plants.get(cross.father) else return false
  has_passed =
    season.today is some(today) and (mother.flowering.last < today or father.flowering.last < today)
  not has_passed
    and not has_entry(season.record.entries, cross, :barred)
    and (days_left(season, mother, father) >= season.limits.min_days
      or has_entry(season.record.entries, cross, :wanted))
}

// How many days from today on have both plants in flower.
spec fn days_left(season: Season, mother: Plant, father: Plant) -> Int {
  shared = max(mother.flowering.first.day_number(), father.flowering.first.day_number())
  first = if season.today is some(today) { max(shared, today.day_number()) } else { shared }
  last = min(mother.flowering.last.day_number(), father.flowering.last.day_number())
  max(last - first + 1, 0)
}

pub spec fn may_be_listed(season: Season, cross: Cross) -> Bool {
  keeps_pair_rules(season, cross)
    and (is_made(season, cross) or keeps_planning_rules(season, cross))
}

pub fn may_be_planned(season: Season, cross: Cross) -> Bool {
  require cross.mother < season.plants.size and cross.father < season.plants.size
  claim result == (keeps_pair_rules(season, cross) and keeps_planning_rules(season, cross))

  cross.mother != cross.father
    and season.relatedness_of(cross) < season.limits.pair
    and season.days_left_for(cross) is some(days)
    // Counting days would slow the search, and one is always there.
    and (season.limits.min_days == 1
      or days.count() >= season.limits.min_days
      or season.record.says(cross, :wanted))
    and not season.record.says(cross, :barred)
}

// The cross may be planned, isn't made or wanted, and the record leaves each parent a flower for
// it.
pub spec fn may_be_chosen(season: Season, cross: Cross) -> Bool {
  keeps_pair_rules(season, cross)
    and keeps_planning_rules(season, cross)
    and not has_entry(season.record.entries, cross, :made)
    and not has_entry(season.record.entries, cross, :wanted)
    and flowers_needed(season.record.entries, season.record.fixed, cross.mother)
      < season.plants[cross.mother].flowers
    and flowers_needed(season.record.entries, season.record.fixed, cross.father)
      < season.plants[cross.father].flowers
}

// The made and wanted crosses keep the rules by themselves, so a list can be built around them.
pub spec fn record_fits(season: Season) -> Bool {
  fixed = season.record.fixed
  fixed.size <= season.limits.crosses
    and (every cross in fixed { may_be_listed(season, cross) })
    and every plant in 0..season.plants.size {
      flowers_needed(season.record.entries, fixed, plant) <= season.plants[plant].flowers
    }
}

// Asking for more days never rules out work that's done or promised, so it never spoils a record.
pub proof fn record_ignores_min_days(season: Season, min_days: DayCount) {
  claim record_fits(season)
    == record_fits(Season { ..season, limits: Limits { ..season.limits, min_days } })
}

// The default rules out no pair that's in flower together on a day that hasn't passed.
pub proof fn one_day_is_enough_by_default(season: Season, cross: Cross, day: Date) {
  require season.limits.min_days == 1,
    keeps_pair_rules(season, cross),
    day >= (season.today else day)
  require season.plants[cross.mother].flowering.has(day)
  require season.plants[cross.father].flowering.has(day)
  claim may_be_planned(season, cross) == not has_entry(season.record.entries, cross, :barred)
}
