// A crossing list that can't break the breeders' rules, whatever the search does with it.
import ./plants { Cross }
import ./record { Entry, flowers_needed }
import ./rules {
  is_made, keeps_pair_rules, keeps_planning_rules, may_be_listed, may_be_planned, record_fits,
}
import ./season { Season }

pub type Plan {
  pub readonly season: read Season,
  pub readonly crosses: List<Cross>,
  flowers_used: List<Int>,
}
  // Paired plants flower together, and are under the relatedness limit.
  claim every cross in @crosses { keeps_pair_rules(@season, cross) }
  // No cross that's still to be made is barred, or has a parent that has finished flowering. Nor
  // does it have too few days, unless it's wanted.
  claim every cross in @crosses {
    is_made(@season, cross) or keeps_planning_rules(@season, cross)
  }
  // The made and wanted crosses are always there.
  claim @season.record.fixed.size <= @crosses.size
    and @crosses[..@season.record.fixed.size] == @season.record.fixed
  // No plant is used more often than its flowers allow.
  claim every plant in 0..@season.plants.size {
    times_used(@crosses, plant) <= @season.plants[plant].flowers
  }
  // Nor does it run out once its made and failed rows are counted.
  claim every plant in 0..@season.plants.size {
    flowers_needed(@season.record.entries, @crosses, plant) <= @season.plants[plant].flowers
  }
  // No cross is there twice, either way round.
  claim every i in 0..@crosses.size {
    every j in 0..i { are_distinct(@crosses[i], @crosses[j]) }
  }
  claim @crosses.size <= @season.limits.crosses
  claim @flowers_used.size == @season.plants.size
  claim every plant, used in @flowers_used {
    used == flowers_needed(@season.record.entries, @crosses, plant)
      and times_used(@crosses, plant) <= used
  }

spec fn times_used(crosses: [Cross], plant: Int) -> Int {
  crosses.count(cross => cross.mother == plant or cross.father == plant)
}

spec fn are_distinct(a: Cross, b: Cross) -> Bool {
  a != b and a != Cross { mother: b.father, father: b.mother }
}

// The breeders' rules again, for a list that isn't in a Plan.
pub spec fn keeps_rules(season: Season, crosses: [Cross]) -> Bool {
  crosses.size <= season.limits.crosses
    and (every cross in crosses { may_be_listed(season, cross) })
    and (every plant in 0..season.plants.size {
      flowers_needed(season.record.entries, crosses, plant) <= season.plants[plant].flowers
    })
    and every i in 0..crosses.size {
      every j in 0..i { are_distinct(crosses[i], crosses[j]) }
    }
}

spec fn has_flower_left(season: Season, crosses: [Cross], plant: Int) -> Bool {
  require 0 <= plant < season.plants.size

  flowers_needed(season.record.entries, crosses, plant) < season.plants[plant].flowers
}

pub proof fn rules_ignore_order(season: Season, a: [Cross], b: [Cross]) {
  require is_permutation(a, b)
  claim if keeps_rules(season, a) { keeps_rules(season, b) }
}

// A list that keeps the rules can be built around its made crosses, a cross at a time.
proof fn each_cross_fits(season: Season, crosses: [Cross], at: Int) {
  require 0 <= at < crosses.size

  spec cross = crosses[at]
  claim if keeps_rules(season, crosses) and not is_made(season, cross) {
    keeps_pair_rules(season, cross)
      and keeps_planning_rules(season, cross)
      and has_flower_left(season, crosses[..at], cross.mother)
      and has_flower_left(season, crosses[..at], cross.father)
      and every other in crosses[..at] { are_distinct(cross, other) }
  }

  // The cross itself takes a flower from each parent, so those before it must have left one.
  prove crosses == crosses[..at] + [cross] + crosses[at + 1..]
}

// No work that's done or promised goes missing from a plan, or is asked for again.
pub proof fn made_and_wanted_are_listed_once(plan: Plan, entry: Entry) {
  require plan.season.record.entries.has(entry), entry.status is :made | :wanted
  claim plan.crosses.count(cross => not are_distinct(cross, entry.cross)) == 1
}

// Starts with the made and wanted crosses.
pub fn Plan.new(season: Season) -> Plan {
  proved require record_fits(season)

  Plan {
    season,
    crosses: season.record.fixed,
    flowers_used: season.record.flowers_taken(season.plants.size),
  }
}

// The crosses that the program chose, and may exchange.
pub fn Plan.new_crosses(self) -> [Cross] { @crosses[@season.record.fixed.size..] }

pub fn Plan.is_full(self) -> Bool { @crosses.size == @season.limits.crosses }

pub fn Plan.has_spare_flower(self, plant: Size) -> Bool {
  @flowers_used[plant] < @season.plants[plant].flowers
}

// Adds the cross at the end, or returns false if that would break a rule.
pub fn Plan.add(edit self, cross: Cross) -> Bool {
  claim @crosses == if result { old @crosses + [cross] } else { old @crosses }

  // A cross is refused only for a reason that the breeders gave.
  claim result
    == (keeps_pair_rules(@season, cross)
      and keeps_planning_rules(@season, cross)
      and old @crosses.size < @season.limits.crosses
      and has_flower_left(@season, old @crosses, cross.mother)
      and has_flower_left(@season, old @crosses, cross.father)
      and every other in old @crosses { are_distinct(cross, other) })

  claim result or not keeps_rules(@season, old @crosses + [cross])

  fits = not @is_full()
    and @has_spare_flower(cross.mother)
    and @has_spare_flower(cross.father)
    and may_be_planned(@season, cross)
    and not @crosses.any(other => other.is_same_pair(cross))
  if not fits { return false }

  @crosses.push(cross)
  @flowers_used[cross.mother] += 1
  @flowers_used[cross.father] += 1
  true
}

// The last cross moves into the gap.
pub fn Plan.remove(edit self, at: Size) -> Cross {
  require @season.record.fixed.size <= at < @crosses.size
  claim result == (old @crosses)[at]
  claim @crosses == (old @crosses).swap_removed(at)

  cross = @crosses.swap_remove(at)
  @flowers_used[cross.mother] -= 1
  @flowers_used[cross.father] -= 1
  cross
}

// Puts `fresh` in the place of `gone`. If that would break a rule, it returns false and keeps the
// same crosses, perhaps in another order.
pub fn Plan.exchange(edit self, gone: [Cross], fresh: [Cross]) -> Bool {
  claim identical(@season, old @season)
  claim @crosses.size == old @crosses.size + if result { fresh.size - gone.size } else { 0 }
  claim if result {
    is_permutation(@crosses + gone, old @crosses + fresh)
  } else {
    is_permutation(@crosses, old @crosses)
  }

  // An exchange is refused only if it takes out a made or wanted cross, or the list that it would
  // leave breaks a rule.
  claim result
    or gone.any(cross => @season.record.fixed.has(cross))
    or not keeps_rules(@season, (old @crosses).filter(cross => not gone.has(cross)) + fresh)

  if gone.any(cross => @season.record.fixed.has(cross)) { return false }

  for removed, cross in gone {
    invariant is_permutation(@crosses + gone[..removed], old @crosses)

    _ = @remove(@crosses.find(cross) else panic("that cross isn't listed"))
  }

  spec kept = @crosses
  spec kept_in_order = (old @crosses).filter(cross => not gone.has(cross))
  proof rules_ignore_order(@season, old @crosses, kept + gone)
  prove every cross in kept { not gone.has(cross) }
  prove is_permutation(kept_in_order, kept) by {
    permutation_filter(old @crosses, kept + gone, cross => not gone.has(cross))
  }

  proof rules_ignore_order(@season, kept_in_order + fresh, kept + fresh)

  for added, cross in fresh {
    invariant @crosses == kept + fresh[..added]

    if @add(cross) { continue }
    prove (kept + fresh)[..@crosses.size] == @crosses
    proof each_cross_fits(@season, kept + fresh, @crosses.size)
    prove not keeps_rules(@season, kept + fresh)

    for undone in 0..added {
      invariant @crosses == kept + fresh[..added - undone]

      _ = @remove(@crosses.size - 1)
    }

    for at, restored in gone {
      invariant @crosses == kept + gone[..at]

      if not @add(restored) { panic("it was in the list a moment ago") }
    }

    return false
  }

  true
}
