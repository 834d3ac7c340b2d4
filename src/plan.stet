// A crossing list that can't break the breeders' rules, whatever the search does with it.
import ./season { Cross, Season, is_sound }

pub type Plan {
  pub readonly season: read Season,
  pub readonly crosses: List<Cross>,
  flowers_used: List<Int>,
}
  // Paired plants flower together, and are under the relatedness limit.
  claim every cross in @crosses { is_sound(@season, cross) }
  // No plant is used more often than its flowers allow.
  claim every plant in 0..@season.plants.size {
    times_used(@crosses, plant) <= @season.plants[plant].flowers
  }
  // No cross is there twice, either way round.
  claim every i in 0..@crosses.size {
    every j in 0..i { are_distinct(@crosses[i], @crosses[j]) }
  }
  claim @crosses.size <= @season.limits.crosses
  claim @flowers_used.size == @season.plants.size
  claim every plant, used in @flowers_used { used == times_used(@crosses, plant) }

spec fn times_used(crosses: [Cross], plant: Int) -> Int {
  crosses.count(cross => cross.mother == plant or cross.father == plant)
}

spec fn are_distinct(a: Cross, b: Cross) -> Bool {
  a != b and a != Cross { mother: b.father, father: b.mother }
}

pub fn Plan.new(season: Season) -> Plan {
  Plan { season, crosses: [], flowers_used: List.filled(season.plants.size, 0) }
}

pub fn Plan.is_full(self) -> Bool { @crosses.size == @season.limits.crosses }

pub fn Plan.has_spare_flower(self, plant: Size) -> Bool {
  @flowers_used[plant] < @season.plants[plant].flowers
}

// Adds the cross at the end, or returns false if that would break a rule.
pub fn Plan.add(edit self, cross: Cross) -> Bool {
  claim @crosses == if result { old @crosses + [cross] } else { old @crosses }

  // A cross is refused only for a reason that the breeders gave.
  claim result
    == (is_sound(@season, cross)
      and old @crosses.size < @season.limits.crosses
      and times_used(old @crosses, cross.mother) < @season.plants[cross.mother].flowers
      and times_used(old @crosses, cross.father) < @season.plants[cross.father].flowers
      and every other in old @crosses { are_distinct(cross, other) })

  fits = not @is_full()
    and @has_spare_flower(cross.mother)
    and @has_spare_flower(cross.father)
    and @season.allows(cross)
    and not @crosses.any(other => other.is_same_pair(cross))
  if not fits { return false }

  @crosses.push(cross)
  @flowers_used[cross.mother] += 1
  @flowers_used[cross.father] += 1
  true
}

// The last cross moves into the gap.
pub fn Plan.remove(edit self, at: Size) -> Cross {
  require at < @crosses.size

  cross = @crosses.swap_remove(at)
  @flowers_used[cross.mother] -= 1
  @flowers_used[cross.father] -= 1
  cross
}

// Puts `fresh` in the place of `gone`. If that would break a rule, it returns false and keeps the
// same crosses, perhaps in another order.
pub fn Plan.exchange(edit self, gone: [Cross], fresh: [Cross]) -> Bool {
  for cross in gone {
    _ = @remove(@crosses.find(cross) else panic("that cross isn't listed"))
  }

  for added, cross in fresh {
    if @add(cross) { continue }

    for _ in 0..added { _ = @remove(@crosses.size - 1) }
    for restored in gone {
      if not @add(restored) { panic("it was in the list a moment ago") }
    }

    return false
  }

  true
}
