// A plan with running totals, so that an exchange can be judged without adding the list up again.
part proofs/draft

import ./measures { is_too_related, related, score_of, total_ancestry, total_kin, total_merit }
import ./plan { Plan }
import ./plants { Cross }
import ./season { Season }

// Each is in millionths. `ancestry` adds up the relatedness of every two parents in the list, and
// `within_pairs` that of just the two in each cross.
pub data Totals { merit: i128, ancestry: i128, within_pairs: Int }

pub type Exchange =
  | cross(gone: Cross, fresh: Cross)               // One parent changes, or the whole pair.
  | partners(gone: [Cross; 2], fresh: [Cross; 2])  // The same four parents are paired another way.

pub type Draft {
  pub readonly plan: Plan,
  pub readonly totals: Totals,
  // Each plant's total relatedness to the parents in the list.
  kin: List<Int>,
  // The most ancestry that's under the overall limit. No exchange changes the list's length.
  allowance: i128,
}
  // The running totals never drift from the list.
  claim @totals.merit == total_merit(@plan.season, @plan.crosses)
  claim @totals.ancestry == total_ancestry(@plan.season, @plan.crosses)
  claim @totals.within_pairs == total_within_pairs(@plan.season, @plan.crosses)
  claim @kin.size == @plan.season.plants.size
  claim every plant, kin in @kin { kin == total_kin(@plan.season, @plan.crosses, plant) }
  claim @allowance
    == 4 * @plan.crosses.size * @plan.crosses.size * @plan.season.limits.overall.units - 1

spec fn total_within_pairs(season: Season, crosses: [Cross]) -> Int {
  crosses.sum(cross => related(season, cross.mother, cross.father))
}

spec fn ancestry_gained(season: Season, crosses: [Cross], gone: Cross, fresh: Cross) -> Int {
  2 * (
    cross_kin(season, crosses, fresh) - cross_kin(season, crosses, gone)
      - cross_kin(season, [fresh], gone)
  )
    + cross_kin(season, [gone], gone)
    + cross_kin(season, [fresh], fresh)
}

spec fn cross_kin(season: Season, crosses: [Cross], cross: Cross) -> Int {
  total_kin(season, crosses, cross.mother) + total_kin(season, crosses, cross.father)
}

// An exchange of partners brings in no other plant.
pub spec fn is_well_formed(exchange: Exchange) -> Bool {
  :partners(gone, fresh) = exchange else return true
  is_permutation(parents_of(gone), parents_of(fresh))
}

spec fn parents_of(two: [Cross; 2]) -> [Int] {
  [two[0].mother, two[0].father, two[1].mother, two[1].father]
}

pub fn Draft.new(take plan: Plan) -> Draft {
  claim identical(result.plan, old plan)

  season = plan.season
  var kin = List.filled(season.plants.size, 0)
  for at, cross in plan.crosses {
    invariant kin.size == season.plants.size
    invariant every plant, total in kin { total == total_kin(season, plan.crosses[..at], plant) }

    add_kin(edit kin, season, cross, 1)
  }

  var totals = Totals { merit: 0, ancestry: 0, within_pairs: 0 }
  for at, cross in plan.crosses {
    invariant totals.merit == total_merit(season, plan.crosses[..at])
    invariant totals.within_pairs == total_within_pairs(season, plan.crosses[..at])
    invariant totals.ancestry == plan.crosses[..at].sum(
      done => total_kin(season, plan.crosses, done.mother)
        + total_kin(season, plan.crosses, done.father)
    )

    totals.merit += season.merit(cross)
    totals.ancestry += kin[cross.mother] + kin[cross.father]
    totals.within_pairs += season.relatedness_of(cross).units
  }

  places = i128(2 * plan.crosses.size)
  allowance = places * places * season.limits.overall.units - 1
  Draft { plan, totals, kin, allowance }
}

// How far these totals are over the overall limit, or 0 if they're under it.
pub fn Draft.excess(self, totals: Totals) -> i128 {
  // The search aims for the same limit that the warning is about.
  claim if totals == @totals and not @plan.crosses.is_empty() {
    (result > 0) == is_too_related(@plan.season, @plan.crosses)
  }

  max(totals.ancestry - @allowance, 0)
}

// Whether a list of the same length with the other totals would be better than this one. Getting
// under the overall limit comes first, then quality, and then less shared ancestry.
pub fn Draft.is_beaten_by(self, other: Totals) -> Bool {
  (@excess(other), -other.merit, other.ancestry, other.within_pairs)
    < (@excess(@totals), -@totals.merit, @totals.ancestry, @totals.within_pairs)
}

// What each stage of the search leaves: a list for the same season, as long and at least as good.
pub spec fn Draft.is_no_worse_than(self, earlier: Draft) -> Bool {
  identical(@plan.season, earlier.plan.season)
    and @plan.crosses.size == earlier.plan.crosses.size
    and not @is_beaten_by(earlier.totals)
}

pub fn Draft.totals_after(self, exchange: Exchange) -> Totals {
  claim match exchange {
    :cross(gone, fresh) => result.merit - @totals.merit
        == total_merit(@plan.season, [fresh]) - total_merit(@plan.season, [gone])
      and result.within_pairs - @totals.within_pairs
        == total_within_pairs(@plan.season, [fresh]) - total_within_pairs(@plan.season, [gone])
      and result.ancestry - @totals.ancestry
        == ancestry_gained(@plan.season, @plan.crosses, gone, fresh)
    :partners(gone, fresh) => result.merit == @totals.merit
      and result.ancestry == @totals.ancestry
      and result.within_pairs - @totals.within_pairs
        == total_within_pairs(@plan.season, fresh) - total_within_pairs(@plan.season, gone)
  }

  season = @plan.season
  var after = @totals
  match exchange {
    :cross(gone, fresh) => {
      after.merit += season.merit(fresh) - season.merit(gone)
      after.ancestry += 2 * (@kin_of(fresh) - @kin_of(gone) - between(season, gone, fresh))
        + between(season, gone, gone)
        + between(season, fresh, fresh)
      after.within_pairs += season.relatedness_of(fresh).units - season.relatedness_of(gone).units
    }
    :partners(gone, fresh) => for at in 0..2 {
      after.within_pairs += season.relatedness_of(fresh[at]).units
        - season.relatedness_of(gone[at]).units
    }
  }

  after
}

// Returns false if the plan's rules refuse the exchange.
pub fn Draft.make(edit self, exchange: Exchange) -> Bool {
  proved require is_well_formed(exchange)
  claim identical(@plan.season, old @plan.season)
  claim @plan.crosses.size == old @plan.crosses.size
  claim result or is_permutation(@plan.crosses, old @plan.crosses)

  spec before = @plan.crosses
  after = @totals_after(exchange)
  match exchange {
    :cross(gone, fresh) => {
      if not @plan.exchange([gone], [fresh]) {
        proof totals_ignore_order(@plan.season, before, @plan.crosses)
        return false
      }

      proof totals_after_cross(@plan.season, before, @plan.crosses, gone, fresh)
      add_kin(edit @kin, @plan.season, gone, -1)
      add_kin(edit @kin, @plan.season, fresh, 1)
    }
    :partners(gone, fresh) => {
      if not @plan.exchange(gone, fresh) {
        proof totals_ignore_order(@plan.season, before, @plan.crosses)
        return false
      }

      proof totals_after_partners(@plan.season, before, @plan.crosses, gone, fresh)
    }
  }

  @totals = after
  true
}

// Returns the two other ways to pair the parents of two crosses.
pub fn partner_exchanges(season: Season, a: Cross, b: Cross) -> [Exchange; 2] {
  claim every exchange in result { is_well_formed(exchange) }

  [
    :partners([a, b], [season.cross(a.mother, b.father), season.cross(a.father, b.mother)]),
    :partners([a, b], [season.cross(a.mother, b.mother), season.cross(a.father, b.father)]),
  ]
}

// The total relatedness of a cross's parents to those in the list.
pub fn Draft.kin_of(self, cross: Cross) -> Int { @kin[cross.mother] + @kin[cross.father] }

// Returns each plant's total relatedness to the parents of the list's other crosses.
pub fn Draft.kin_without(self, gone: Cross) -> List<Int> {
  var kin = copy @kin
  add_kin(edit kin, @plan.season, gone, -1)
  kin
}

fn add_kin(edit kin: [Int], season: Season, cross: Cross, times: Int) {
  proved require kin.size == season.plants.size
  claim every plant, total in kin {
    total
      == (old kin)[plant]
        + times * (related(season, plant, cross.mother) + related(season, plant, cross.father))
  }

  mother = season.relatedness[cross.mother]
  father = season.relatedness[cross.father]
  for plant in 0..kin.size {
    kin[plant] += times * (mother[plant].units + father[plant].units)
  }
}

// The total relatedness of one cross's parents to another's.
fn between(season: Season, a: Cross, b: Cross) -> Int {
  claim result == cross_kin(season, [b], a)

  mother = season.relatedness[a.mother]
  father = season.relatedness[a.father]
  mother[b.mother].units + mother[b.father].units + father[b.mother].units + father[b.father].units
}
