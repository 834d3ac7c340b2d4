// A plan with running totals, so that an exchange can be judged without adding the list up again.
import ./plan { Plan }
import ./season { Cross, Season }

// Each is in millionths. `ancestry` adds up the relatedness of every two parents in the list, and
// `within_pairs` that of just the two in each cross.
pub data Totals { merit: i128, ancestry: i128, within_pairs: Int }

pub type Exchange =
  | cross(gone: Cross, fresh: Cross)               // One parent changes, or the whole pair.
  | partners(gone: [Cross; 2], fresh: [Cross; 2])  // The same four parents are paired another way.

pub type Draft {
  pub readonly plan: Plan,
  pub readonly totals: Totals,
  // Each plant's total relatedness to the parents in the list.
  kin: List<Int>,
  // The most ancestry that's under the overall limit. No exchange changes the list's length.
  allowance: i128,
}

pub fn Draft.new(take plan: Plan) -> Draft {
  season = plan.season
  var kin = List.filled(season.plants.size, 0)
  for cross in plan.crosses { add_kin(edit kin, season, cross, 1) }

  var totals = Totals { merit: 0, ancestry: 0, within_pairs: 0 }
  for cross in plan.crosses {
    totals.merit += season.merit(cross)
    totals.ancestry += kin[cross.mother] + kin[cross.father]
    totals.within_pairs += season.relatedness_of(cross).units
  }

  places = i128(2 * plan.crosses.size)
  allowance = places * places * season.limits.overall.units - 1
  Draft { plan, totals, kin, allowance }
}

// How far these totals are over the overall limit, or 0 if they're under it.
pub fn Draft.excess(self, totals: Totals) -> i128 { max(totals.ancestry - @allowance, 0) }

// Getting under the overall limit comes first, then quality, and then less shared ancestry.
pub fn Draft.prefers(self, a: Totals, b: Totals) -> Bool {
  (@excess(a), -a.merit, a.ancestry, a.within_pairs)
    < (@excess(b), -b.merit, b.ancestry, b.within_pairs)
}

pub fn Draft.totals_after(self, exchange: Exchange) -> Totals {
  season = @plan.season
  var after = @totals
  match exchange {
    :cross(gone, fresh) => {
      after.merit += season.merit(fresh) - season.merit(gone)
      after.ancestry += 2 * (@kin_of(fresh) - @kin_of(gone) - between(season, gone, fresh))
        + between(season, gone, gone)
        + between(season, fresh, fresh)
      after.within_pairs += season.relatedness_of(fresh).units - season.relatedness_of(gone).units
    }
    :partners(gone, fresh) => for at in 0..2 {
      after.within_pairs += season.relatedness_of(fresh[at]).units
        - season.relatedness_of(gone[at]).units
    }
  }

  after
}

// Returns false if the plan's rules refuse the exchange.
pub fn Draft.make(edit self, exchange: Exchange) -> Bool {
  after = @totals_after(exchange)
  match exchange {
    :cross(gone, fresh) => {
      if not @plan.exchange([gone], [fresh]) { return false }
      add_kin(edit @kin, @plan.season, gone, -1)
      add_kin(edit @kin, @plan.season, fresh, 1)
    }
    :partners(gone, fresh) => if not @plan.exchange(gone, fresh) { return false }
  }

  @totals = after
  true
}

// Returns the two other ways to pair the parents of two crosses.
pub fn partner_exchanges(season: Season, a: Cross, b: Cross) -> [Exchange; 2] {
  [
    :partners([a, b], [season.cross(a.mother, b.father), season.cross(a.father, b.mother)]),
    :partners([a, b], [season.cross(a.mother, b.mother), season.cross(a.father, b.father)]),
  ]
}

fn Draft.kin_of(self, cross: Cross) -> Int { @kin[cross.mother] + @kin[cross.father] }

fn add_kin(edit kin: [Int], season: Season, cross: Cross, times: Int) {
  mother = season.relatedness[cross.mother]
  father = season.relatedness[cross.father]
  for plant in 0..kin.size {
    kin[plant] += times * (mother[plant].units + father[plant].units)
  }
}

// The total relatedness of one cross's parents to another's.
fn between(season: Season, a: Cross, b: Cross) -> Int {
  mother = season.relatedness[a.mother]
  father = season.relatedness[a.father]
  mother[b.mother].units + mother[b.father].units + father[b.mother].units + father[b.father].units
}
