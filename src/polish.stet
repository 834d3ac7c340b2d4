// The last stage of the search, which tries every single exchange that could improve the list.
import ./draft { Draft, Exchange, Totals, is_well_formed, partner_exchanges }
import ./plan { Plan }
import ./plants { Cross }

// A plant's position, in half the space of a Size. 4,000 candidates can have 16 million partners
// between them, which are all kept at once and scanned for each cross.
type Partner = u32

// Makes exchanges that improve the list until there's none left. `possible` is best first.
pub fn polish(edit draft: Draft, possible: [Cross]) {
  claim draft.is_no_worse_than(old draft)

  var partners = List.filled(draft.plan.season.plants.size, List<Partner>())
  for cross in possible {
    partners[cross.mother].push(Partner(cross.father))
    partners[cross.father].push(Partner(cross.mother))
  }

  loop {
    before = draft.totals
    for cross in copy draft.plan.new_crosses() { improve_cross(edit draft, cross, partners) }
    improve_partners(edit draft)
    if draft.totals == before { return }
  }
}

// `partners` has the plants that each plant may be crossed with, best first.
fn improve_cross(edit draft: Draft, cross: Cross, partners: [List<Partner>]) {
  claim draft.is_no_worse_than(old draft)

  // The vacancy stays true as the draft changes. It describes only the other crosses, and each
  // exchange here replaces `current`, which is the one in the vacant place.
  vacancy = Vacancy(draft, cross)
  var current = cross
  for plant in 0..partners.size {
    if not has_flower_for(draft.plan, current, plant) { continue }
    for partner in partners[plant] {
      merit = draft.plan.season.merit(Cross { mother: plant, father: partner })

      // The later partners have no more merit. One that adds less ancestry than this plant may
      // still do, but that pair is found from the partner's side.
      if not draft.is_beaten_by(vacancy.best_case(merit, plant, plant)) { break }
      if not draft.is_beaten_by(vacancy.best_case(merit, plant, partner)) { continue }
      if not has_flower_for(draft.plan, current, partner) { continue }

      fresh = draft.plan.season.cross(plant, partner)
      if make_if_better(edit draft, :cross(current, fresh)) { current = fresh }
    }
  }
}

// A list with one cross taken out, for quickly ruling out others in its place.
type Vacancy {
  // The totals of the crosses that stay.
  totals: Totals,
  // The ancestry that each plant would add as one of the new parents.
  added: List<Int>,
}

fn Vacancy.new(draft: Draft, gone: Cross) -> Vacancy {
  season = draft.plan.season
  kin = draft.kin_without(gone)

  // The cross's parents lose their relatedness to the whole list, and the rest lose theirs to them.
  lost_ancestry = draft.kin_of(gone) + kin[gone.mother] + kin[gone.father]
  Vacancy {
    totals: Totals {
      merit: draft.totals.merit - season.merit(gone),
      ancestry: draft.totals.ancestry - lost_ancestry,
      within_pairs: draft.totals.within_pairs - season.relatedness_of(gone).units,
    },
    added: List.filled_by(
      kin.size,
      plant => 2 * kin[plant] + season.relatedness[plant][plant].units,
    ),
  }
}

// The best totals that a cross of this merit could give, if its parents add as much ancestry as a
// and b do. It gives exactly these if they're unrelated.
fn Vacancy.best_case(self, merit: i128, a: Size, b: Size) -> Totals {
  Totals {
    ..@totals,
    merit: @totals.merit + merit,
    ancestry: @totals.ancestry + @added[a] + @added[b],
  }
}

// The plan would refuse the exchange anyway, but this is much quicker, and the best plants are
// usually spent.
fn has_flower_for(plan: Plan, gone: Cross, plant: Size) -> Bool {
  gone.has(plant) or plan.has_spare_flower(plant)
}

fn improve_partners(edit draft: Draft) {
  claim draft.is_no_worse_than(old draft)

  // It walks a copy, since even a refused exchange may reorder the draft's crosses.
  var crosses = copy draft.plan.new_crosses()
  for i in 0..crosses.size {
    for j in 0..i {
      for exchange in partner_exchanges(draft.plan.season, crosses[i], crosses[j]) {
        if make_if_better(edit draft, exchange) {
          crosses = draft.plan.new_crosses()
          break
        }
      }
    }
  }
}

fn make_if_better(edit draft: Draft, exchange: Exchange) -> Bool {
  proved require is_well_formed(exchange)
  claim draft.is_no_worse_than(old draft)

  draft.is_beaten_by(draft.totals_after(exchange)) and draft.make(exchange)
}
