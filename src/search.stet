// Chooses the crosses, by exchanging parents and whole pairs in a first list. With only a few
// candidates, it also tries every list.
import random
import ./anneal { anneal }
import ./best_list { best_list, better, is_best }
import ./draft { Draft, Exchange, is_well_formed, partner_exchanges }
import ./first_list { first_list }
import ./plan { Plan }
import ./plants { Cross }
import ./possible { possible_crosses }
import ./rules { record_fits }
import ./season { Season }

const annealing_steps = 2_000_000

// Six candidates make at most 15 pairs, so there are at most 32,768 lists to try.
const few_candidates = 6

pub fn choose(season: Season, steps: Size = annealing_steps) -> Plan {
  proved require record_fits(season)

  // A plan's rules are about its own season, so that has to be this one.
  claim identical(result.season, season)
  claim if season.plants.size <= 6 { is_best(season, result.crosses) }

  found = search_by_exchanges(season, steps)
  if season.plants.size > few_candidates { return found.plan }

  // The exchanges' list stays unless there's a better one, so ties go the same way at every size.
  better(found, best_list(season)).plan
}

fn search_by_exchanges(season: Season, steps: Size) -> Draft {
  proved require record_fits(season)
  claim identical(result.plan.season, season)

  var rng = random.new(1)  // A fixed seed, so that the same input gives the same list.
  possible = possible_crosses(season)
  start = Draft(first_list(season, possible))
  var draft = anneal(start, possible, steps, edit rng)
  polish(edit draft, possible)
  draft
}

// Makes exchanges that improve the list until there's none left. `possible` is best first.
fn polish(edit draft: Draft, possible: [Cross]) {
  claim draft.is_no_worse_than(old draft)

  var partners = List.filled(draft.plan.season.plants.size, List<u32>())
  for cross in possible {
    partners[cross.mother].push(u32(cross.father))
    partners[cross.father].push(u32(cross.mother))
  }

  loop {
    before = draft.totals
    for cross in copy draft.plan.new_crosses() { improve_cross(edit draft, cross, partners) }
    improve_partners(edit draft)
    if draft.totals == before { return }
  }
}

// `partners` has the plants that each plant may be crossed with, best first.
fn improve_cross(edit draft: Draft, cross: Cross, partners: [List<u32>]) {
  claim draft.is_no_worse_than(old draft)

  vacancy = draft.vacancy(cross)
  var current = cross
  for plant in 0..partners.size {
    if not has_flower_for(draft.plan, current, plant) { continue }
    for partner in partners[plant] {
      merit = draft.plan.season.merit(Cross { mother: plant, father: partner })

      // The later partners have no more merit. One that adds less ancestry than this plant may
      // still do, but that pair is found from the partner's side.
      if not draft.is_beaten_by(vacancy.best_case(merit, plant, plant)) { break }
      if not draft.is_beaten_by(vacancy.best_case(merit, plant, partner)) { continue }
      if not has_flower_for(draft.plan, current, partner) { continue }

      fresh = draft.plan.season.cross(plant, partner)
      if make_if_better(edit draft, :cross(current, fresh)) { current = fresh }
    }
  }
}

// The plan would refuse the exchange anyway, but this is much quicker, and the best plants are
// usually spent.
fn has_flower_for(plan: Plan, gone: Cross, plant: Size) -> Bool {
  gone.has(plant) or plan.has_spare_flower(plant)
}

fn improve_partners(edit draft: Draft) {
  claim draft.is_no_worse_than(old draft)

  // It walks a copy, since even a refused exchange may reorder the draft's crosses.
  var crosses = copy draft.plan.new_crosses()
  for i in 0..crosses.size {
    for j in 0..i {
      for exchange in partner_exchanges(draft.plan.season, crosses[i], crosses[j]) {
        if make_if_better(edit draft, exchange) {
          crosses = draft.plan.new_crosses()
          break
        }
      }
    }
  }
}

fn make_if_better(edit draft: Draft, exchange: Exchange) -> Bool {
  proved require is_well_formed(exchange)
  claim draft.is_no_worse_than(old draft)

  draft.is_beaten_by(draft.totals_after(exchange)) and draft.make(exchange)
}
