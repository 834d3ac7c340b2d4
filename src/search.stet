// Chooses the crosses, by exchanging parents and whole pairs in a first list. With only a few
// candidates, it also tries every list.
import random
import ./anneal { anneal }
import ./best_list { best_list, better, is_best }
import ./draft { Draft }
import ./first_list { first_list }
import ./plan { Plan }
import ./polish { polish }
import ./possible { possible_crosses }
import ./rules { record_fits }
import ./season { Season }

const annealing_steps = 2_000_000

// Six candidates make at most 15 pairs, so there are at most 32,768 lists to try.
const few_candidates = 6

pub fn choose(season: Season, steps: Size = annealing_steps) -> Plan {
  proved require record_fits(season)

  // A plan's rules are about its own season, so that has to be this one.
  claim identical(result.season, season)
  claim if season.plants.size <= 6 { is_best(season, result.crosses) }

  found = search_by_exchanges(season, steps)
  if season.plants.size > few_candidates { return found.plan }

  // The exchanges' list stays unless there's a better one, so ties go the same way at every size.
  better(found, best_list(season)).plan
}

fn search_by_exchanges(season: Season, steps: Size) -> Draft {
  proved require record_fits(season)
  claim identical(result.plan.season, season)

  var rng = random.new(1)  // A fixed seed, so that the same input gives the same list.
  possible = possible_crosses(season)
  start = Draft(first_list(season, possible))
  var draft = anneal(start, possible, steps, edit rng)
  polish(edit draft, possible)
  draft
}
