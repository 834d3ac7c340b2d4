// Finds the best of all the lists that keep the rules, by trying each of them.
part proofs/best_list

import ./draft { Draft, ancestry_with_one_more, totals_ignore_order }
import ./measures { is_too_related, total_ancestry, total_merit }
import ./plan { Plan, keeps_rules }
import ./plants { Cross }
import ./possible { possible_crosses }
import ./record { Status, has_entry }
import ./rules { may_be_chosen, may_be_listed, record_fits }
import ./season { Season }

// No list that has the made and wanted crosses, and keeps the rules, ranks before this one.
pub spec fn is_best(season: Season, crosses: [Cross]) -> Bool {
  every others: List<Cross> {
    if keeps_rules(season, season.record.fixed + others) {
      rank(season, crosses) <= rank(season, season.record.fixed + others)
    }
  }
}

// Lower is better: the most crosses, then under the overall limit or nearest to it, then the
// highest quality, and then the lowest overall relatedness.
spec fn rank(season: Season, crosses: [Cross]) -> (Int, Int, Int, Int) {
  ancestry = total_ancestry(season, crosses)
  (
    -crosses.size,
    if is_too_related(season, crosses) { ancestry } else { 0 },
    -total_merit(season, crosses),
    ancestry,
  )
}

pub fn best_list(season: Season) -> Draft {
  proved require record_fits(season)
  claim identical(result.plan.season, season)
  claim is_best(season, result.plan.crosses)

  possible = possible_crosses(season)
  proof only_possible_crosses_fit(season, possible)
  best_extension(Plan(season), possible)
}

// Returns the best list that adds some of `options` to the plan, or none of them.
fn best_extension(take plan: Plan, options: [Cross]) -> Draft {
  claim identical(result.plan.season, old plan.season)
  claim beats_extensions(old plan.season, result.plan.crosses, old plan.crosses, options)

  spec start = plan.crosses
  cross = options.first() else {
    proof nothing_to_add(plan.season, start, options)
    return Draft(plan)
  }

  var best = best_extension(copy plan, options[1..])
  if plan.add(cross) { best = better(best_extension(plan, options[1..]), best) }
  proof either_way(best.plan.season, best.plan.crosses, start, options)
  best
}

// Returns the first if they're as good as each other.
pub fn better(take first: Draft, take second: Draft) -> Draft {
  proved require identical(first.plan.season, second.plan.season)
  claim identical(result.plan.season, old first.plan.season)
  claim rank(result.plan.season, result.plan.crosses)
    <= rank(result.plan.season, old first.plan.crosses)
  claim rank(result.plan.season, result.plan.crosses)
    <= rank(result.plan.season, old second.plan.crosses)

  proof beating_follows_rank(first, second)
  more_crosses = second.plan.crosses.size - first.plan.crosses.size
  if more_crosses > 0 or more_crosses == 0 and first.is_beaten_by(second.totals) {
    second
  } else {
    first
  }
}

spec fn are_among(crosses: [Cross], options: [Cross]) -> Bool {
  every cross in crosses {
    any option in options { option.is_same_pair(cross) }
  }
}

// No list that adds some of `options` to `start`, and keeps the rules, ranks before `crosses`.
spec fn beats_extensions(
  season: Season,
  crosses: [Cross],
  start: [Cross],
  options: [Cross],
) -> Bool {
  every others: List<Cross> {
    if keeps_rules(season, start + others) and are_among(others, options) {
      rank(season, crosses) <= rank(season, start + others)
    }
  }
}
