import ./fixtures { Sketch }
import ./possible { possible_crosses }

test "an exchange is worse than its best case by just the new pair's own relatedness" (
  sketch: Sketch,
) {
  season = sketch.season()
  possible = possible_crosses(season)
  var plan = Plan(season)
  for cross in possible { _ = plan.add(cross) }

  draft = Draft(plan)
  for gone in draft.plan.crosses {
    for fresh in possible {
      best = Vacancy(draft, gone).best_case(season.merit(fresh), fresh.mother, fresh.father)
      related = season.relatedness_of(fresh).units
      expect draft.totals_after(:cross(gone, fresh)) == Totals {
        merit: best.merit,
        ancestry: best.ancestry + 2 * related,
        within_pairs: best.within_pairs + related,
      }
    }
  }
}
