import ./fixtures { Sketch }
import ./measures { measure }
import ./possible { possible_crosses }

test "the running totals agree with the list after any exchanges" (
  sketch: Sketch,
  steps: List<(u8, u8, Bool)>,
) {
  season = sketch.season()
  possible = possible_crosses(season)
  var plan = Plan(season)
  for cross in possible { _ = plan.add(cross) }
  size = plan.crosses.size
  if size == 0 { return }

  var draft = Draft(plan)
  for (first, second, swaps_partners) in steps {
    gone = draft.plan.crosses[Int(first) % size]
    other = draft.plan.crosses[Int(second) % size]
    _ = draft.make(
      if swaps_partners and gone != other {
        partner_exchanges(season, gone, other)[second % 2]
      } else {
        :cross(gone, possible[Int(second) % possible.size])
      }
    )

    expect draft.plan.crosses.size == size
    expect draft.totals == Draft(draft.plan).totals
    measures = measure(season, draft.plan.crosses) else panic("the list isn't empty")
    expect (draft.excess(draft.totals) == 0) == (measures.overall < season.limits.overall)
  }
}
