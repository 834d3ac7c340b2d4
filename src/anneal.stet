// Simulated annealing. At the overall limit, a better parent often fits only if another cross gives
// something up first, so this also makes exchanges that lose a little, less often as it cools.
import random
import ./draft { Draft, Exchange, partner_exchanges }
import ./plants { Cross }

// Temperatures and prices are in units of the gap between the best and worst cross, so that the
// scale of the scores doesn't matter.
const first_temperature = 0.2
const last_temperature = 0.0005
const lowest_price = 0.001
const highest_price = 1000.0
const price_step = 1.001

// Returns the best draft that it came across. `possible` is best first.
pub fn anneal(take start: Draft, possible: [Cross], steps: Size, edit rng: random.Rng) -> Draft {
  claim result.is_no_worse_than(old start)

  if start.plan.new_crosses().is_empty() { return start }

  season = start.plan.season
  gap = F64(max(season.merit(possible[0]) - season.merit(possible[possible.size - 1]), 1))

  // At this scale, a parent costs about its mean relatedness to the other parents.
  ancestry_unit = 4e6 * F64(start.plan.crosses.size)
  cooling = (last_temperature / first_temperature).pow(1.0 / F64(steps))

  var draft = start, best = start, temperature = first_temperature, price = 1.0
  for _ in 0..steps {
    temperature *= cooling

    // The price of shared ancestry rises while the list is over the limit and falls while it's
    // under, which keeps the search near the limit, where the best lists are.
    price = if draft.excess(draft.totals) > 0 { price * price_step } else { price / price_step }
    price = price.clamp(lowest_price, highest_price)

    exchange = propose(draft, possible, edit rng) else continue
    after = draft.totals_after(exchange)
    loss = F64(draft.totals.merit - after.merit) / gap
      + price * F64(after.ancestry - draft.totals.ancestry) / ancestry_unit

    // A high price would freeze the search, so the temperature rises with it.
    if loss > 0.0 and not rng.chance((-loss / (temperature * (1.0 + price))).exp()) { continue }
    if draft.make(exchange) and best.is_beaten_by(draft.totals) { best = draft }
  }

  best
}

// Picks an exchange at random, which the plan may yet refuse.
fn propose(draft: Draft, possible: [Cross], edit rng: random.Rng) -> Exchange? {
  season = draft.plan.season
  gone = try rng.choice(draft.plan.new_crosses())
  match rng.below(4) {
    0 => :cross(gone, season.cross(gone.mother, rng.below(season.plants.size)))
    1 => :cross(gone, season.cross(gone.father, rng.below(season.plants.size)))
    // Drawing twice favors the better pairs.
    2 => :cross(gone, possible[rng.below(1 + rng.below(possible.size))])
    else => {
      other = try rng.choice(draft.plan.new_crosses())
      if other == gone { none } else { partner_exchanges(season, gone, other)[rng.below(2)] }
    }
  }
}
