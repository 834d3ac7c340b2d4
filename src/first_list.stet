// Makes the list that the search starts from, with as many of the wanted crosses as it can fit.
import random
import ./plan { Plan }
import ./season { Cross, Season }

// Enough for a spare flower to wander many times along a list of a few dozen crosses.
const shuffles = 200_000

// `possible` is the season's possible crosses, best first.
pub fn first_list(season: Season, possible: [Cross], edit rng: random.Rng) -> Plan {
  claim identical(result.season, season)

  var plan = Plan(season)
  for cross in possible { _ = plan.add(cross) }
  if not plan.is_full() { make_room(edit plan, possible, edit rng) }
  plan
}

// Taking the best crosses first can spend the flowers of the only partner that another plant has.
// So this keeps breaking up a cross and offering its parents other partners. The list grows if both
// find one. If just one does, the spare flower has moved to another plant, which may help later.
fn make_room(edit plan: Plan, possible: [Cross], edit rng: random.Rng) {
  var partners = List.filled(plan.season.plants.size, List<Size>())
  for cross in possible {
    partners[cross.mother].push(cross.father)
    partners[cross.father].push(cross.mother)
  }

  for _ in 0..shuffles {
    if plan.is_full() or plan.crosses.size == possible.size { return }

    broken = plan.remove(rng.below(plan.crosses.size))
    (a, b) = if rng.chance(0.5) {
      (broken.mother, broken.father)
    } else {
      (broken.father, broken.mother)
    }

    pair_with_another(edit plan, a, partners[a], b, edit rng)
    pair_with_another(edit plan, b, partners[b], a, edit rng)
    _ = plan.add(broken)  // This is refused only if another cross has taken its place.
  }
}

fn pair_with_another(
  edit plan: Plan,
  plant: Size,
  partners: [Size],
  former: Size,
  edit rng: random.Rng,
) {
  start = rng.below(partners.size)
  for offset in 0..partners.size {
    partner = partners[(start + offset) % partners.size]
    if partner == former or not plan.has_spare_flower(partner) { continue }
    if plan.add(plan.season.cross(plant, partner)) { return }
  }
}
