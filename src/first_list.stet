// Makes the list that the search starts from, which is as near to full as the rules allow.
import graph
import ./plan { Plan }
import ./plants { Cross }
import ./rules { record_fits }
import ./season { Season }

// `possible` is the season's possible crosses, best first.
pub fn first_list(season: Season, possible: [Cross]) -> Plan {
  proved require record_fits(season)
  claim identical(result.season, season)

  // Taking the best crosses first can spend the flowers of the only partner that another plant has.
  best_first = plan_from(season, possible)
  if best_first.is_full() { best_first } else { plan_from(season, longest_list(season, possible)) }
}

// Takes each of the crosses that still fits.
fn plan_from(season: Season, crosses: [Cross]) -> Plan {
  proved require record_fits(season)
  claim identical(result.season, season)

  var plan = Plan(season)
  for cross in crosses { _ = plan.add(cross) }
  plan
}

// Returns as many of the possible crosses as there are flowers for, in the same order.
//
// It's a maximum matching, in a graph with a node for each flower and two for each cross. A cross's
// two ends are joined to each other, and each to one parent's flowers. A cross that's picked
// matches both ends to flowers, which counts twice. Any other counts once, since its ends can match
// each other. So the largest matching picks the most crosses.
fn longest_list(season: Season, possible: [Cross]) -> List<Cross> {
  var edges = List<(Int, Int)>(), ends_by_plant = List.filled(season.plants.size, List<Int>())
  for at, cross in possible {
    edges.push((2 * at, 2 * at + 1))
    ends_by_plant[cross.mother].push(2 * at)
    ends_by_plant[cross.father].push(2 * at + 1)
  }

  flowers = season.free_flowers()
  first_flower = 2 * possible.size
  var nodes = first_flower
  for plant, ends in ends_by_plant {
    for _ in 0..min(flowers[plant], ends.size) {
      for end in ends { edges.push((end, nodes)) }
      nodes += 1
    }
  }

  network = graph.Network.undirected(nodes, edges) else panic("a season's graph is far smaller")
  has_flower = network.maximum_matching().map(mate => mate is some(node) and node >= first_flower)
  var picked = List<Cross>()
  for at, cross in possible {
    if has_flower[2 * at] and has_flower[2 * at + 1] { picked.push(cross) }
  }

  picked
}
