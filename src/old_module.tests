// These tests call the real Python module, unless they set its answer.
import ./fixtures { cross, march, plant, season_of }
import ./plants { Score }

fn lineage(name: Str, mother: Str? = none, father: Str? = none) -> Lineage {
  Lineage { name, mother, father }
}

fn between(a: Str, b: Str) -> Relatedness {
  // Offspring come before their parents here, as they may in a file.
  family_tree = [
    lineage("inbred", "sister", "brother"),
    lineage("selfed", "A", "A"),
    lineage("niece", "sister", "C"),
    lineage("cousin", "brother", "D"),
    lineage("sister", "A", "B"),
    lineage("brother", "B", "A"),
    lineage("half", none, "A"),
    lineage("A"),
    lineage("B"),
    lineage("C"),
    lineage("D"),
  ]
  relatedness(family_tree, [a, b])[0][1]
}

test "relatedness has the textbook values" {
  expect between("A", "B") == 0
  expect between("A", "sister") == 0.5
  expect between("sister", "brother") == 0.5
  expect between("sister", "half") == 0.25
  expect between("niece", "cousin") == 0.125
  expect between("inbred", "inbred") == 1.25
  expect between("selfed", "selfed") == 1.5
  expect between("selfed", "A") == 1
}

// The chance that a gene drawn from each plant is the same by descent. Parents have lower numbers.
fn kinship(parents: [(Int?, Int?)], first: Int?, second: Int?) -> F64 {
  a = first else return 0.0
  b = second else return 0.0
  (mother, father) = parents[max(a, b)]
  if a == b { return (1.0 + kinship(parents, mother, father)) / 2.0 }
  (kinship(parents, mother, min(a, b)) + kinship(parents, father, min(a, b))) / 2.0
}

test "relatedness is twice the kinship, in any family tree" (picks: [(u8?, u8?); 8]) {
  var parents: List<(Int?, Int?)> = [(none, none)]
  for (mother, father) in picks {
    size = parents.size
    parents.push((mother.map(pick => Int(pick) % size), father.map(pick => Int(pick) % size)))
  }

  family_tree = List.filled_by(parents.size, at => Lineage {
    name: "{at}",
    mother: parents[at].0.map(parent => "{parent}"),
    father: parents[at].1.map(parent => "{parent}"),
  })

  rows = relatedness(family_tree.reversed(), ["4", "5", "6", "7", "8"])
  for a in 0..5 {
    for b in 0..5 {
      expect F64(rows[a][b].units) == (2e6 * kinship(parents, a + 4, b + 4)).floor()
    }
  }
}

test "a plant that's its own ancestor is refused" {
  expect relatedness([lineage("A", "A")], []) fails AncestryLoop { names: ["A", "A"] }
  expect relatedness(
    [lineage("A", "B"), lineage("B", "C"), lineage("C", none, "A")],
    ["A"],
  ) fails AncestryLoop { names: ["A", "C", "B", "A"] }
}

test "an answer that can't be a table of relatedness is refused" {
  answers: List<List<List<u32>>> = [
    [[9, 0]],
    [[9, 0], [0]],
    [[9, 1], [2, 9]],
    [[2_000_001, 0], [0, 9]],
  ]
  OldModule.relatedness.answer_next(answers[each(0..4)])
  expect relatedness([lineage("A"), lineage("B")], ["A", "B"]) fails BadAnswer {}
}

fn champion_and_others(crosses: Size, overall: Relatedness) -> Season {
  champion = plant("champion", 20, flowers: 1, flowering: march(1, 1))
  others = List.filled_by(4, at => plant("P{at}", Score.units(9 - at), flowering: march(2, 9)))
  season_of([champion] + others, crosses, [(0, 1, 0.25)], overall)
}

test "the old list keeps crossing the champion, whatever its flowers, but not with a relative" {
  expect old_list(champion_and_others(3, 2)) == [cross(2, 0), cross(3, 0), cross(4, 0)]
}

test "the old list stops at the diversity limit" {
  // Its third cross would make the overall relatedness 12/36.
  expect old_list(champion_and_others(3, 0.333333)).size == 2
  expect old_list(champion_and_others(3, 0.333334)).size == 3
}

test "the old list stops exactly at a diversity limit that a float can't hold" {
  // Of five crosses wanted, the third would make it 14/100, and as floats 0.14 * 100 is above 14.
  plants = [plant("champion", 20), plant("A", 9), plant("B", 8), plant("C", 7)]
  expect old_list(season_of(plants, 5, [(1, 2, 0.5), (1, 3, 0.5)], 0.14)).size == 2
  expect old_list(season_of(plants, 5, [(1, 2, 0.5), (1, 3, 0.5)], 0.140001)).size == 3
}

test "an old list with a plant that doesn't exist is refused" {
  OldModule.select.answer_next([(0, 5)])
  expect old_list(champion_and_others(3, 2)) fails BadAnswer {}
}
