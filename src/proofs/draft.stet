// How a list's totals change with its crosses.
part of draft

pub proof fn totals_ignore_order(season: Season, a: [Cross], b: [Cross]) {
  require is_permutation(a, b)
  claim total_merit(season, a) == total_merit(season, b)
  claim total_within_pairs(season, a) == total_within_pairs(season, b)
  claim every plant: Int { total_kin(season, a, plant) == total_kin(season, b, plant) }
  claim total_ancestry(season, a) == total_ancestry(season, b)
}

proof fn relatedness_is_mutual(season: Season) {
  claim every a: Int {
    every b: Int { related(season, a, b) == related(season, b, a) }
  }
}

pub proof fn ancestry_with_one_more(season: Season, crosses: [Cross], last: Cross) {
  claim total_ancestry(season, crosses + [last])
    == total_ancestry(season, crosses)
      + 2 * (total_kin(season, crosses, last.mother) + total_kin(season, crosses, last.father))
      + total_ancestry(season, [last])

  relatedness_is_mutual(season)
  prove every plant: Int {
    total_kin(season, crosses + [last], plant)
      == total_kin(season, crosses, plant)
        + related(season, last.mother, plant)
        + related(season, last.father, plant)
  }

  prove crosses.sum(
    cross => total_kin(season, crosses + [last], cross.mother)
      + total_kin(season, crosses + [last], cross.father)
  )
    == total_ancestry(season, crosses)
      + total_kin(season, crosses, last.mother)
      + total_kin(season, crosses, last.father)
}

proof fn totals_after_cross(
  season: Season,
  before: [Cross],
  after: [Cross],
  gone: Cross,
  fresh: Cross,
) {
  require is_permutation(after + [gone], before + [fresh])
  claim total_merit(season, after + [gone]) == total_merit(season, before + [fresh])
  claim total_within_pairs(season, after + [gone]) == total_within_pairs(season, before + [fresh])
  claim every plant: Int {
    total_kin(season, after, plant)
      == total_kin(season, before, plant)
        + total_kin(season, [fresh], plant)
        - total_kin(season, [gone], plant)
  }

  claim total_ancestry(season, after)
    == total_ancestry(season, before) + ancestry_gained(season, before, gone, fresh)

  totals_ignore_order(season, after + [gone], before + [fresh])
  ancestry_with_one_more(season, after, gone)
  ancestry_with_one_more(season, before, fresh)
}

proof fn totals_after_partners(
  season: Season,
  before: [Cross],
  after: [Cross],
  gone: [Cross; 2],
  fresh: [Cross; 2],
) {
  require is_permutation(after + gone[..], before + fresh[..]),
    is_well_formed(:partners(gone, fresh))
  claim total_merit(season, after) == total_merit(season, before)
  claim total_within_pairs(season, after + gone[..])
    == total_within_pairs(season, before + fresh[..])
  claim every plant: Int {
    total_kin(season, after, plant) == total_kin(season, before, plant)
  }

  claim total_ancestry(season, after) == total_ancestry(season, before)

  totals_ignore_order(season, after + gone[..], before + fresh[..])
  same_parents_same_sum(before, after, gone, fresh, parent => score_of(season, parent))
  prove every plant: Int {
    total_kin(season, after, plant) == total_kin(season, before, plant)
  } by {
    same_parents_same_sum(before, after, gone, fresh, parent => related(season, plant, parent))
  }

  same_parents_same_sum(before, after, gone, fresh, parent => total_kin(season, before, parent))
}

proof fn same_parents_same_sum(
  before: [Cross],
  after: [Cross],
  gone: [Cross; 2],
  fresh: [Cross; 2],
  value: fn(Int) -> Int,
) {
  require is_permutation(after + gone[..], before + fresh[..]),
    is_well_formed(:partners(gone, fresh))
  claim after.sum(cross => value(cross.mother) + value(cross.father))
    == before.sum(cross => value(cross.mother) + value(cross.father))

  permutation_sum(
    after + gone[..],
    before + fresh[..],
    cross => value(cross.mother) + value(cross.father),
  )
  permutation_sum(parents_of(gone), parents_of(fresh), parent => value(parent))
}
