// Why trying each possible cross in one order, and one way round, covers every list.
part of best_list

proof fn only_possible_crosses_fit(season: Season, possible: [Cross]) {
  require every cross: Cross {
    if may_be_chosen(season, cross) {
      any listed in possible { listed.is_same_pair(cross) }
    }
  }

  claim every others: List<Cross> {
    if keeps_rules(season, season.record.fixed + others) { are_among(others, possible) }
  } by {
    prove every at in 0..others.size { may_be_chosen(season, others[at]) } by {
      new_cross_is_possible(season, others, at)
    }
  }
}

proof fn new_cross_is_possible(season: Season, others: [Cross], at: Int) {
  require keeps_rules(season, season.record.fixed + others), 0 <= at < others.size
  claim may_be_chosen(season, others[at])

  spec fixed = season.record.fixed
  spec cross = others[at]
  prove (fixed + others)[fixed.size + at] == cross
  prove not has_entry(season.record.entries, cross, :made)
  prove not has_entry(season.record.entries, cross, :wanted)
  prove fixed + others == fixed + others[..at] + [cross] + others[at + 1..]
  prove may_be_listed(season, cross)
}

proof fn order_is_ignored(season: Season, a: [Cross], b: [Cross]) {
  require is_permutation(a, b), keeps_rules(season, a)
  claim keeps_rules(season, b) and rank(season, a) == rank(season, b)

  totals_ignore_order(season, a, b)
}

proof fn direction_is_ignored(season: Season, crosses: [Cross], a: Cross, b: Cross) {
  require a.is_same_pair(b), keeps_rules(season, crosses + [a])
  claim keeps_rules(season, crosses + [b])
  claim rank(season, crosses + [a]) == rank(season, crosses + [b])

  ancestry_with_one_more(season, crosses, a)
  ancestry_with_one_more(season, crosses, b)
  prove every status: Status {
    has_entry(season.record.entries, a, status) == has_entry(season.record.entries, b, status)
  }

  prove may_be_listed(season, a)
  prove may_be_listed(season, b)
  prove total_ancestry(season, [a]) == total_ancestry(season, [b])
}

proof fn bring_forward(season: Season, start: [Cross], others: [Cross], at: Int, cross: Cross) {
  require keeps_rules(season, start + others), 0 <= at < others.size, cross.is_same_pair(others[at])
  claim keeps_rules(season, start + [cross] + others.without(at))
  claim rank(season, start + [cross] + others.without(at)) == rank(season, start + others)
  claim keeps_rules(season, start + [cross])
  claim every other in others.without(at) { not cross.is_same_pair(other) }

  spec rest = others.without(at)
  order_is_ignored(season, start + others, start + rest + [others[at]])
  direction_is_ignored(season, start + rest, others[at], cross)
  order_is_ignored(season, start + rest + [cross], start + [cross] + rest)
}

proof fn nothing_to_add(season: Season, start: [Cross], options: [Cross]) {
  require options.is_empty()
  claim beats_extensions(season, start, start, options)

  prove every others: List<Cross> {
    if are_among(others, options) { start + others == start }
  }
}

// A list either has the first option or doesn't.
proof fn either_way(season: Season, best: [Cross], start: [Cross], options: [Cross]) {
  require not options.is_empty(), beats_extensions(season, best, start, options[1..])
  require if keeps_rules(season, start + [options[0]]) {
    beats_extensions(season, best, start + [options[0]], options[1..])
  }

  claim beats_extensions(season, best, start, options)

  prove every others: List<Cross> {
    if keeps_rules(season, start + others) and are_among(others, options) {
      rank(season, best) <= rank(season, start + others)
    }
  } by {
    if others.find_where(other => options[0].is_same_pair(other)) is some(at) {
      bring_forward(season, start, others, at, options[0])
      prove are_among(others.without(at), options[1..])
    }
  }
}

proof fn beating_follows_rank(a: Draft, b: Draft) {
  require identical(a.plan.season, b.plan.season)

  spec season = a.plan.season
  claim if a.plan.crosses.size == b.plan.crosses.size {
    if a.is_beaten_by(b.totals) {
      rank(season, b.plan.crosses) <= rank(season, a.plan.crosses)
    } else {
      rank(season, a.plan.crosses) <= rank(season, b.plan.crosses)
    }
  }

  if a.plan.crosses.size == b.plan.crosses.size and not a.plan.crosses.is_empty() {
    ancestry_is_never_negative(season, a.plan.crosses)
    ancestry_is_never_negative(season, b.plan.crosses)
    prove a.excess(b.totals) == b.excess(b.totals)
    prove (a.excess(a.totals) > 0) == is_too_related(season, a.plan.crosses)
    prove (b.excess(b.totals) > 0) == is_too_related(season, b.plan.crosses)
  }
}

proof fn ancestry_is_never_negative(season: Season, crosses: [Cross]) {
  claim total_ancestry(season, crosses) >= 0
}
