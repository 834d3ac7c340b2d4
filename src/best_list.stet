// The best of all the lists that keep the rules.
import ./measures { is_too_related, total_ancestry, total_merit }
import ./plan { keeps_rules }
import ./season { Cross, Season }

// No list that has the made and wanted crosses, and keeps the rules, ranks before this one.
pub spec fn is_best(season: Season, crosses: [Cross]) -> Bool {
  every others: List<Cross> {
    if keeps_rules(season, season.record.fixed + others) {
      rank(season, crosses) <= rank(season, season.record.fixed + others)
    }
  }
}

// Lower is better: the most crosses, then under the overall limit or nearest to it, then the
// highest quality, and then the lowest overall relatedness.
spec fn rank(season: Season, crosses: [Cross]) -> (Int, Int, Int, Int) {
  ancestry = total_ancestry(season, crosses)
  (
    -crosses.size,
    if is_too_related(season, crosses) { ancestry } else { 0 },
    -total_merit(season, crosses),
    ancestry,
  )
}
