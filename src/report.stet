// Turns lists of crosses into the text that the breeders read.
import unicode
import ./measures { Measures, measure, quality_of }
import ./plan { Plan }
import ./season { Cross, Days, Relatedness, Score, Season }

type Thousandths = Decimal(3)
type TenThousandths = Decimal(4)

// The crosses are in the order in which they can first be made.
pub fn crossing_list(plan: Plan) -> Text {
  if plan.crosses.is_empty() { return "Crossing list\nNo crosses.\n" }

  season = plan.season
  var rows: List<List<Text>> = [["#", "Mother", "Father", "From", "To", "Quality", "Relatedness"]]
  by_date =
    plan.crosses.sorted_by(cross => (days_of(season, cross).first, cross.mother, cross.father))
  for at, cross in by_date {
    days = days_of(season, cross)
    rows.push([
      "{at + 1}",
      season.plants[cross.mother].name,
      season.plants[cross.father].name,
      "{days.first}",
      "{days.last}",
      quality_text(quality_of(season, cross)),
      relatedness_text(season.relatedness_of(cross)),
    ])
  }

  "Crossing list\n"
    + unicode.format_table(rows, [:right, :left, :left, :left, :left, :right, :right])
}

pub fn comparison(plan: Plan, old_list: [Cross]) -> Text {
  before = measure(plan.season, old_list)
  after = measure(plan.season, plan.crosses)
  rows: List<List<Text>> = [
    ["Comparison", "Old list", "New list"],
    ["Crosses", "{old_list.size}", "{plan.crosses.size}"],
    compare("Expected quality", before, after, list => quality_text(list.quality)),
    compare("Overall relatedness", before, after, list => relatedness_text(list.overall)),
    compare("Different parents", before, after, list => "{list.parents}"),
    compare("Most crosses of one plant", before, after, list => "{list.most_uses}"),
    compare(
      "Pairs never in flower together",
      before,
      after,
      list => "{list.pairs_flowering_apart}",
    ),
    compare("Plants short of flowers", before, after, list => "{list.plants_short_of_flowers}"),
  ]
  unicode.format_table(rows, [:left, :right, :right])
}

fn compare(
  title: Str,
  before: Measures?,
  after: Measures?,
  show: fn(Measures) -> Text,
) -> List<Text> {
  [title, before.map(list => show(list)) else "-", after.map(list => show(list)) else "-"]
}

// Returns a sentence for each way in which the plan is less than what was asked for.
pub fn shortfalls(plan: Plan) -> List<Text> {
  limits = plan.season.limits
  var sentences = List<Text>()
  if not plan.is_full() {
    sentences.push(
      "Found {plan.crosses.size} of the {limits.crosses} crosses wanted. "
        + "Flowering dates, flowers and the pair limit left no room for more."
    )
  }

  if measure(plan.season, plan.crosses) is some(measures) and measures.overall >= limits.overall {
    limit = limits.overall.text().without_trailing_zeros()
    sentences.push(
      "Found no list this long under the overall limit of {limit}. "
        + "This one, at {relatedness_text(measures.overall)}, is the closest."
    )
  }

  sentences
}

fn days_of(season: Season, cross: Cross) -> Days {
  season.days_for(cross) else panic("the plants in a plan's cross flower together")
}

fn quality_text(quality: Score) -> Text {
  (Thousandths.from_decimal(quality, :half_up) else panic("fewer places always fit")).text()
}

// This rounds down, so that a value just under a limit isn't shown as the limit.
fn relatedness_text(value: Relatedness) -> Text { TenThousandths.units(value.units / 100).text() }
