// Turns lists of crosses into the text that the breeders read.
import time { Date }
import unicode
import ./measures { Measures, is_too_related, measure, quality_of }
import ./plan { Plan, keeps_rules, rules_ignore_order }
import ./plants { Cross, Days, Relatedness, Score }
import ./record { has_entry }
import ./rules { is_made, keeps_pair_rules, may_be_listed }
import ./season { Season }

type Thousandths = Decimal(3)
type TenThousandths = Decimal(4)

table Column  | heading: Str  | alignment: unicode.Align {
  number      | "#"           | :right
  mother      | "Mother"      | :left
  father      | "Father"      | :left
  from        | "From"        | :left
  to          | "To"          | :left
  quality     | "Quality"     | :right
  relatedness | "Relatedness" | :right
  status      | "Status"      | :left
}

// With no record, every cross would have the same status.
fn columns_for(season: Season) -> List<Column> {
  Column.all.filter(column => column != :status or season.has_record)
}

pub fn page(plan: Plan, old_list: [Cross]) -> Text {
  claim result.starts_with(crossing_list(plan)) and result.ends_with(comparison(plan, old_list))
  claim result.size == crossing_list(plan).size + 1 + comparison(plan, old_list).size

  "{crossing_list(plan)}\n{comparison(plan, old_list)}"
}

fn crossing_list(plan: Plan) -> Text {
  claim if plan.crosses.is_empty() {
    result == "Crossing list\nNo crosses.\n"
  } else {
    result == "Crossing list\n" + unicode.format_table(crossing_rows(plan), alignments(plan.season))
  }

  if plan.crosses.is_empty() { return "Crossing list\nNo crosses.\n" }
  "Crossing list\n" + unicode.format_table(crossing_rows(plan), alignments(plan.season))
}

fn alignments(season: Season) -> List<unicode.Align> {
  columns_for(season).map(column => column.alignment)
}

fn crossing_rows(plan: Plan) -> List<List<Text>> {
  // Below the headings, there's one row for each cross, and no other.
  claim result.size == 1 + plan.crosses.size
  claim result[0] == headings_for(plan.season)
  claim every at, cross in in_date_order(plan) { shows(result[at + 1], at + 1, plan.season, cross) }

  by_date = in_date_order(plan)
  headings = columns_for(plan.season).map(column => Text(column.heading))
  [headings] + List.filled_by(by_date.size, at => crossing_row(at + 1, plan.season, by_date[at]))
}

spec fn headings_for(season: Season) -> List<Text> {
  usual: List<Text> = ["#", "Mother", "Father", "From", "To", "Quality", "Relatedness"]
  if season.has_record { usual + ["Status"] } else { usual }
}

// Returns the made crosses and then the others, each in order of their first days.
fn in_date_order(plan: Plan) -> List<Cross> {
  claim is_permutation(result, plan.crosses)
  claim keeps_rules(plan.season, result) by {
    rules_ignore_order(plan.season, plan.crosses, result)
  }

  claim every at in 1..result.size { may_precede(plan.season, result[at - 1], result[at]) }

  sorted = plan.crosses.sorted_by(cross => sort_key(plan.season, cross))
  prove every cross in sorted { keeps_pair_rules(plan.season, cross) }
  sorted
}

// Ties go by the parents' positions, which are in order of score and then of name.
fn sort_key(season: Season, cross: Cross) -> (Bool, Date, Size, Size) {
  claim result.0 != is_made(season, cross) and result.1 == first_day(season, cross)

  (not season.record.says(cross, :made), days_of(season, cross).first, cross.mother, cross.father)
}

spec fn may_precede(season: Season, a: Cross, b: Cross) -> Bool {
  require keeps_pair_rules(season, a), keeps_pair_rules(season, b)

  if is_made(season, a) == is_made(season, b) {
    first_day(season, a) <= first_day(season, b)
  } else {
    is_made(season, a)
  }
}

fn crossing_row(number: Int, season: Season, cross: Cross) -> List<Text> {
  claim shows(result, number, season, cross)

  days = days_of(season, cross)
  columns_for(season).map(column => match column {
    :number => "{number}"
    :mother => season.plants[cross.mother].name
    :father => season.plants[cross.father].name
    :from => "{days.first}"
    :to => "{days.last}"
    :quality => quality_text(quality_of(season, cross))
    :relatedness => relatedness_text(season.relatedness_of(cross))
    :status => Text(season.record.standing(cross).name)
  })
}

spec fn shows(row: [Text], number: Int, season: Season, cross: Cross) -> Bool {
  mother = season.plants.get(cross.mother) else return false
  father = season.plants.get(cross.father) else return false
  row.size == headings_for(season).size
    and row[0].bytes == signed_decimal(number)
    and row[1] == mother.name
    and row[2] == father.name
    and row[3] == "{first_day(season, cross)}"
    and row[4] == "{earlier(mother.flowering.last, father.flowering.last)}"
    and (not season.has_record or row[7] == status_word(season, cross))
}

// The days that --min-days asks for are those that a new cross's row shows, from From to To.
pub proof fn min_days_counts_the_printed_days(season: Season, cross: Cross) {
  require keeps_pair_rules(season, cross), status_word(season, cross) == "new"

  spec to =
    earlier(season.plants[cross.mother].flowering.last, season.plants[cross.father].flowering.last)
  claim may_be_listed(season, cross)
    == (first_day(season, cross).through(to).size >= season.limits.min_days
      and not has_entry(season.record.entries, cross, :barred))
}

spec fn status_word(season: Season, cross: Cross) -> Str {
  if is_made(season, cross) { return "made" }
  if has_entry(season.record.entries, cross, :wanted) { "wanted" } else { "new" }
}

spec fn first_day(season: Season, cross: Cross) -> Date {
  require cross.mother < season.plants.size and cross.father < season.plants.size

  first_shared =
    later(season.plants[cross.mother].flowering.first, season.plants[cross.father].flowering.first)
  if season.today is some(today) and not is_made(season, cross) {
    later(first_shared, today)
  } else {
    first_shared
  }
}

spec fn earlier(a: Date, b: Date) -> Date {
  if a < b { a } else { b }
}

spec fn later(a: Date, b: Date) -> Date {
  if a < b { b } else { a }
}

fn comparison(plan: Plan, old_list: [Cross]) -> Text {
  before = measure(plan.season, old_list)
  after = measure(plan.season, plan.crosses)
  rows: List<List<Text>> = [
    ["Comparison", "Old list", "New list"],
    ["Crosses", "{old_list.size}", "{plan.crosses.size}"],
    compare("Expected quality", before, after, list => quality_text(list.quality)),
    compare("Overall relatedness", before, after, list => relatedness_text(list.overall)),
    compare("Different parents", before, after, list => "{list.parents}"),
    compare("Most crosses of one plant", before, after, list => "{list.most_uses}"),
    compare(
      "Pairs never in flower together",
      before,
      after,
      list => "{list.pairs_flowering_apart}",
    ),
    compare("Plants short of flowers", before, after, list => "{list.plants_short_of_flowers}"),
  ]
  unicode.format_table(rows, [:left, :right, :right])
}

fn compare(
  title: Str,
  before: Measures?,
  after: Measures?,
  show: fn(Measures) -> Text,
) -> List<Text> {
  [title, before.map(list => show(list)) else "-", after.map(list => show(list)) else "-"]
}

// Returns a sentence for each way in which the plan is less than what was asked for.
pub fn shortfalls(plan: Plan) -> List<Text> {
  claim result.size == Int(is_short(plan)) + Int(is_too_related(plan.season, plan.crosses))
  claim if is_short(plan) {
    result[0].starts_with(
      "Found {plan.crosses.size} of the {plan.season.limits.crosses} crosses wanted. "
    )
  }

  claim if is_short(plan) and plan.season.limits.min_days > 1 {
    result[0].ends_with("--min-days weren't considered.")
  }

  claim if is_too_related(plan.season, plan.crosses) {
    result[result.size - 1].starts_with("Found no list this long under the overall limit")
  }

  limits = plan.season.limits
  var sentences = List<Text>()
  if not plan.is_full() {
    var warning = "Found {plan.crosses.size} of the {limits.crosses} crosses wanted. "
      + "Flowering dates, flowers and the pair limit left no room for more."
    if plan.season.record.entries.any(entry => entry.status == :barred) {
      warning.add(" Barred pairs weren't considered.")
    }

    if limits.min_days > 1 {
      warning.add(" Pairs with fewer days than --min-days weren't considered.")
    }

    sentences.push(warning)
  }

  if measure(plan.season, plan.crosses) is some(measures) and measures.overall >= limits.overall {
    limit = limits.overall.text().without_trailing_zeros()
    sentences.push(
      "Found no list this long under the overall limit of {limit}. "
        + "This one, at {relatedness_text(measures.overall)}, is the closest."
    )
  }

  sentences
}

pub spec fn is_short(plan: Plan) -> Bool { plan.crosses.size < plan.season.limits.crosses }

fn days_of(season: Season, cross: Cross) -> Days {
  days = if season.record.says(cross, :made) {
    season.days_for(cross)
  } else {
    season.days_left_for(cross)
  }

  days else panic("a plan's cross has a day to be made on")
}

fn quality_text(quality: Score) -> Text {
  (Thousandths.from_decimal(quality, :half_up) else panic("fewer places always fit")).text()
}

// This rounds down, so that a value just under a limit isn't shown as the limit.
fn relatedness_text(value: Relatedness) -> Text { TenThousandths.units(value.units / 100).text() }
