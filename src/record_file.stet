// Reads the breeders' CSV record of crosses, and checks it against the season.
import io
import ./plant_names { plant_key }
import ./plants { Cross, Plant }
import ./record { Entry, Record, Status }
import ./rules { may_be_listed, record_fits }
import ./season { CrossCount, Season }
import ./sheet { Cells, Mistake, cell, mistake }

const columns: List<Text> = ["mother", "father", "status"]

pub type BadRecord =
  | unreadable(io.Error)
  | bad_line(Mistake)
  | too_few_flowers(plant: Plant, needed: Int)
  | too_many_crosses(made_or_wanted: Size, limit: CrossCount)

BadRecord is Shown {
  fn text(self) -> Text {
    problem: Text = match self {
      :unreadable(error) => error.unquoted()
      :bad_line(found) => "{found}"
      :too_few_flowers(plant, needed) =>
        "{plant.name} needs {needed.with_noun("flower", "flowers")}, but has {plant.flowers}"
      :too_many_crosses(count, limit) =>
        "{count} crosses are made or wanted, but --crosses is {limit}"
    }

    "in the record, {problem}"
  }
}

pub fn parse(text: Str, candidates: [Plant]) -> Record {
  var positions = Map<Text, Size>()
  for at, plant in candidates { positions[plant_key(plant.name)] = at }

  entries = sheet.read_rows(text, columns, cells => read_entry(cells, positions)) catch e {
    fail BadRecord.bad_line(e)
  }

  Record(entries)
}

fn read_entry(cells: Cells, positions: Map<Text, Size>) -> Entry {
  mother = find_candidate(cells, "mother", positions)
  father = find_candidate(cells, "father", positions)
  if mother == father {
    fail mistake(cells, "{filled_cell(cells, "mother")} is paired with itself")
  }

  word = filled_cell(cells, "status")
  status = Status.from_name(word.lower_ascii())
    else fail mistake(cells, "status should be made, failed, wanted or barred, not \"{word}\"")
  Entry { line: cells.line, cross: Cross { mother, father }, status }
}

fn find_candidate(cells: Cells, column: Str, positions: Map<Text, Size>) -> Size {
  name = filled_cell(cells, column)
  positions.get(plant_key(name)) else fail mistake(cells, "{name} isn't a candidate")
}

fn filled_cell(cells: Cells, column: Str) -> Text {
  cell(cells, column) else fail mistake(cells, "{column} is empty")
}

// Refuses a record that no list could be built around.
pub fn check(season: Season) {
  claim succeeds == record_fits(season)

  for entry in season.record.entries {
    if broken_rule(season, entry) is some(problem) {
      mother = season.plants[entry.cross.mother].name
      father = season.plants[entry.cross.father].name
      fail BadRecord.bad_line(Mistake {
        line: entry.line,
        problem: "{mother} and {father} {problem}",
      })
    }
  }

  taken = season.record.flowers_taken(season.plants.size)
  for at, plant in season.plants {
    if taken[at] > plant.flowers { fail BadRecord.too_few_flowers(plant, taken[at]) }
  }

  fixed = season.record.fixed.size
  if fixed > season.limits.crosses {
    fail BadRecord.too_many_crosses(fixed, season.limits.crosses)
  }
}

// Returns the rest of a sentence that begins with the two plants.
fn broken_rule(season: Season, entry: Entry) -> Text? {
  proved require season.record.entries.has(entry)
  claim (result is none)
    == (entry.status is :failed | :barred or may_be_listed(season, entry.cross))

  cross = entry.cross
  if entry.status is :failed | :barred { return none }
  if season.days_for(cross) is none { return "never flower together" }
  if season.relatedness_of(cross) >= season.limits.pair { return "aren't under the pair limit" }

  if season.record.says(cross, :made) { return none }
  if season.record.says(cross, :barred) { return "are wanted, but also barred" }
  if season.days_left_for(cross) is none { return "are wanted, but their shared days have passed" }
  none
}
