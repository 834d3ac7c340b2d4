// Reads the breeders' CSV file, which has a row for each candidate and each ancestor.
import time { Date }
import ./plant_names { plant_key }
import ./plants { Days, Plant, Score }
import ./sheet { Cells, Mistake, cell, mistake }

// One plant's place in the family tree. A parent is none if it's unknown.
pub data Lineage { name: Text, mother: Text?, father: Text? }

pub data PlantFile {
  // The highest score first, and then by name. Season.cross, report.sort_key and the search all
  // break ties by position, so this is what keeps the order of the file's rows from mattering.
  candidates: List<Plant>,
  // Each parent is spelled as it is in its own row.
  family_tree: List<Lineage>,
}

const columns: List<Text> = [
  "name", "mother", "father", "score", "first_flower", "last_flower", "flowers",
]

type Row { line: Int, lineage: Lineage, candidate: Plant? }

pub fn parse(text: Str) -> PlantFile {
  rows = sheet.read_rows(text, columns, read_row)
  PlantFile {
    candidates: rows
      .filter_map(row => row.candidate)
      .sorted_by(plant => (-plant.score.units, plant.name[..])),
    family_tree: family_tree_of(rows),
  }
}

fn read_row(cells: Cells) -> Row {
  name = cell(cells, "name") else ""
  if plant_key(name).is_empty() { fail mistake(cells, "the name is empty") }

  lineage = Lineage { name, mother: cell(cells, "mother"), father: cell(cells, "father") }
  Row { line: cells.line, lineage, candidate: read_candidate(cells, name) }
}

// Returns none for an ancestor, which has no flowering dates or flowers, but may have a score.
fn read_candidate(cells: Cells, name: Str) -> Plant? {
  if ["first_flower", "last_flower", "flowers"].all(column => cell(cells, column) is none) {
    return none
  }

  score = read_cell(cells, "score", "a number, such as 7.5", parse_score)
  first = read_cell(cells, "first_flower", "a date, such as 2027-03-01", text => Date.parse(text))
  last = read_cell(cells, "last_flower", "a date, such as 2027-03-01", text => Date.parse(text))
  flowers =
    read_cell(cells, "flowers", "a whole number, 0 or more", text => Size.of(try text.to_int()))
  if last < first { fail mistake(cells, "last_flower is before first_flower") }

  Plant { name, score, flowering: Days { first, last }, flowers }
}

// Statistics programs print more decimal places than a Score has.
fn parse_score(text: Str) -> Score? { Score.from_float(try text.to_float(), :half_even) }

fn read_cell<T: Owned>(cells: Cells, column: Str, expected: Str, read: fn(Str) -> T?) -> T {
  text = cell(cells, column) else fail mistake(cells, "{column} is empty, but a candidate needs it")
  read(text) else fail mistake(cells, "{column} should be {expected}, not \"{text}\"")
}

fn family_tree_of(rows: [Row]) -> List<Lineage> {
  var spellings = Map<Text, Text>()
  for row in rows {
    key = plant_key(row.lineage.name)
    if spellings.has(key) {
      fail Mistake { line: row.line, problem: "there's already a row for {row.lineage.name}" }
    }

    spellings[key] = row.lineage.name
  }

  rows.map(row => Lineage {
    name: row.lineage.name,
    mother: find_parent(spellings, row.lineage.mother, row.line),
    father: find_parent(spellings, row.lineage.father, row.line),
  })
}

// A parent needs a row of its own, since a misspelled one would make siblings look unrelated.
fn find_parent(spellings: Map<Text, Text>, parent: Text?, line: Int) -> Text? {
  name = try parent
  spelling = spellings.get(plant_key(name))
    else fail Mistake { line, problem: "the parent {name} has no row of its own" }
  spelling
}
