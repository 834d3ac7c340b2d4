// Reads the breeders' CSV file, which has a row for each candidate and each ancestor.
import csv
import time { Date }
import unicode
import ./season { Days, Plant, Score }

// One plant's place in the family tree. A parent is none if it's unknown.
pub data Lineage { name: Text, mother: Text?, father: Text? }

// The candidates are in order of score, best first, and then of name. Each parent in the family
// tree is spelled as it is in its own row.
pub data PlantFile { candidates: List<Plant>, family_tree: List<Lineage> }

pub data Mistake { line: Int, problem: Text }

Mistake is Shown {
  fn text(self) -> Text { "line {@line}: {@problem}" }
}

const columns: List<Text> = [
  "name", "mother", "father", "score", "first_flower", "last_flower", "flowers",
]

type Row { line: Int, lineage: Lineage, candidate: Plant? }

pub fn parse(text: Str) -> PlantFile {
  rows = read_rows(text) catch csv.ParseError(e) {
    fail Mistake { line: e.line, problem: "{e.kind.message()}" }
  }

  PlantFile {
    candidates: rows
      .filter_map(row => row.candidate)
      .sorted_by(plant => (-plant.score.units, plant.name[..])),
    family_tree: family_tree_of(rows),
  }
}

fn read_rows(text: Str) -> List<Row> {
  var reader = csv.named_reader(text, ','), rows = List<Row>()
  reader.rename_columns(name => unicode.name_key(name))
  if columns.first_where(column => not reader.names.has(column)) is some(missing) {
    fail mistake(reader, "there's no column named {missing}")
  }

  while reader.next() {
    // A spreadsheet saves an empty row as a line of commas.
    if reader.row.all(text_in_cell => unicode.trim(text_in_cell).is_empty()) { continue }

    name = cell(reader, "name") else ""
    if plant_key(name).is_empty() { fail mistake(reader, "the name is empty") }

    lineage = Lineage { name, mother: cell(reader, "mother"), father: cell(reader, "father") }
    rows.push(Row { line: reader.line, lineage, candidate: read_candidate(reader, name) })
  }

  rows
}

// Returns none for an ancestor, which has no flowering dates or flowers, but may have a score.
fn read_candidate(reader: csv.Reader, name: Str) -> Plant? {
  if ["first_flower", "last_flower", "flowers"].all(column => cell(reader, column) is none) {
    return none
  }

  score = read_cell(reader, "score", "a number, such as 7.5", parse_score)
  first = read_cell(reader, "first_flower", "a date, such as 2027-03-01", text => Date.parse(text))
  last = read_cell(reader, "last_flower", "a date, such as 2027-03-01", text => Date.parse(text))
  flowers =
    read_cell(reader, "flowers", "a whole number, 0 or more", text => Size.of(try text.to_int()))
  if last < first { fail mistake(reader, "last_flower is before first_flower") }

  Plant { name, score, flowering: Days { first, last }, flowers }
}

// Statistics programs print more decimal places than a Score has.
fn parse_score(text: Str) -> Score? { Score.from_float(try text.to_float(), :half_even) }

fn read_cell<T: Owned>(reader: csv.Reader, column: Str, expected: Str, read: fn(Str) -> T?) -> T {
  text =
    cell(reader, column) else fail mistake(reader, "{column} is empty, but a candidate needs it")
  read(text) else fail mistake(reader, "{column} should be {expected}, not \"{text}\"")
}

// Returns none for an empty cell.
fn cell(reader: csv.Reader, column: Str) -> Text? {
  text = unicode.trim(reader.get(column) else panic("the header was checked"))
  if text.is_empty() { none } else { text }
}

fn mistake(reader: csv.Reader, problem: Str) -> Mistake { Mistake { line: reader.line, problem } }

fn family_tree_of(rows: [Row]) -> List<Lineage> {
  var spellings = Map<Text, Text>()
  for row in rows {
    key = plant_key(row.lineage.name)
    if spellings.has(key) {
      fail Mistake { line: row.line, problem: "there's already a row for {row.lineage.name}" }
    }

    spellings[key] = row.lineage.name
  }

  rows.map(row => Lineage {
    name: row.lineage.name,
    mother: find_parent(spellings, row.lineage.mother, row.line),
    father: find_parent(spellings, row.lineage.father, row.line),
  })
}

// Names are compared as they look in the list, where the table replaces some characters and others
// can't be seen. Two plants that looked alike would be read as one plant with the same cross twice.
fn plant_key(name: Str) -> Text {
  var visible = ""
  for c in unicode.format_table([[name]], []).chars {
    if not unicode.is_default_ignorable(c) { visible.push_char(c) }
  }

  unicode.name_key(unicode.words(visible).join(" "))
}

// A parent needs a row of its own, since a misspelled one would make siblings look unrelated.
fn find_parent(spellings: Map<Text, Text>, parent: Text?, line: Int) -> Text? {
  name = try parent
  spelling = spellings.get(plant_key(name))
    else fail Mistake { line, problem: "the parent {name} has no row of its own" }
  spelling
}
