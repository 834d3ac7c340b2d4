// Reads a CSV file as a spreadsheet saves it, and finds each cell by its column's heading.
import csv
import unicode

pub data Mistake { line: Int, problem: Text }

Mistake is Shown {
  fn text(self) -> Text { "line {@line}: {@problem}" }
}

// A row as it's written, with a text for each heading.
pub type Cells { pub readonly line: Int, headings: [Text], texts: [Text] }

// Reads each row that isn't blank. The file has to have `columns`, and may have others.
pub fn read_rows<T: Owned>(
  text: Str,
  columns: [Text],
  read_row: fn(Cells) -> T fails Mistake,
) -> List<T> {
  var reader = csv.reader(text, ','), rows = List<T>()
  headings = read_headings(edit reader, columns)
  while next_row(edit reader) {
    cells = Cells { line: reader.line, headings, texts: reader.row }
    if cells.texts.size != headings.size {
      fail mistake(cells, "a row has a different number of cells than the header")
    }

    // A spreadsheet saves an empty row as a line of commas.
    if cells.texts.all(text_in_cell => unicode.trim(text_in_cell).is_empty()) { continue }

    rows.push(read_row(cells))
  }

  rows
}

fn next_row(edit reader: csv.Reader) -> Bool {
  reader.next() catch e { fail Mistake { line: e.line, problem: "{e.kind.message()}" } }
}

// csv.named_reader would refuse a repeated heading even in the columns that are ignored.
fn read_headings(edit reader: csv.Reader, columns: [Text]) -> List<Text> {
  headings: List<Text> = if next_row(edit reader) {
    reader.row.map(name => unicode.name_key(name))
  } else {
    []
  }

  for column in columns {
    match headings.count(heading => heading == column) {
      0 => fail Mistake { line: reader.line, problem: "there's no column named {column}" }
      1 => {}
      else => fail Mistake { line: reader.line, problem: "two columns are named {column}" }
    }
  }

  headings
}

// Returns none for an empty cell.
pub fn cell(cells: Cells, column: Str) -> Text? {
  at = cells.headings.find(column) else panic("the header was checked")
  text = unicode.trim(cells.texts[at])
  if text.is_empty() { none } else { text }
}

pub fn mistake(cells: Cells, problem: Str) -> Mistake { Mistake { line: cells.line, problem } }
