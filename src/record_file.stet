// Reads the breeders' CSV record of crosses.
import ./plant_file { plant_key }
import ./record { Entry, Record, Status }
import ./season { Cross, Plant }
import ./sheet { Cells, cell, mistake }

const columns: List<Text> = ["mother", "father", "status"]

pub data BadRecord { problem: Text }

pub fn parse(text: Str, candidates: [Plant]) -> Record {
  var positions = Map<Text, Size>()
  for at, plant in candidates { positions[plant_key(plant.name)] = at }

  entries = sheet.read_rows(text, columns, cells => read_entry(cells, positions)) catch e {
    fail BadRecord { problem: "{e}" }
  }

  Record(entries)
}

fn read_entry(cells: Cells, positions: Map<Text, Size>) -> Entry {
  mother = find_candidate(cells, "mother", positions)
  father = find_candidate(cells, "father", positions)
  if mother == father {
    fail mistake(cells, "{filled_cell(cells, "mother")} is paired with itself")
  }

  word = filled_cell(cells, "status")
  status = Status.from_name(word.lower_ascii())
    else fail mistake(cells, "status should be made, failed, wanted or barred, not \"{word}\"")
  Entry { line: cells.line, cross: Cross { mother, father }, status }
}

fn find_candidate(cells: Cells, column: Str, positions: Map<Text, Size>) -> Size {
  name = filled_cell(cells, column)
  positions.get(plant_key(name)) else fail mistake(cells, "{name} isn't a candidate")
}

fn filled_cell(cells: Cells, column: Str) -> Text {
  cell(cells, column) else fail mistake(cells, "{column} is empty")
}
