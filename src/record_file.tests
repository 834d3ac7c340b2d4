import ./fixtures { cross, plant }

const header = "mother,father,status\n"

fn candidates() -> List<Plant> { [plant("Aki", 9), plant("ベニ", 8), plant("Chie 2", 7)] }

fn complaint(text: Str) -> Text {
  _ = parse(text, candidates()) catch e { return e.problem }
  "accepted"
}

test "a record may have no rows" { expect parse(header, candidates()).entries.is_empty() }

test "headings, other columns, blank rows and names are treated as in the plants file" {
  text = "\u{feff}Note, STATUS,note,Father,Mother\r\n"
    + "\"bench 2,\nleft\",Made,,ﾍﾞﾆ,ＡＫＩ\r\n,,,,\r\n\r\n"
    + ", bARRED ,,aki\u{200b},chie\u{3000} 2\r\n"
  expect parse(text, candidates()).entries == [
    Entry { line: 2, cross: cross(0, 1), status: :made },
    Entry { line: 6, cross: cross(2, 0), status: :barred },
  ]
}

test "each column has to be there once" {
  expect complaint("") == "line 1: there's no column named mother"
  expect complaint("mother,father\nAki,ベニ") == "line 1: there's no column named status"
  expect complaint("Father,{header}") == "line 1: two columns are named father"
}

test "a row that can't be read is refused with its line" {
  (row, problem) = each(
    ("Aki,ベニ,new", "status should be made, failed, wanted or barred, not \"new\""),
    ("Aki,ベニ,ｍａｄｅ", "status should be made, failed, wanted or barred, not \"ｍａｄｅ\""),
    ("Aki,ベニ,", "status is empty"),
    ("Aki,,barred", "father is empty"),
    ("べに,Aki,failed", "べに isn't a candidate"),
    ("Aki,Old,barred", "Old isn't a candidate"),
    ("Aki,ａｋｉ,barred", "Aki is paired with itself"),
    ("Aki,ベニ", "a row has a different number of cells than the header"),
  )
  expect complaint("{header}Aki,ベニ,wanted\n{row}") == "line 3: {problem}"
}

test "a damaged record is read or refused, and never panics" (position: u8, inserted: Text) {
  text = "{header}Aki,Chie 2,made\nChie 2,Aki,wanted\n"
  at = Int(position) % text.size
  answer = complaint("{text[..at]}{inserted}{text[at..]}")
  expect answer == "accepted" or answer.starts_with("line ")
}
