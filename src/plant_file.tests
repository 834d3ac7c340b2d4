import random
import unicode
import ./fixtures { march, plant }

pub const header = "name,mother,father,score,first_flower,last_flower,flowers\n"

pub fn complaint(rows: Str, first_line: Str = header) -> Text {
  _ = parse("{first_line}{rows}") catch e { return "{e}" }
  "accepted"
}

pub fn quoted(text: Str) -> Text { "\"" + text.replace("\"", "\"\"") + "\"" }

test "candidates come best first, and ancestors are only in the family tree" {
  file = parse(
    header + """
      B,Old,,7.25,2027-03-01,2027-03-09,4
      Old,,,9,,,
      C,Old,B,8.1234567,2027-03-05,2027-03-05,0
      A,,,7.25,2027-03-02,2027-03-03,1
      """
  )
  expect file.candidates == [
    plant("C", 8.123457, 0, march(5, 5)),
    plant("A", 7.25, 1, march(2, 3)),
    plant("B", 7.25, 4, march(1, 9)),
  ]
  expect file.family_tree.map(lineage => lineage.name) == ["B", "Old", "C", "A"]
  expect file.family_tree[2] == Lineage { name: "C", mother: "Old", father: "B" }
}

test "a spreadsheet's extra columns, spaces, capitals and empty rows are accepted" {
  file = parse(
    "\u{feff}Note,Name,Mother,Father,Score,First_flower,Last_flower,Flowers\r\n"
      + "old,Nyoho\u{3000},,,,,,\r\n,,,,,,,\r\n"
      + "\"sweet, firm\",紅ほっぺ, NYOHO,,-1.5,2027-03-01,2027-03-02, 3\r\n"
  )
  expect file.candidates == [plant("紅ほっぺ", -1.5, 3, march(1, 2))]
  expect file.family_tree[1].mother == "Nyoho"
}

test "two extra columns may have the same heading" {
  file = parse("note,note,{header}sweet,firm,A,,,7,2027-03-01,2027-03-02,3")
  expect file.candidates == [plant("A", 7, 3, march(1, 2))]
}

test "other columns and the columns' order make no difference" (
  extras: List<(Text, Text, u8)>,
  seed: u32,
) {
  row = "A,,,7,2027-03-01,2027-03-02,3"
  var cells = List.filled_by(7, at => [columns[at], row.split(',').list()[at]])
  for (heading, value, times) in extras {
    if columns.has(unicode.name_key(heading)) { continue }
    for _ in 0..=times % 2 { cells.push([heading, value]) }
  }

  var rng = random.new(seed)
  rng.shuffle(edit cells)
  lines = [0, 1].map(line => cells.map(column => quoted(column[line])).join(","))
  expect parse(lines.join("\n")) == parse(header + row)
}

test "a column that's read can't be there twice" {
  column = columns[each(0..7)]
  heading = each(column, " {column.upper_ascii()}")
  expect complaint("", "{heading},{header}") == "line 1: two columns are named {column}"
}

test "a mistake in the family tree is refused" {
  expect complaint("A,,,,,,\na,,,,,,") == "line 3: there's already a row for a"
  expect complaint("A,,Nyoho,,,,") == "line 2: the parent Nyoho has no row of its own"
  expect complaint(",A,,,,,") == "line 2: the name is empty"
}

test "width still counts in a heading, a number and a date" {
  expect complaint("", header.replace("name", "ｎａｍｅ")) == "line 1: there's no column named name"
  expect complaint("A,,,７,2027-03-01,2027-03-02,1").starts_with("line 2: score should be")
  expect complaint("A,,,7,２０２７-03-01,2027-03-02,1")
    .starts_with("line 2: first_flower should be")
  expect complaint("A,,,7,2027-03-01,2027-03-02,１").starts_with("line 2: flowers should be")
}

test "a mistake in a candidate is refused" {
  expect complaint("A,,,1,2027-03-01,2027-03-02,")
    == "line 2: flowers is empty, but a candidate needs it"
  expect complaint("A,,,,2027-03-01,2027-03-02,1")
    == "line 2: score is empty, but a candidate needs it"
  expect complaint("A,,,1,2027-03-02,2027-03-01,1") == "line 2: last_flower is before first_flower"
  expect complaint("A,,,1,2027-02-30,2027-03-01,1")
    == `line 2: first_flower should be a date, such as 2027-03-01, not "2027-02-30"`
  expect complaint("A,,,1,2027-03-01,2027-03-01,-1")
    == `line 2: flowers should be a whole number, 0 or more, not "-1"`

  score = each("sweet", "nan", "inf", "1e300")
  expect complaint("A,,,{score},2027-03-01,2027-03-01,1")
    == "line 2: score should be a number, such as 7.5, not \"{score}\""
}

test "a file of the wrong shape is refused" {
  expect parse("") fails Mistake { line: 1, problem: "there's no column named name" }
  expect parse("name,mother,father\n") fails Mistake {
    line: 1,
    problem: "there's no column named score",
  }

  for row in ["A,,", "A,,,,,,,"] {
    expect complaint(row) == "line 2: a row has a different number of cells than the header"
  }
}

test "a damaged file is read or refused, and never panics" (position: u8, inserted: Text) {
  text = header + "A,,,,,,\nB,A,A,7.5,2027-03-01,2027-03-09,4\n"
  at = Int(position) % text.size
  _ = parse(text[..at] + inserted + text[at + 1..]) catch _ { return }
}
