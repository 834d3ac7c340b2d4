import random
import ./fixtures {
  cross, day_in_march, every_list, march, mid_season, plant, season_of, with_random_row,
}

const header = "mother,father,status\n"

fn candidates() -> List<Plant> { [plant("Aki", 9), plant("ベニ", 8), plant("Chie 2", 7)] }

fn problem_in(refusal: BadRecord) -> Text {
  "{refusal}".strip_prefix("in the record, ") else panic("a refusal says which file it's about")
}

fn complaint(text: Str) -> Text {
  _ = parse(text, candidates()) catch e { return problem_in(e) }
  "accepted"
}

test "a record may have no rows" { expect parse(header, candidates()).entries.is_empty() }

test "headings, other columns, blank rows and names are treated as in the plants file" {
  text = "\u{feff}Note, STATUS,note,Father,Mother\r\n"
    + "\"bench 2,\nleft\",Made,,ﾍﾞﾆ,ＡＫＩ\r\n,,,,\r\n\r\n"
    + ", bARRED ,,aki\u{200b},chie\u{3000} 2\r\n"
  expect parse(text, candidates()).entries == [
    Entry { line: 2, cross: cross(0, 1), status: :made },
    Entry { line: 6, cross: cross(2, 0), status: :barred },
  ]
}

test "each column has to be there once" {
  expect complaint("") == "line 1: there's no column named mother"
  expect complaint("mother,father\nAki,ベニ") == "line 1: there's no column named status"
  expect complaint("Father,{header}") == "line 1: two columns are named father"
}

test "a row that can't be read is refused with its line" {
  (row, problem) = each(
    ("Aki,ベニ,new", "status should be made, failed, wanted or barred, not \"new\""),
    ("Aki,ベニ,ｍａｄｅ", "status should be made, failed, wanted or barred, not \"ｍａｄｅ\""),
    ("Aki,ベニ,", "status is empty"),
    ("Aki,,barred", "father is empty"),
    ("べに,Aki,failed", "べに isn't a candidate"),
    ("Aki,Old,barred", "Old isn't a candidate"),
    ("Aki,ａｋｉ,barred", "Aki is paired with itself"),
    ("Aki,ベニ", "a row has a different number of cells than the header"),
  )
  expect complaint("{header}Aki,ベニ,wanted\n{row}") == "line 3: {problem}"
}

test "a damaged record is read or refused, and never panics" (position: u8, inserted: Text) {
  text = "{header}Aki,Chie 2,made\nChie 2,Aki,wanted\n"
  at = Int(position) % text.size
  answer = complaint("{text[..at]}{inserted}{text[at..]}")
  expect answer == "accepted" or answer.starts_with("line ")
}

// It's March 11. A has finished flowering, D hasn't begun, and B and D are half siblings.
fn verdict(rows: Str, crosses: Size = 2) -> Text {
  plants = [
    plant("A", 1, 2, march(1, 10)),
    plant("B", 1, 9, march(1, 20)),
    plant("C", 1, 3, march(5, 11)),
    plant("D", 1, 9, march(12, 20)),
    plant("E", 1, 0),
  ]
  var season = season_of(plants, crosses, [(1, 3, 0.25)])
  season.today = day_in_march(11)
  season.record = parse(header + rows, plants)
  check(season) catch e { return problem_in(e) }
  "accepted"
}

test "only a made or wanted pair has to flower together and be under the pair limit" {
  for status in ["made", "wanted"] {
    expect verdict("A,B,made\nC,D,{status}") == "line 3: C and D never flower together"
    expect verdict("D,B,{status}") == "line 2: D and B aren't under the pair limit"
  }

  expect verdict("C,D,failed\nC,D,barred\nD,B,failed\nD,B,barred") == "accepted"
}

test "a wanted pair can't be barred or too late, unless it's made" {
  expect verdict("B,C,wanted\nC,B,barred") == "line 2: B and C are wanted, but also barred"
  expect verdict("C,B,barred\nB,C,wanted") == "line 3: B and C are wanted, but also barred"
  expect verdict("A,B,wanted") == "line 2: A and B are wanted, but their shared days have passed"
  expect verdict("B,C,wanted") == "accepted"
  expect verdict("A,B,wanted\nA,B,barred\nB,A,made") == "accepted"
}

test "each made or failed row spends a flower, and a wanted pair one in all" {
  expect verdict("A,B,made\nB,A,made\nA,B,wanted\nA,E,barred") == "accepted"
  expect verdict("A,B,made\nB,A,made\nB,A,failed") == "A needs 3 flowers, but has 2"

  wanted_again = "B,C,failed\nB,C,failed\nB,C,wanted\nC,B,wanted"
  expect verdict(wanted_again) == "accepted"
  expect verdict("{wanted_again}\nA,C,made") == "C needs 4 flowers, but has 3"
  expect verdict("B,E,wanted") == "E needs 1 flower, but has 0"
}

test "a pair counts once toward the number of crosses, and a failed one doesn't" {
  expect verdict("A,B,made\nB,A,made\nA,B,wanted\nB,C,failed", crosses: 1) == "accepted"
  expect verdict("A,B,made\nB,C,wanted", crosses: 1)
    == "2 crosses are made or wanted, but --crosses is 1"
}

test "a record isn't refused because its crosses have too few days" (seed: u32) {
  var rng = random.new(seed)
  var season = mid_season(edit rng)
  season.limits.min_days = each(2, 99)
  check(season)
}

test "a record is refused exactly when no list could keep to it" (seed: u32) {
  var rng = random.new(seed)
  season = with_random_row(mid_season(edit rng), edit rng)
  if every_list(season).is_empty() {
    expect check(season) fails BadRecord(_)
  } else {
    check(season)
  }
}
