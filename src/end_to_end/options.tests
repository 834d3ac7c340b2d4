// The command line.
import server/scenarios
import ../main { run_on, run_with_files }
import ./samples { garden, record_header, tunnel }

test "a number that's out of range is refused" with scenarios {
  result = run_on(garden, each("--crosses 0", "--pair-limit 2.5", "--overall-limit=-0.1"))
  expect result.exit_code == 2 and result.stdout == ""
}

test "any option that's given twice is refused, even with the same value" with scenarios {
  (option, first, second) = each(
    ("--crosses", "3", "2"),
    ("--pair-limit", "0.25", "0.5"),
    ("--overall-limit", "0.5", "0.9"),
    ("--record", "record.csv", "./record.csv"),
    ("--today", "2027-03-09", "2027-03-02"),
    ("--min-days", "1", "2"),
  )
  files: List<(Str, [u8])> = [("plants.csv", tunnel), ("record.csv", record_header)]
  expect run_with_files(files, "plants.csv {option} {first}").stdout.starts_with("Crossing list\n")
  for line in [
    "plants.csv {option} {first} {option} {first}",
    "plants.csv {option} {first} {option}={second}",
    "{option}={first} plants.csv {option} {second}",
  ] {
    result = run_with_files(files, line)
    expect result.exit_code == 2 and result.stdout == ""
    expect result.stderr.contains("{option} was given twice")
  }
}

test "a second record is refused, since it would hide the first" with scenarios {
  result = run_with_files(
    [
      ("plants.csv", tunnel),
      ("record.csv", record_header + "Beni,Aki,barred\n"),
      ("more.csv", record_header + "Fuji,Chie,wanted\n"),
    ],
    "plants.csv --record record.csv --crosses 3 --overall-limit 0.5 --record more.csv",
  )
  expect result.exit_code == 2 and result.stdout == ""
  expect result.stderr.contains("--record was given twice")
}

test "the help has --min-days" with scenarios {
  expect run_with_files([], "--help").stdout.contains("--min-days N ")
}
