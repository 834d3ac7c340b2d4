// Reading the plants file, and its mistakes.
import server/scenarios
import ../main { run_on, run_with_files }
import ./output { figures, printed, refusal }
import ./samples { garden, header }

test "a row with only a score is an ancestor, and gets no warning" with scenarios {
  plants = header + """
    Old,,,9.9,,,
    A,Old,,6,2027-03-01,2027-03-10,1
    B,,,5,2027-03-01,2027-03-10,1
    C,Old,,5.5,2027-03-01,2027-03-10,1
    """
  expect run_on(plants, "--crosses 1 --overall-limit 0.9") == printed(
    """
      #  Mother  Father  From        To          Quality  Relatedness
      1  A       B       2027-03-01  2027-03-10    5.500       0.0000
      """,
    old_list: figures(1, 5.500, 0.5000, parents: 2, most_uses: 1),
    new_list: figures(1, 5.500, 0.5000, parents: 2, most_uses: 1),
  )
}

test "a file with no candidates gives no crosses" with scenarios {
  result = run_on(header)
  expect result.exit_code == 1 and result.stdout.starts_with("Crossing list\nNo crosses.\n")
}

test "a mistake in the file is reported, and no list is printed" with scenarios {
  (rows, message) = each(
    ("A,Z,,,,,", "line 2: the parent Z has no row of its own"),
    ("A,B,,,,,\nB,A,,,,,", "a plant is its own ancestor: A > B > A"),
  )
  expect run_on(header + rows) == refusal(message)
}

test "a missing plants file is refused" with scenarios {
  expect run_with_files([("plants.csv", garden)], "x.csv")
    == refusal("x.csv: no such file or folder")
}
