// Reading the plants file, and its mistakes.
import server/scenarios
import ../main { run_on, run_with_files }
import ./output { figures, no_figures, printed, refusal, too_few }
import ./samples { garden, header }

test "a spreadsheet's file is read, and a plant with no flowers is only in the old list"
    with scenarios {
  plants = "\u{feff}Flowers,Note,Name,Score,Father,Mother,Last_flower,First_flower\r\n"
    + "0,\"lost to frost, sadly\",Aki,9.5,,,2027-03-20,2027-03-01\r\n"
    + ",,,,,,,\r\n"
    + "2,, Beni ,8,,old,2027-03-22,2027-03-03\r\n"
    + "2,,Chie,7.4,,Old,2027-03-25,2027-03-05\r\n"
    + "2,,Dai,6.6,,,2027-03-09,2027-03-02\r\n"
    + ",,Old,,,,,\r\n"
  expect run_on(plants, "--crosses 2 --overall-limit 0.9") == printed(
    """
      #  Mother  Father  From        To          Quality  Relatedness
      1  Beni    Dai     2027-03-03  2027-03-09    7.300       0.0000
      2  Chie    Dai     2027-03-05  2027-03-09    7.000       0.0000
      """,
    old_list: figures(2, 8.600, 0.4062, parents: 3, most_uses: 2, short: 1),
    new_list: figures(2, 7.150, 0.4062, parents: 3, most_uses: 2),
  )
}

test "a row with only a score is an ancestor, and gets no warning" with scenarios {
  plants = header + """
    Old,,,9.9,,,
    A,Old,,6,2027-03-01,2027-03-10,1
    B,,,5,2027-03-01,2027-03-10,1
    C,Old,,5.5,2027-03-01,2027-03-10,1
    """
  expect run_on(plants, "--crosses 1 --overall-limit 0.9") == printed(
    """
      #  Mother  Father  From        To          Quality  Relatedness
      1  A       B       2027-03-01  2027-03-10    5.500       0.0000
      """,
    old_list: figures(1, 5.500, 0.5000, parents: 2, most_uses: 1),
    new_list: figures(1, 5.500, 0.5000, parents: 2, most_uses: 1),
  )
}

test "a file with no candidates gives no crosses" with scenarios {
  result = run_on(header)
  expect result.exit_code == 1 and result.stdout.starts_with("Crossing list\nNo crosses.\n")
}

test "a file of ancestors alone leaves both lists empty" with scenarios {
  plants = header + "Old,,,7,,,\n"
  expect run_on(plants, "--crosses 2 --overall-limit 0.25")
    == printed("No crosses.", old_list: no_figures, new_list: no_figures, warnings: [
      too_few(0, wanted: 2),
    ])
}

test "a candidate is refused if one of its parents has no row" with scenarios {
  plants = header + """
    Aki,,,9,2027-03-01,2027-03-10,2
    Beni,,,8,2027-03-02,2027-03-10,2
    Chie,,,7,2027-03-03,2027-03-10,2
    Dai,Aki,Nyoho,6,2027-03-04,2027-03-10,1
    """
  expect run_on(plants) == refusal("line 5: the parent Nyoho has no row of its own")
}

test "a mistake in the file is reported, and no list is printed" with scenarios {
  (rows, message) = each(
    ("A,Z,,,,,", "line 2: the parent Z has no row of its own"),
    ("A,B,,,,,\nB,A,,,,,", "a plant is its own ancestor: A > B > A"),
  )
  expect run_on(header + rows) == refusal(message)
}

test "a missing plants file is refused" with scenarios {
  expect run_with_files([("plants.csv", garden)], "x.csv")
    == refusal("x.csv: no such file or folder")
}
