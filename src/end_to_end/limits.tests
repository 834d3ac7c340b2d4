// The number of crosses, the two limits, and the warnings about a list that falls short of them.
import server/scenarios
import ../main { run_on }
import ../old_module { OldModule }
import ./output { figures, printed, too_few, too_related, warning }
import ./samples { cousins, garden, header }

test "the defaults are 24 crosses, and 0.25 for each limit" with scenarios {
  expect run_on(garden).stderr.starts_with("crosses: Found 5 of the 24 crosses")
  expect OldModule.select(count: 24, pair_limit: 250_000, overall_limit: 250_000) called
}

test "both lists keep the pair limit that was asked for, and no other" with scenarios {
  (limit, father, quality, relatedness) = each(
    ("0.000001", "Emi", "5.000", "0.0000"),
    ("0.125", "Emi", "5.000", "0.0000"),
    ("0.125001", "Beni", "8.000", "0.1250"),
    ("0.5", "Beni", "8.000", "0.1250"),
    ("0.500001", "Ane", "8.500", "0.5000"),
  )
  result = run_on(cousins, "--crosses 1 --overall-limit 1 --pair-limit {limit}")
  lines = result.stdout.lines().map(line => line.words().list().join(" "))
  expect result.exit_code == 0
  expect lines[2] == "1 Aka {father} 2027-03-01 2027-03-20 {quality} {relatedness}"
  expect lines[6] == "Expected quality {quality} {quality}"
}

test "a pair limit of 0.5 lets in half siblings, but no pair that's related by 0.5" with scenarios {
  // Aki and Beni are full siblings, and Dai is as related to each of them. Chie is a half sibling.
  plants = header + """
    Old,,,,,,
    Older,,,,,,
    Sister,Old,Older,,,,
    Brother,Old,Older,,,,
    Aki,Old,Older,9,2027-03-01,2027-03-20,2
    Beni,Old,Older,8.4,2027-03-02,2027-03-20,2
    Chie,Old,,8,2027-03-03,2027-03-20,1
    Dai,Sister,Brother,7,2027-03-04,2027-03-20,1
    Emi,,,3,2027-03-05,2027-03-20,1
    """
  expect run_on(plants, "--crosses 2 --overall-limit 0.9 --pair-limit 0.5") == printed(
    """
      #  Mother  Father  From        To          Quality  Relatedness
      1  Chie    Aki     2027-03-03  2027-03-20    8.500       0.2500
      2  Emi     Aki     2027-03-05  2027-03-20    6.000       0.0000
      """,
    old_list: figures(2, 8.350, 0.5625, parents: 3, most_uses: 2, short: 1),
    new_list: figures(2, 7.250, 0.4375, parents: 3, most_uses: 2),
  )
}

test "a pair limit of 0 leaves both lists empty" with scenarios {
  result = run_on(cousins, "--pair-limit 0")
  expect result.exit_code == 1
  expect result.stdout.lines()[4].words().list() == ["Crosses", "0", "0"]
}

test "a full list that's only just under the overall limit has no warning" with scenarios {
  result = run_on(garden, "--crosses 1 --overall-limit 0.500001")
  expect result.exit_code == 0 and result.stderr == ""
}

test "the number of crosses comes before the overall limit" with scenarios {
  plants = header + """
    A,,,9,2027-03-01,2027-03-10,2
    B,,,8,2027-03-01,2027-03-10,1
    C,,,7,2027-03-01,2027-03-10,1
    """
  expect run_on(plants, "--crosses 2 --overall-limit 0.3")
    == printed(
      """
        #  Mother  Father  From        To          Quality  Relatedness
        1  A       B       2027-03-01  2027-03-10    8.500       0.0000
        2  A       C       2027-03-01  2027-03-10    8.000       0.0000
        """,
      old_list: figures(1, 8.500, 0.5000, parents: 2, most_uses: 1),
      new_list: figures(2, 8.250, 0.3750, parents: 3, most_uses: 2),
      warnings: [too_related("0.3750", limit: "0.3")],
    )
}

test "a list that falls short is printed with a warning" with scenarios {
  short = run_on(garden, "--crosses 9 --overall-limit 1")
  expect short.exit_code == 1 and short.stdout.contains("\n5  ")
  expect short.stderr == warning([too_few(5, wanted: 9)])

  related = run_on(garden, "--crosses 1 --overall-limit 0.5")
  expect related.exit_code == 1 and related.stdout.contains("\n1  Chika   Aka")
  expect related.stderr == warning([too_related("0.5000", limit: "0.5")])
}

test "a list that's both short and too related has both warnings" with scenarios {
  result = run_on(cousins, "--crosses 3")
  expect result.exit_code == 1
  expect result.stderr == warning([too_few(2, wanted: 3), too_related("0.3437", limit: "0.25")])
}
