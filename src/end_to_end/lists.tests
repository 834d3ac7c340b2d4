// Which list is chosen, and its comparison with the old one.
import server/scenarios { CommandResult }
import ../main { run_on }
import ../old_module { OldModule }
import ./output { figures, printed }
import ./samples { garden, header }

test "the list is printed with its days, and compared with the old one" with scenarios {
  expect run_on(garden, "--crosses 2 --overall-limit 0.4") == printed(
    """
      #  Mother  Father  From        To          Quality  Relatedness
      1  Chika   Aka     2027-03-05  2027-03-10    8.500       0.0000
      2  Dai     Beni    2027-03-15  2027-03-20    7.750       0.0000
      """,
    old_list: figures(1, 8.500, 0.5000, parents: 2, most_uses: 1),
    new_list: figures(2, 8.125, 0.3125, parents: 4, most_uses: 1),
  )
}

test "the comparison shows where the old list couldn't have been made" with scenarios {
  // The old list is Aka and Beni with Chika, who has one flower, and then Aka with Dai.
  expect run_on(garden, "--crosses 3 --overall-limit 1").stdout.ends_with("""
    Pairs never in flower together         1         0
    Plants short of flowers                1         0

    """)
}

test "distant relatives are crossed, and their relatedness is shown" with scenarios {
  // Aki and Beni have one grandparent in common.
  plants = header + """
    Old,,,,,,
    P1,Old,,,,,
    P2,Old,,,,,
    Q1,,,,,,
    Q2,Q1,,,,,
    Aki,P1,,9,2027-03-01,2027-03-20,1
    Beni,P2,Q1,8,2027-03-02,2027-03-20,1
    Chie,Old,,7,2027-03-03,2027-03-20,1
    Dai,Q2,,6,2027-03-04,2027-03-20,1
    Emi,,,3,2027-03-05,2027-03-20,1
    Fuji,,,2,2027-03-06,2027-03-20,1
    Gin,,,1,2027-03-07,2027-03-20,1
    Hana,,,0,2027-03-08,2027-03-20,1
    """
  expect run_on(plants, "--crosses 2 --overall-limit 0.9") == printed(
    """
      #  Mother  Father  From        To          Quality  Relatedness
      1  Beni    Aki     2027-03-02  2027-03-20    8.500       0.0625
      2  Dai     Chie    2027-03-04  2027-03-20    6.500       0.0000
      """,
    old_list: figures(2, 8.250, 0.4375, parents: 3, most_uses: 2, short: 1),
    new_list: figures(2, 7.500, 0.3046, parents: 4, most_uses: 1),
  )
}

test "among six candidates, a better list is found even if two crosses have to change"
    with scenarios {
  plants = header + """
    A,,,5.3,2027-03-01,2027-03-07,1
    B,,,5.0,2027-03-01,2027-03-05,1
    C,,,8.3,2027-03-07,2027-03-16,1
    D,,,5.5,2027-03-09,2027-03-18,2
    E,,,5.5,2027-03-17,2027-03-24,2
    F,,,5.5,2027-03-12,2027-03-22,2
    """
  expect run_on(plants, "--crosses 4") == printed(
    """
      #  Mother  Father  From        To          Quality  Relatedness
      1  C       A       2027-03-07  2027-03-07    6.800       0.0000
      2  F       D       2027-03-12  2027-03-18    5.500       0.0000
      3  E       D       2027-03-17  2027-03-18    5.500       0.0000
      4  E       F       2027-03-17  2027-03-22    5.500       0.0000
      """,
    old_list: figures(3, 6.900, 0.3333, parents: 4, most_uses: 3, apart: 1, short: 1),
    new_list: figures(4, 5.825, 0.2187, parents: 5, most_uses: 2),
  )
}

test "the best cross is given up to fill the list, even for plants with negative scores"
    with scenarios {
  // Aki with Beni would leave Chie and Dai with no partner.
  plants = header + """
    Aki,,,9,2027-03-05,2027-03-15,1
    Beni,,,8,2027-03-15,2027-03-20,1
    Chie,,,2,2027-03-01,2027-03-05,1
    Dai,,,-1.001,2027-03-20,2027-03-22,1
    Emi,,,-3,2027-03-25,2027-03-28,1
    Fuji,,,-4.001,2027-03-26,2027-03-30,1
    Gin,,,7,2027-04-05,2027-04-10,4
    """
  expect run_on(plants, "--crosses 3 --overall-limit 0.25") == printed(
    """
      #  Mother  Father  From        To          Quality  Relatedness
      1  Aki     Chie    2027-03-05  2027-03-05    5.500       0.0000
      2  Dai     Beni    2027-03-20  2027-03-20    3.500       0.0000
      3  Fuji    Emi     2027-03-26  2027-03-28   -3.501       0.0000
      """,
    old_list: figures(2, 8.250, 0.3750, parents: 3, most_uses: 2, apart: 1, short: 1),
    new_list: figures(3, 1.833, 0.1666, parents: 6, most_uses: 1),
  )
}

test "an early family and a late one make all the crosses that they have room for" with scenarios {
  // On each of 24 days, one plant of the early family ends and one of the late family begins.
  var plants = header + "Early,,,,,,\nLate,,,,,,\n"
  for day in 1..=24 {
    date = "2027-03-{day.zero_pad(2)}"
    plants.add("E{day},Early,,{day},2027-03-01,{date},1\n")
    plants.add("L{day},Late,,{25 - day},{date},2027-03-31,1\n")
  }

  result = run_on(plants)
  expect result.stderr == "" and result.exit_code == 0
  expect result.stdout.contains("\n24  L24     E24 ")
}

test "an impossible answer from Python is reported, and no list is printed" with scenarios {
  OldModule.select.answer_next([(0, 5)])
  expect run_on(garden) == CommandResult {
    exit_code: 3,
    stderr: "crosses: the Python module gave an impossible answer\n",
  }
}
