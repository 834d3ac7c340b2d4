// Which names are one plant.
import server/scenarios
import ../main { run_on }
import ./output { figures, printed, refusal }
import ./samples { header }

test "a second row for a plant is refused, however it's spelled" with scenarios {
  // The last of these is an ancestor's row.
  (name, second_name, rest_of_row) = each(
    ("Chika", "Chika\u{200b}", ",,8,2027-03-05,2027-03-25,1"),
    ("栃木27号", "栃木２７号", ",,9,2027-03-01,2027-03-10,2"),
    ("ベニ", "ﾍﾞﾆ", ",,,,,"),
  )
  plants = header + """
    {name},,,9,2027-03-01,2027-03-10,2
    B,,,5,2027-03-01,2027-03-10,2
    {second_name},{rest_of_row}
    """
  expect run_on(plants) == refusal("line 4: there's already a row for {second_name}")
}

test "a parent is found in either width, and a plant is printed as its row spells it"
    with scenarios {
  plants = header + """
    栃木27号,,,,,,
    ベニ,,,,,,
    Ｇ１－０１,栃木２７号,,9,2027-03-01,2027-03-10,1
    G1-02,栃木27号,ﾍﾞﾆ,8,2027-03-01,2027-03-10,1
    G1-03,ベニ,,7,2027-03-01,2027-03-10,1
    G2-01,g1-01,,6,2027-03-01,2027-03-10,1
    """
  expect run_on(plants, "--crosses 2 --overall-limit 0.9") == printed(
    """
      #  Mother      Father  From        To          Quality  Relatedness
      1  Ｇ１－０１  G1-03   2027-03-01  2027-03-10    8.000       0.0000
      2  G1-02       G2-01   2027-03-01  2027-03-10    7.000       0.1250
      """,
    old_list: figures(2, 7.500, 0.3906, parents: 4, most_uses: 1),
    new_list: figures(2, 7.500, 0.3906, parents: 4, most_uses: 1),
  )
}

test "two forms of a kanji are one parent, so its seedlings aren't crossed" with scenarios {
  plants = header + """
    \u{585a}1,,,,,,
    Aki,\u{585a}1,,9,2027-03-01,2027-03-10,1
    Beni,\u{fa10}1,,8,2027-03-02,2027-03-10,1
    Chie,,,5,2027-03-03,2027-03-10,1
    """
  expect run_on(plants, "--crosses 1 --overall-limit 1") == printed(
    """
      #  Mother  Father  From        To          Quality  Relatedness
      1  Chie    Aki     2027-03-03  2027-03-10    7.000       0.0000
      """,
    old_list: figures(1, 7.000, 0.5000, parents: 2, most_uses: 1),
    new_list: figures(1, 7.000, 0.5000, parents: 2, most_uses: 1),
  )
}

test "a plant can't be its own mother in another width" with scenarios {
  plants = header + """
    G1,ｇ１,,9,2027-03-01,2027-03-10,2
    B,,,5,2027-03-01,2027-03-10,2
    """
  expect run_on(plants, "--crosses 1 --overall-limit 0.9")
    == refusal("a plant is its own ancestor: G1 > G1")
}

test "names that are alike in other ways than width are different plants" with scenarios {
  plants = header + """
    G12,,,9,2027-03-01,2027-03-10,1
    G1²,,,8,2027-03-01,2027-03-10,1
    ベニ,,,7,2027-03-11,2027-03-20,1
    べに,,,6,2027-03-11,2027-03-20,1
    A1,,,5,2027-03-21,2027-03-30,1
    A①,,,4,2027-03-21,2027-03-30,1
    """
  expect run_on(plants, "--crosses 3 --overall-limit 0.9") == printed(
    """
      #  Mother  Father  From        To          Quality  Relatedness
      1  G12     G1²     2027-03-01  2027-03-10    8.500       0.0000
      2  ベニ    べに    2027-03-11  2027-03-20    6.500       0.0000
      3  A1      A①      2027-03-21  2027-03-30    4.500       0.0000
      """,
    old_list: figures(3, 8.000, 0.3333, parents: 4, most_uses: 3, apart: 2, short: 1),
    new_list: figures(3, 6.500, 0.1666, parents: 6, most_uses: 1),
  )
}
