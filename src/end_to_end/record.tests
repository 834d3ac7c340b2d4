// Replanning around the record, and its mistakes.
import server/scenarios
import ../main { run_on }
import ./output { barred_pairs_left_out, figures, printed, refusal, too_few, too_related, warning }
import ./samples { greenhouse, header, record_header }

test "the rest of a season is planned around its record" with scenarios {
  record = """
    mother,father,status
    Aki,Dai,made
    Beni,Aki,failed
    Chie,Fuji,wanted
    Beni,Chie,barred
    """
  expect run_on(greenhouse, "--crosses 4 --overall-limit 0.3 --today 2027-03-10", record)
    == printed(
      """
        #  Mother  Father  From        To          Quality  Relatedness  Status
        1  Aki     Dai     2027-03-02  2027-03-09    7.800       0.0000  made
        2  Beni    Aki     2027-03-10  2027-03-20    8.500       0.0000  new
        3  Emi     Beni    2027-03-10  2027-03-12    6.600       0.0000  new
        4  Chie    Fuji    2027-03-15  2027-03-25    5.250       0.0000  wanted
        """,
      old_list: figures(4, 7.825, 0.2968, parents: 4, most_uses: 3),
      new_list: figures(4, 7.038, 0.2031, parents: 6, most_uses: 2),
    )
}

test "a pair with several rows is one cross" with scenarios {
  record = """
    status,note,father,mother
    wanted,,Aki,Dai
    MADE,bench 2,ｄａｉ,Ａｋｉ
    ,,,
    made,other way,Aki,Dai
    barred,,Aki,Dai
    wanted,,Emi,Beni
    wanted,,Beni,Emi
    failed,,Fuji,Emi
    barred,,Aki,Chie
    """
  expect run_on(greenhouse, "--crosses 3 --overall-limit 0.9 --today 2027-03-12", record)
    == printed(
      """
        #  Mother  Father  From        To          Quality  Relatedness  Status
        1  Aki     Dai     2027-03-02  2027-03-09    7.800       0.0000  made
        2  Beni    Aki     2027-03-12  2027-03-20    8.500       0.0000  new
        3  Beni    Emi     2027-03-12  2027-03-12    6.600       0.0000  wanted
        """,
      old_list: figures(3, 8.000, 0.3055, parents: 4, most_uses: 2),
      new_list: figures(3, 7.633, 0.2777, parents: 4, most_uses: 2),
    )
}

test "a record with no rows only adds the Status column" with scenarios {
  plain = run_on(greenhouse, "--crosses 3").stdout
  expect run_on(greenhouse, "--crosses 3", record_header).stdout
    == plain.replace("Relatedness\n", "Relatedness  Status\n").replace("0.0000\n", "0.0000  new\n")
}

test "a made cross counts toward the overall limit" with scenarios {
  record = record_header + "Beni,Aki,made\n"
  expect run_on(greenhouse, "--crosses 3 --overall-limit 0.22", record) == printed(
    """
      #  Mother  Father  From        To          Quality  Relatedness  Status
      1  Beni    Aki     2027-03-03  2027-03-20    8.500       0.0000  made
      2  Emi     Dai     2027-03-08  2027-03-09    5.900       0.0000  new
      3  Fuji    Chie    2027-03-15  2027-03-25    5.250       0.0000  new
      """,
    old_list: figures(2, 8.150, 0.3750, parents: 3, most_uses: 2),
    new_list: figures(3, 6.550, 0.1805, parents: 6, most_uses: 1),
  )
}

test "made and wanted crosses are listed even over the overall limit, the made first"
    with scenarios {
  record = record_header + "Beni,Chie,made\nAki,Beni,wanted\n"
  expect run_on(greenhouse, "--crosses 2 --overall-limit 0.25", record)
    == printed(
      """
        #  Mother  Father  From        To          Quality  Relatedness  Status
        1  Beni    Chie    2027-03-05  2027-03-22    7.700       0.0000  made
        2  Aki     Beni    2027-03-03  2027-03-20    8.500       0.0000  wanted
        """,
      old_list: figures(1, 8.500, 0.5000, parents: 2, most_uses: 1),
      new_list: figures(2, 8.100, 0.4062, parents: 3, most_uses: 2),
      warnings: [too_related("0.4062", limit: "0.25")],
    )
}

test "failed rows can leave the list short" with scenarios {
  record = record_header + "Aki,Beni,made\nChie,Emi,failed\nEmi,Chie,failed\n"
  expect run_on(greenhouse, "--crosses 3 --overall-limit 0.9 --today 2027-03-23", record)
    == printed(
      """
        #  Mother  Father  From        To          Quality  Relatedness  Status
        1  Aki     Beni    2027-03-03  2027-03-20    8.500       0.0000  made
        """,
      old_list: figures(3, 8.000, 0.3055, parents: 4, most_uses: 2),
      new_list: figures(1, 8.500, 0.5000, parents: 2, most_uses: 1),
      warnings: [too_few(1, wanted: 3)],
    )
}

test "a short list's warning mentions barred pairs, since they may be the cause" with scenarios {
  record = record_header + "Chie,Fuji,barred\n"
  result = run_on(greenhouse, "--crosses 1 --today 2027-03-23", record)
  expect result.exit_code == 1 and result.stdout.starts_with("Crossing list\nNo crosses.\n")
  expect result.stderr == warning([too_few(0, wanted: 1), barred_pairs_left_out])
}

test "the note on barred pairs comes before the warning about the overall limit" with scenarios {
  plants = header + """
    Aki,,,9,2027-03-01,2027-03-10,2
    Beni,,,8,2027-03-02,2027-03-10,2
    Chie,,,7,2027-03-03,2027-03-10,2
    """
  record = record_header + "Beni,Aki,barred\n"
  expect run_on(plants, "--crosses 3 --overall-limit 0.3", record)
    == printed(
      """
        #  Mother  Father  From        To          Quality  Relatedness  Status
        1  Chie    Aki     2027-03-03  2027-03-10    8.000       0.0000  new
        2  Chie    Beni    2027-03-03  2027-03-10    7.500       0.0000  new
        """,
      old_list: figures(2, 8.250, 0.3750, parents: 3, most_uses: 2),
      new_list: figures(2, 7.750, 0.3750, parents: 3, most_uses: 2),
      warnings: [too_few(2, wanted: 3), barred_pairs_left_out, too_related("0.3750", limit: "0.3")],
    )
}

test "a mistake in the record is reported as such, and no list is printed" with scenarios {
  (rows, problem) = each(
    ("Aki,Dai,failed\nDai,Beni,made\nChie,Dai,wanted\n", "Dai needs 3 flowers, but has 2"),
    ("Aki,Beni,made\nChie,Aki,made\n", "line 3: Chie and Aki aren't under the pair limit"),
    ("Old,Beni,barred\n", "line 2: Old isn't a candidate"),
    (
      "Aki,Beni,made\nAki,Dai,made\nAki,Emi,made\nBeni,Chie,wanted\nChie,Fuji,wanted\n",
      "5 crosses are made or wanted, but --crosses is 4",
    ),
  )
  expect run_on(greenhouse, "--crosses 4 --overall-limit 0.9", record_header + rows)
    == refusal("in the record, {problem}")
}

test "a row that can't be read is reported before the record's other mistakes" with scenarios {
  // Line 2 is wanted but also barred, and two crosses are too many.
  plants = header + """
    Aki,,,9,2027-03-01,2027-03-10,2
    Beni,,,8,2027-03-02,2027-03-10,2
    Chie,,,7,2027-03-03,2027-03-10,2
    """
  record = record_header + """
    Aki,Beni,wanted
    Beni,Aki,barred
    Aki,Chie,made
    Beni,Chie,done
    """
  expect run_on(plants, "--crosses 1", record) == refusal(
    "in the record, line 5: status should be made, failed, wanted or barred, not \"done\""
  )
}

test "a record that can't be read is refused" with scenarios {
  expect run_on(greenhouse, "--record record.csv --crosses 4")
    == refusal("in the record, record.csv: no such file or folder")
}
