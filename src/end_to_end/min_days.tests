// --min-days, which leaves out the crosses that have too few days.
import server/scenarios
import ../main { run_on }
import ./output {
  barred_pairs_left_out, figures, no_figures, printed, short_pairs_left_out, too_few, too_related,
  warning,
}
import ./samples { header, record_header, tunnel }

test "a minimum of one day is the default, and keeps a one-day cross" with scenarios {
  expect run_on(tunnel, "--crosses 3 --overall-limit 0.5 --min-days 1") == printed(
    """
      #  Mother  Father  From        To          Quality  Relatedness
      1  Dai     Aki     2027-03-08  2027-03-10    7.800       0.0000
      2  Beni    Aki     2027-03-10  2027-03-10    8.500       0.0000
      3  Beni    Chie    2027-03-10  2027-03-22    7.700       0.0000
      """,
    old_list: figures(3, 8.000, 0.3055, parents: 4, most_uses: 2),
    new_list: figures(3, 8.000, 0.3055, parents: 4, most_uses: 2),
  )

  expect run_on(tunnel, "--min-days 1") == run_on(tunnel)
}

test "a cross with exactly --min-days is listed, and a shorter one is replaced" with scenarios {
  expect run_on(tunnel, "--crosses 3 --overall-limit 0.5 --min-days 3") == printed(
    """
      #  Mother  Father  From        To          Quality  Relatedness
      1  Dai     Aki     2027-03-08  2027-03-10    7.800       0.0000
      2  Beni    Chie    2027-03-10  2027-03-22    7.700       0.0000
      3  Beni    Dai     2027-03-10  2027-03-14    7.300       0.0000
      """,
    old_list: figures(3, 8.000, 0.3055, parents: 4, most_uses: 2),
    new_list: figures(3, 7.600, 0.2916, parents: 4, most_uses: 2),
  )
}

test "a cross that's one day short of --min-days is replaced" with scenarios {
  expect run_on(tunnel, "--crosses 3 --overall-limit 0.5 --min-days 4") == printed(
    """
      #  Mother  Father  From        To          Quality  Relatedness
      1  Emi     Aki     2027-03-02  2027-03-10    7.100       0.0000
      2  Beni    Chie    2027-03-10  2027-03-22    7.700       0.0000
      3  Beni    Dai     2027-03-10  2027-03-14    7.300       0.0000
      """,
    old_list: figures(3, 8.000, 0.3055, parents: 4, most_uses: 2),
    new_list: figures(3, 7.367, 0.2361, parents: 5, most_uses: 2),
  )
}

test "days before today don't count toward --min-days" with scenarios {
  expect run_on(tunnel, "--crosses 3 --overall-limit 0.5 --today 2027-03-12 --min-days 4")
    == printed(
      """
        #  Mother  Father  From        To          Quality  Relatedness
        1  Beni    Chie    2027-03-12  2027-03-22    7.700       0.0000
        2  Fuji    Beni    2027-03-15  2027-03-22    5.550       0.0000
        3  Fuji    Chie    2027-03-15  2027-03-25    5.250       0.0000
        """,
      old_list: figures(3, 8.000, 0.3055, parents: 4, most_uses: 2),
      new_list: figures(3, 6.167, 0.3333, parents: 3, most_uses: 2),
    )
}

test "a season is replanned with --min-days" with scenarios {
  record = """
    mother,father,status
    Emi,Aki,made
    Aki,Beni,failed
    Chie,Fuji,wanted
    Beni,Chie,barred
    """
  options = "--crosses 4 --overall-limit 0.5 --today 2027-03-09 --min-days 3"
  expect run_on(tunnel, options, record) == printed(
    """
      #  Mother  Father  From        To          Quality  Relatedness  Status
      1  Emi     Aki     2027-03-02  2027-03-10    7.100       0.0000  made
      2  Dai     Chie    2027-03-09  2027-03-14    7.000       0.0000  new
      3  Beni    Dai     2027-03-10  2027-03-14    7.300       0.0000  new
      4  Chie    Fuji    2027-03-15  2027-03-25    5.250       0.0000  wanted
      """,
    old_list: figures(4, 7.825, 0.2968, parents: 4, most_uses: 3),
    new_list: figures(4, 6.663, 0.2031, parents: 6, most_uses: 2),
  )
}

test "a made or wanted cross is listed however few days it has, with no warning" with scenarios {
  // Aki shares one day with Beni, and three with Dai, some of which have passed.
  (rows, options, made, wanted) = each(
    (
      "Aki,Beni,made\nAki,Dai,wanted\n",
      "--overall-limit 0.9 --today 2027-03-10 --min-days 4",
      "1  Aki     Beni    2027-03-10  2027-03-10    8.500       0.0000  made",
      "2  Aki     Dai     2027-03-10  2027-03-10    7.800       0.0000  wanted",
    ),
    (
      "Dai,Aki,made\nBeni,Aki,wanted\n",
      "--overall-limit 0.5 --today 2027-03-09 --min-days 5",
      "1  Dai     Aki     2027-03-08  2027-03-10    7.800       0.0000  made",
      "2  Beni    Aki     2027-03-10  2027-03-10    8.500       0.0000  wanted",
    ),
  )
  expect run_on(tunnel, "--crosses 3 {options}", record_header + rows) == printed(
    """
      #  Mother  Father  From        To          Quality  Relatedness  Status
      {made}
      {wanted}
      3  Beni    Chie    2027-03-10  2027-03-22    7.700       0.0000  new
      """,
    old_list: figures(3, 8.000, 0.3055, parents: 4, most_uses: 2),
    new_list: figures(3, 8.000, 0.3055, parents: 4, most_uses: 2),
  )
}

test "a leap day counts, and a short list's warning names --min-days" with scenarios {
  plants = header + """
    Aki,,,9,2028-02-20,2028-03-01,2
    Beni,,,8,2028-02-28,2028-03-10,2
    Chie,,,7,2028-02-29,2028-03-20,2
    """
  expect run_on(plants, "--crosses 3 --overall-limit 0.5 --min-days 3")
    == printed(
      """
        #  Mother  Father  From        To          Quality  Relatedness
        1  Beni    Aki     2028-02-28  2028-03-01    8.500       0.0000
        2  Chie    Beni    2028-02-29  2028-03-10    7.500       0.0000
        """,
      old_list: figures(3, 8.000, 0.3333, parents: 3, most_uses: 2),
      new_list: figures(2, 8.000, 0.3750, parents: 3, most_uses: 2),
      warnings: [too_few(2, wanted: 3), short_pairs_left_out],
    )
}

test "a minimum longer than the season leaves no cross, and the old list as it was" with scenarios {
  expect run_on(tunnel, "--crosses 2 --overall-limit 0.9 --min-days 9999999")
    == printed(
      "No crosses.",
      old_list: figures(2, 8.150, 0.3750, parents: 3, most_uses: 2),
      new_list: no_figures,
      warnings: [too_few(0, wanted: 2), short_pairs_left_out],
    )
}

test "a short list's warning mentions both barred pairs and --min-days" with scenarios {
  record = record_header + "Beni,Chie,barred\n"
  expect run_on(tunnel, "--crosses 1 --min-days 12", record).stderr
    == warning([too_few(0, wanted: 1), barred_pairs_left_out, short_pairs_left_out])
}

test "only the warning about a short list names --min-days, from 2 up" with scenarios {
  expect run_on(tunnel, "--min-days 2").stderr.contains("--min-days")
  expect run_on(tunnel, "--crosses 1 --min-days 2").stderr
    == warning([too_related("0.5000", limit: "0.25")])
}

test "a minimum of any size is accepted" with scenarios {
  for days in ["9223372036854775807", "9223372036854775808", "9".repeat(60)] {
    expect run_on(tunnel, "--min-days {days}") == run_on(tunnel, "--min-days 99")
  }
}

test "a minimum that isn't a whole number from 1 up is refused" with scenarios {
  for days in ["0", "-1", "2.5", "3.0", "1e1", "3d", "three", "３", ""] {
    for option in ["--min-days {days}", "--min-days={days}"] {
      result = run_on(tunnel, option)
      expect result.exit_code == 2 and result.stdout == "" and result.stderr.contains("--min-days")
    }
  }
}
