// Runs the real main, and the real Python module, on a simulated machine. The tests that do so are
// in end_to_end/, in a file for each subject.
import server/scenarios { CommandResult, run_command }
import ./end_to_end/samples { header, tunnel }

// Runs the program on this plants file, and with --record if there's a record.
pub fn run_on(plants: Str, options: Str = "", record: Str? = none) -> CommandResult {
  text = record else return run_with_files([("plants.csv", plants)], "plants.csv {options}")
  run_with_files(
    [("plants.csv", plants), ("record.csv", text)],
    "plants.csv --record record.csv {options}",
  )
}

// A test calls this directly only if it's about the command line itself.
pub fn run_with_files(files: [(Str, [u8])], arguments: Str) -> CommandResult {
  var result = CommandResult {}
  scenarios.run(main, autostart: false, files: files, () => { result = run_command(arguments) })
  result
}

fn with_plants(plants: Str, scene: fn()) {
  scenarios.run(main, autostart: false, files: [("plants.csv", plants)], scene)
}

fn with_files(plants: Str, record_text: Str, scene: fn()) {
  scenarios.run(
    main,
    autostart: false,
    files: [("plants.csv", plants), ("record.csv", record_text)],
    scene,
  )
}

fn replan(options: Str) -> CommandResult { run_command("plants.csv --record record.csv {options}") }

test "a minimum of one day is the default, and keeps a one-day cross" with scenarios {
  with_plants(tunnel, () => {
    expect run_command("plants.csv --crosses 3 --overall-limit 0.5 --min-days 1") == CommandResult {
      stdout: """
        Crossing list
        #  Mother  Father  From        To          Quality  Relatedness
        1  Dai     Aki     2027-03-08  2027-03-10    7.800       0.0000
        2  Beni    Aki     2027-03-10  2027-03-10    8.500       0.0000
        3  Beni    Chie    2027-03-10  2027-03-22    7.700       0.0000

        Comparison                      Old list  New list
        Crosses                                3         3
        Expected quality                   8.000     8.000
        Overall relatedness               0.3055    0.3055
        Different parents                      4         4
        Most crosses of one plant              2         2
        Pairs never in flower together         0         0
        Plants short of flowers                0         0

        """,
    }

    expect run_command("plants.csv --min-days 1") == run_command("plants.csv")
  })
}

test "a cross with exactly --min-days is listed, and a shorter one is replaced" with scenarios {
  with_plants(tunnel, () => {
    expect run_command("plants.csv --crosses 3 --overall-limit 0.5 --min-days 3") == CommandResult {
      stdout: """
        Crossing list
        #  Mother  Father  From        To          Quality  Relatedness
        1  Dai     Aki     2027-03-08  2027-03-10    7.800       0.0000
        2  Beni    Chie    2027-03-10  2027-03-22    7.700       0.0000
        3  Beni    Dai     2027-03-10  2027-03-14    7.300       0.0000

        Comparison                      Old list  New list
        Crosses                                3         3
        Expected quality                   8.000     7.600
        Overall relatedness               0.3055    0.2916
        Different parents                      4         4
        Most crosses of one plant              2         2
        Pairs never in flower together         0         0
        Plants short of flowers                0         0

        """,
    }
  })
}

test "a cross that's one day short of --min-days is replaced" with scenarios {
  with_plants(tunnel, () => {
    expect run_command("plants.csv --crosses 3 --overall-limit 0.5 --min-days 4") == CommandResult {
      stdout: """
        Crossing list
        #  Mother  Father  From        To          Quality  Relatedness
        1  Emi     Aki     2027-03-02  2027-03-10    7.100       0.0000
        2  Beni    Chie    2027-03-10  2027-03-22    7.700       0.0000
        3  Beni    Dai     2027-03-10  2027-03-14    7.300       0.0000

        Comparison                      Old list  New list
        Crosses                                3         3
        Expected quality                   8.000     7.367
        Overall relatedness               0.3055    0.2361
        Different parents                      4         5
        Most crosses of one plant              2         2
        Pairs never in flower together         0         0
        Plants short of flowers                0         0

        """,
    }
  })
}

test "days before today don't count toward --min-days" with scenarios {
  with_plants(tunnel, () => {
    expect run_command("plants.csv --crosses 3 --overall-limit 0.5 --today 2027-03-12 --min-days 4")
      == CommandResult {
        stdout: """
          Crossing list
          #  Mother  Father  From        To          Quality  Relatedness
          1  Beni    Chie    2027-03-12  2027-03-22    7.700       0.0000
          2  Fuji    Beni    2027-03-15  2027-03-22    5.550       0.0000
          3  Fuji    Chie    2027-03-15  2027-03-25    5.250       0.0000

          Comparison                      Old list  New list
          Crosses                                3         3
          Expected quality                   8.000     6.167
          Overall relatedness               0.3055    0.3333
          Different parents                      4         3
          Most crosses of one plant              2         2
          Pairs never in flower together         0         0
          Plants short of flowers                0         0

          """,
      }
  })
}

test "a season is replanned with --min-days" with scenarios {
  rows = """
    mother,father,status
    Emi,Aki,made
    Aki,Beni,failed
    Chie,Fuji,wanted
    Beni,Chie,barred
    """
  with_files(tunnel, rows, () => {
    expect run_command(
      "plants.csv --crosses 4 --overall-limit 0.5 --record record.csv --today 2027-03-09 --min-days 3"
    )
      == CommandResult {
        stdout: """
          Crossing list
          #  Mother  Father  From        To          Quality  Relatedness  Status
          1  Emi     Aki     2027-03-02  2027-03-10    7.100       0.0000  made
          2  Dai     Chie    2027-03-09  2027-03-14    7.000       0.0000  new
          3  Beni    Dai     2027-03-10  2027-03-14    7.300       0.0000  new
          4  Chie    Fuji    2027-03-15  2027-03-25    5.250       0.0000  wanted

          Comparison                      Old list  New list
          Crosses                                4         4
          Expected quality                   7.825     6.663
          Overall relatedness               0.2968    0.2031
          Different parents                      4         6
          Most crosses of one plant              3         2
          Pairs never in flower together         0         0
          Plants short of flowers                0         0

          """,
      }
  })
}

test "a leap day counts, and a short list's warning names --min-days" with scenarios {
  plants = header + """
    Aki,,,9,2028-02-20,2028-03-01,2
    Beni,,,8,2028-02-28,2028-03-10,2
    Chie,,,7,2028-02-29,2028-03-20,2
    """
  with_plants(plants, () => {
    expect run_command("plants.csv --crosses 3 --overall-limit 0.5 --min-days 3") == CommandResult {
      exit_code: 1,
      stdout: """
        Crossing list
        #  Mother  Father  From        To          Quality  Relatedness
        1  Beni    Aki     2028-02-28  2028-03-01    8.500       0.0000
        2  Chie    Beni    2028-02-29  2028-03-10    7.500       0.0000

        Comparison                      Old list  New list
        Crosses                                3         2
        Expected quality                   8.000     8.000
        Overall relatedness               0.3333    0.3750
        Different parents                      3         3
        Most crosses of one plant              2         2
        Pairs never in flower together         0         0
        Plants short of flowers                0         0

        """,
      stderr: "crosses: Found 2 of the 3 crosses wanted. Flowering dates, flowers and the pair limit left no room for more. "
        + "Pairs with fewer days than --min-days weren't considered.\n",
    }
  })
}

test "a minimum longer than the season leaves no cross, and the old list as it was" with scenarios {
  with_plants(tunnel, () => {
    expect run_command("plants.csv --crosses 2 --overall-limit 0.9 --min-days 9999999")
      == CommandResult {
        exit_code: 1,
        stdout: """
          Crossing list
          No crosses.

          Comparison                      Old list  New list
          Crosses                                2         0
          Expected quality                   8.150         -
          Overall relatedness               0.3750         -
          Different parents                      3         -
          Most crosses of one plant              2         -
          Pairs never in flower together         0         -
          Plants short of flowers                0         -

          """,
        stderr: "crosses: Found 0 of the 2 crosses wanted. Flowering dates, flowers and the pair limit left no room for more. "
          + "Pairs with fewer days than --min-days weren't considered.\n",
      }
  })
}

test "a minimum of any size is accepted" with scenarios {
  with_plants(tunnel, () => {
    for days in ["9223372036854775807", "9223372036854775808", "9".repeat(60)] {
      expect run_command("plants.csv --min-days {days}") == run_command("plants.csv --min-days 99")
    }
  })
}

test "a minimum that isn't a whole number from 1 up is refused" with scenarios {
  with_plants(tunnel, () => {
    for days in ["0", "-1", "2.5", "3.0", "1e1", "3d", "three", "３", ""] {
      for option in ["--min-days {days}", "--min-days={days}"] {
        result = run_command("plants.csv {option}")
        expect result.exit_code == 2
          and result.stdout == ""
          and result.stderr.contains("--min-days")
      }
    }
  })
}

test "a made or wanted cross is listed however few days it has" with scenarios {
  with_files(tunnel, "mother,father,status\nAki,Beni,made\nAki,Dai,wanted\n", () => {
    result = replan("--crosses 3 --overall-limit 0.9 --today 2027-03-10 --min-days 4")
    expect result.exit_code == 0 and result.stderr == ""
    expect result.stdout.starts_with("""
      Crossing list
      #  Mother  Father  From        To          Quality  Relatedness  Status
      1  Aki     Beni    2027-03-10  2027-03-10    8.500       0.0000  made
      2  Aki     Dai     2027-03-10  2027-03-10    7.800       0.0000  wanted
      3  Beni    Chie    2027-03-10  2027-03-22    7.700       0.0000  new

      """)
  })
}

test "crosses that are too short for --min-days give no warning if they're made or wanted"
    with scenarios {
  with_files(tunnel, "mother,father,status\nDai,Aki,made\nBeni,Aki,wanted\n", () => {
    expect replan("--crosses 3 --overall-limit 0.5 --today 2027-03-09 --min-days 5")
      == CommandResult {
        stdout: """
          Crossing list
          #  Mother  Father  From        To          Quality  Relatedness  Status
          1  Dai     Aki     2027-03-08  2027-03-10    7.800       0.0000  made
          2  Beni    Aki     2027-03-10  2027-03-10    8.500       0.0000  wanted
          3  Beni    Chie    2027-03-10  2027-03-22    7.700       0.0000  new

          Comparison                      Old list  New list
          Crosses                                3         3
          Expected quality                   8.000     8.000
          Overall relatedness               0.3055    0.3055
          Different parents                      4         4
          Most crosses of one plant              2         2
          Pairs never in flower together         0         0
          Plants short of flowers                0         0

          """,
      }
  })
}

test "a short list's warning mentions both barred pairs and --min-days" with scenarios {
  with_files(tunnel, "mother,father,status\nBeni,Chie,barred\n", () => {
    expect replan("--crosses 1 --min-days 12").stderr
      == "crosses: Found 0 of the 1 crosses wanted. Flowering dates, flowers and the pair limit left no room for more. "
        + "Barred pairs weren't considered. Pairs with fewer days than --min-days weren't considered.\n"
  })
}

test "only the warning about a short list names --min-days, from 2 up" with scenarios {
  with_plants(tunnel, () => {
    expect run_command("plants.csv --min-days 2").stderr.contains("--min-days")
    expect run_command("plants.csv --crosses 1 --min-days 2").stderr
      == "crosses: Found no list this long under the overall limit of 0.25. This one, at 0.5000, is the closest.\n"
  })
}
