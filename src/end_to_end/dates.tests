// --today, and the check that the season's dates are within a year.
import server/scenarios { CommandResult }
import ../main { run_on }
import ./output { figures, printed, refusal }
import ./samples { greenhouse, header, record_header, tunnel }

fn refusal_of_dates(earliest: Str, latest: Str) -> CommandResult {
  refusal("the season's dates are 365 days or more apart, from {earliest} to {latest}")
}

test "no cross is dated before today, which the old list ignores" with scenarios {
  expect run_on(greenhouse, "--crosses 3 --overall-limit 0.9 --today 2027-03-22") == printed(
    """
      #  Mother  Father  From        To          Quality  Relatedness
      1  Chie    Beni    2027-03-22  2027-03-22    7.700       0.0000
      2  Fuji    Beni    2027-03-22  2027-03-22    5.550       0.0000
      3  Fuji    Chie    2027-03-22  2027-03-25    5.250       0.0000
      """,
    old_list: figures(3, 8.000, 0.3055, parents: 4, most_uses: 2),
    new_list: figures(3, 6.167, 0.3333, parents: 3, most_uses: 2),
  )
}

test "a day before any flower changes nothing, and one after the last leaves no cross"
    with scenarios {
  expect run_on(greenhouse, "--today 2026-03-31") == run_on(greenhouse)
  late = run_on(greenhouse, "--today 2028-02-28")
  expect late.exit_code == 1 and late.stdout.starts_with("Crossing list\nNo crosses.\n")
}

test "a bad date is refused" with scenarios {
  for date in ["", "2027-02-29", "2027-3-16", "2027/03/16", "20270316", "20893", "２０２７-03-16"] {
    result = run_on(greenhouse, "--today={date}")
    expect result.exit_code == 2 and result.stdout == "" and result.stderr.contains("--today")
  }
}

test "a plant whose dates are last year's is refused, even if it has no flowers" with scenarios {
  flowers = each(3, 0)
  plants = tunnel.replace("2027-03-10,2027-03-22,3", "2026-03-10,2026-03-22,{flowers}")
  expect run_on(plants, "--crosses 3 --overall-limit 0.5")
    == refusal_of_dates("2026-03-10 (Beni)", "2027-03-30 (Fuji)")
}

test "--today is refused if it's 365 days from one of the dates, and not if it's 364"
    with scenarios {
  options = "--crosses 3 --overall-limit 0.5"
  expect run_on(tunnel, "{options} --today 2026-03-30")
    == refusal_of_dates("2026-03-30 (--today)", "2027-03-30 (Fuji)")
  expect run_on(tunnel, "{options} --today 2026-03-31") == run_on(tunnel, options)
  expect run_on(tunnel, "{options} --today 2028-02-28").exit_code == 1
  expect run_on(tunnel, "{options} --today 2028-02-29")
    == refusal_of_dates("2027-03-01 (Aki)", "2028-02-29 (--today)")
  expect run_on(tunnel, "{options} --today 0001-01-01")
    == refusal_of_dates("0001-01-01 (--today)", "2027-03-30 (Fuji)")
  expect run_on(tunnel, "{options} --today 9999-12-31")
    == refusal_of_dates("2027-03-01 (Aki)", "9999-12-31 (--today)")
}

test "one plant's own dates can be too far apart" with scenarios {
  plants = header + "Aki,,,9,2027-03-01,2028-03-10,3"
  expect run_on(plants) == refusal_of_dates("2027-03-01 (Aki)", "2028-03-10 (Aki)")
}

test "a wrong year is reported before any mistake in the record" with scenarios {
  wrong_year = refusal_of_dates("2027-03-01 (Aki)", "2028-03-09 (--today)")
  expect run_on(tunnel, "--record missing.csv --today 2028-03-09") == wrong_year
  for row in ["Aki,Nobody,made", "Aki,Beni,wanted"] {
    expect run_on(tunnel, "--today 2028-03-09", record_header + row) == wrong_year
  }
}
