import big
import cli
import io
import system
import time { Date }
import ./dates { are_within_a_year }
import ./measures { is_too_related }
import ./old_module
import ./plan { Plan }
import ./plant_file
import ./plants { Plant, Relatedness }
import ./record { Record }
import ./record_file { BadRecord }
import ./report
import ./rules { record_fits }
import ./search
import ./season { CrossCount, Limits, Season }
import ./sheet

// No number of days is too large to ask for.
type MinDays = big.Integer where it.sign() > 0, "must be at least 1"

const one_day = big.Integer.from_int(1)

// Chooses a season's strawberry crosses.
data Options {
  plants: cli.File,                   // a CSV file of the candidates and their ancestors
  crosses: CrossCount = 24,           // how many crosses to make in the whole season
  pair_limit: Relatedness = 0.25,     // two paired plants are less related than this
  overall_limit: Relatedness = 0.25,  // all the parents together should be less related than this
  record: cli.File?,                  // a CSV file of the crosses made, failed, wanted or barred
  today: Date?,                       // plan no cross before this day, written like 2027-03-16
  min_days: MinDays = one_day,        // choose no cross with fewer days than this (at least 1)
}

Options is cli.Cli {
  plants as "PLANTS", today as "--today DATE", min_days as "--min-days N"
}

table Exit   | code: u8 {
  done       | 0
  fell_short | 1
  bad_input  | 2
  broke      | 3
}

fn read_season(options: Options) -> Season {
  claim if succeeds {
    result.limits.crosses == options.crosses
      and result.limits.pair == options.pair_limit
      and result.limits.overall == options.overall_limit
      and result.limits.min_days == min(options.min_days.value(), Int.max_value())
      and result.today == options.today
      and result.has_record == (options.record is not none)
  }

  claim if succeeds {
    last plant_file.parse returned parsed
      and last old_module.relatedness(family_tree, asked_for) returned rows
      and result.plants == parsed.candidates
      and family_tree == parsed.family_tree
      and asked_for == result.plants.map(plant => plant.name)
      and result.relatedness == rows
  }

  // Only the season's own dates are held against it.
  claim before dates.check(plants, today) {
    last plant_file.parse returned parsed and plants == parsed.candidates and today == options.today
  }

  // A wrong year would make a good record look bad, so it's reported first.
  claim before read_record(_, candidates) { are_within_a_year(candidates, options.today) }

  claim if succeeds { record_fits(result) }
  claim if succeeds and options.record is none { result.record.entries.is_empty() }
  claim if succeeds and options.record is not none {
    last record_file.parse(_, candidates) returned parsed
      and candidates == result.plants
      and result.record.entries == parsed.entries
  }

  file = plant_file.parse(io.read_text(options.plants.path()))
  dates.check(file.candidates, options.today)
  names = file.candidates.map(plant => plant.name)
  season = Season {
    plants: file.candidates,
    relatedness: old_module.relatedness(file.family_tree, names),
    limits: Limits {
      crosses: options.crosses,
      pair: options.pair_limit,
      overall: options.overall_limit,
      // The calendar has far fewer days than the largest Int, so more than that rules out no more.
      min_days: options.min_days.to_int() else Int.max_value(),
    },
    today: options.today,
    record: read_record(options.record, file.candidates),
    has_record: options.record is not none,
  }

  record_file.check(season)
  season
}

fn read_record(option: cli.File?, candidates: [Plant]) -> Record {
  file = option else return Record([])
  text = io.read_text(file.path()) catch e { fail BadRecord.unreadable(e) }
  record_file.parse(text, candidates)
}

spec fn falls_short(plan: Plan) -> Bool {
  report.is_short(plan) or is_too_related(plan.season, plan.crosses)
}

fn run(options: Options) -> Exit {
  season = read_season(options)
  old_list = old_module.old_list(season)
  plan = search.choose(season)
  io.write_stdout(report.page(plan, old_list)) catch e {
    return complain(:broke, "output was lost: {e}")
  }

  shortfalls = report.shortfalls(plan)
  if shortfalls.is_empty() { :done } else { complain(:fell_short, shortfalls.join(" ")) }
}

fn complain(exit: Exit, message: Str) -> Exit {
  claim result == exit and Log.line.calls.size == 1

  Log.line("crosses: {system.unquoted_line(message)}")
  exit
}

fn main() -> u8 {
  // Both lists are made from the file's plants, under the limits on the command line.
  claim before search.choose(season, _) {
    last cli.read<Options>(_, _, _, _, _) returned options
      and last read_season(options) returned given
      and identical(season, given)
      and last old_module.old_list(season_of_old) returned _
      and identical(season_of_old, given)
  }

  // What's printed is the plan that was chosen, and its comparison with the old list.
  claim before io.write_stdout(printed) {
    last search.choose returned plan
      and last old_module.old_list returned old_list
      and last cli.read<Options>(_, _, _, _, _) returned options
      and plan.season.has_record == (options.record is not none)
      and printed == report.page(plan, old_list).bytes
  }

  // No list is printed from dates that are a year apart.
  claim before io.write_stdout(_) {
    last search.choose returned plan and are_within_a_year(plan.season.plants, plan.season.today)
  }

  claim io.write_stdout.calls.size <= 1
  claim never uses Stdout except [io.write_stdout, cli.read, cli.report]

  // It exits with 0 or 1 exactly when it has printed that, and with 1 if the plan falls short.
  claim (result <= 1) == io.write_stdout returned _
  claim if result <= 1 {
    last search.choose returned plan and (result == 1) == falls_short(plan)
  }

  // Exit code 1 comes with the warning, and 0 with none.
  claim if result == 0 { Log.line never called }
  claim if result == 1 {
    last search.choose returned plan
      and last complain(_, message) returned _
      and message == report.shortfalls(plan).join(" ")
  }

  options = cli.read<Options>("crosses", reject_repeats: true) catch e { return cli.report(e) }
  exit = run(options) catch e {
    // Each failure words itself, so only its exit code is chosen here.
    match e {
      io.Error(error) => complain(:bad_input, error.unquoted())
      sheet.Mistake(_) | dates.YearApart(_) | old_module.AncestryLoop(_) | BadRecord(_) =>
        complain(:bad_input, "{e}")
      old_module.BadAnswer(_) => complain(:broke, "{e}")
    }
  }

  exit.code
}
