import cli
import io
import system
import ./old_module
import ./plant_file
import ./report
import ./search
import ./season { CrossCount, Limits, Relatedness, Season }

// Chooses a season's strawberry crosses.
data Options {
  plants: cli.File,                   // a CSV file of the candidates and their ancestors
  crosses: CrossCount = 24,           // how many crosses to make
  pair_limit: Relatedness = 0.25,     // two paired plants are less related than this
  overall_limit: Relatedness = 0.25,  // all the parents together should be less related than this
}

Options is cli.Cli { plants as "PLANTS" }

table Exit   | code: u8 {
  done       | 0
  fell_short | 1
  bad_input  | 2
  broke      | 3
}

fn read_season(options: Options) -> Season {
  file = plant_file.parse(io.read_text(options.plants.path()))
  names = file.candidates.map(plant => plant.name)
  Season {
    plants: file.candidates,
    relatedness: old_module.relatedness(file.family_tree, names),
    limits: Limits {
      crosses: options.crosses,
      pair: options.pair_limit,
      overall: options.overall_limit,
    },
  }
}

fn run(options: Options) -> Exit {
  season = read_season(options)
  old_list = old_module.old_list(season)
  plan = search.choose(season)
  io.write_stdout("{report.crossing_list(plan)}\n{report.comparison(plan, old_list)}") catch e {
    return complain(:broke, "output was lost: {e}")
  }

  shortfalls = report.shortfalls(plan)
  if shortfalls.is_empty() { :done } else { complain(:fell_short, shortfalls.join(" ")) }
}

fn complain(exit: Exit, message: Str) -> Exit {
  Log.line("crosses: {system.unquoted_line(message)}")
  exit
}

fn main() -> u8 {
  options = cli.read<Options>("crosses") catch e { return cli.report(e) }
  exit = run(options) catch e {
    match e {
      io.Error(error) => complain(:bad_input, error.unquoted())
      plant_file.Mistake(mistake) => complain(:bad_input, "{mistake}")
      old_module.AncestryLoop(found) =>
        complain(:bad_input, "a plant is its own ancestor: {found.names.join(" > ")}")
      old_module.BadAnswer(_) => complain(:broke, "the Python module gave an impossible answer")
    }
  }

  exit.code
}
