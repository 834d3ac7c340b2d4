import cli
import io
import system
import ./old_module
import ./plant_file
import ./report
import ./search
import ./season { Limits, Relatedness, Season }

// Chooses a season's strawberry crosses.
data Options {
  plants: cli.File,                   // a CSV file of the candidates and their ancestors
  crosses: CrossCount = 24,           // how many crosses to make
  pair_limit: Relatedness = 0.25,     // two paired plants are less related than this
  overall_limit: Relatedness = 0.25,  // all the parents together should be less related than this
}

type CrossCount = Size where it >= 1

Options is cli.Cli { plants as "PLANTS" }

table Exit   | code: u8 {
  done       | 0
  fell_short | 1
  bad_input  | 2
  broke      | 3
}

fn read_season(options: Options) -> Season {
  file = plant_file.parse(io.read_text(options.plants.path()))
  names = file.candidates.map(plant => plant.name)
  Season {
    plants: file.candidates,
    relatedness: old_module.relatedness(file.family_tree, names),
    limits: Limits {
      crosses: options.crosses,
      pair: options.pair_limit,
      overall: options.overall_limit,
    },
  }
}

fn stop(exit: Exit, message: Str) -> u8 {
  io.report(exit.code, "crosses: {system.unquoted_line(message)}")
}

fn main() -> u8 {
  options = cli.read<Options>("crosses") catch e { return cli.report(e) }
  season = read_season(options) catch e {
    return match e {
      io.Error(error) => stop(:bad_input, error.unquoted())
      plant_file.Mistake(mistake) => stop(:bad_input, "{mistake}")
      old_module.AncestryLoop(found) =>
        stop(:bad_input, "a plant is its own ancestor: {found.names.join(" > ")}")
      old_module.BadAnswer(_) => stop(:broke, "the Python module gave an impossible answer")
    }
  }

  plan = search.choose(season)
  shortfalls = report.shortfalls(plan)
  io.write_stdout(report.crossing_list(plan)) catch e {
    return stop(:broke, "output was lost: {e}")
  }

  for sentence in shortfalls { _ = stop(:fell_short, sentence) }
  if shortfalls.is_empty() { Exit.done.code } else { Exit.fell_short.code }
}
