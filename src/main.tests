// Runs the real main, and the real Python module, on a simulated machine. The tests that do so are
// in end_to_end/, in a file for each subject.
import server/scenarios { CommandResult, run_command }

// Runs the program on this plants file, and with --record if there's a record.
pub fn run_on(plants: Str, options: Str = "", record: Str? = none) -> CommandResult {
  text = record else return run_with_files([("plants.csv", plants)], "plants.csv {options}")
  run_with_files(
    [("plants.csv", plants), ("record.csv", text)],
    "plants.csv --record record.csv {options}",
  )
}

// A test calls this directly only if it's about the command line itself.
pub fn run_with_files(files: [(Str, [u8])], arguments: Str) -> CommandResult {
  var result = CommandResult {}
  scenarios.run(main, autostart: false, files: files, () => { result = run_command(arguments) })
  result
}
