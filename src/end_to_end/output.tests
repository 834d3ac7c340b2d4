// What the program is expected to print, so that a test only has to spell out what varies.
import server/scenarios { CommandResult }

pub type Quality = Decimal(3)
pub type Overall = Decimal(4)

// A run that prints this list below its title, and compares it with the old one.
pub fn printed(
  list: Str,
  old_list: [Text],
  new_list: [Text],
  warnings: [Text] = [],
) -> CommandResult {
  var stdout = "Crossing list\n{list}\n\nComparison                      Old list  New list\n"
  for at, title in figure_titles {
    stdout.add("{title.pad_end(30)}{old_list[at].pad_start(10)}{new_list[at].pad_start(10)}\n")
  }

  if warnings.is_empty() { return CommandResult { stdout } }
  CommandResult { exit_code: 1, stdout, stderr: warning(warnings) }
}

const figure_titles: List<Text> = [
  "Crosses",
  "Expected quality",
  "Overall relatedness",
  "Different parents",
  "Most crosses of one plant",
  "Pairs never in flower together",
  "Plants short of flowers",
]

// One list's column of the comparison, in the order of those titles.
pub fn figures(
  crosses: Int,
  quality: Quality,
  overall: Overall,
  parents: Int,
  most_uses: Int,
  apart: Int = 0,
  short: Int = 0,
) -> List<Text> {
  ["{crosses}", quality.text(), overall.text(), "{parents}", "{most_uses}", "{apart}", "{short}"]
}

// The column of an empty list.
pub const no_figures: List<Text> = ["0", "-", "-", "-", "-", "-", "-"]

pub fn warning(sentences: [Text]) -> Text { "crosses: {sentences.join(" ")}\n" }

pub fn too_few(found: Int, wanted: Int) -> Text {
  "Found {found} of the {wanted} crosses wanted. "
    + "Flowering dates, flowers and the pair limit left no room for more."
}

pub const barred_pairs_left_out = "Barred pairs weren't considered."
pub const short_pairs_left_out = "Pairs with fewer days than --min-days weren't considered."

pub fn too_related(closest: Str, limit: Str) -> Text {
  "Found no list this long under the overall limit of {limit}. "
    + "This one, at {closest}, is the closest."
}

// A run that prints no list, because of a mistake in its input.
pub fn refusal(message: Str) -> CommandResult {
  CommandResult { exit_code: 2, stderr: "crosses: {message}\n" }
}
