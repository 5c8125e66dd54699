// For tests that run the command: what it should say, and what it left on the simulated disk.
import server/scenarios { CommandResult, read_file, run_command }
import ./read_back { Page }

pub const ann = "Ann 'fell off a ladder'"

// The command's last line, for a culprit that was given with --avoid.
pub fn given(culprit: Str) -> Text { "It will read \"Avoid {culprit}\".\n" }

// Its last line for a culprit that it guessed.
pub fn guessed(culprit: Str) -> Text {
  "It will read \"Avoid {culprit}\". To change that, use --avoid.\n"
}

pub const ladders = guessed("ladders")

// The lines before that, for an extension that's saved in ./leg.
pub fn saved_extension(count: Int, joint: Int, first_week: Int, total: Int) -> Text {
  "Saved {count} sheets in leg.\nUndo joint {joint}, and keep the foot and the lump. "
    + "The new pleats are weeks {first_week} to {total}.\n"
}

// The command succeeds, and prints just this.
pub fn expect_output(arguments: Str, stdout: Str) {
  expect run_command(arguments) == CommandResult { stdout }
}

// The command line is refused for this reason, and ./leg isn't made.
pub fn expect_refusal(result: CommandResult, reason: Str) {
  expect result.exit_code == 2 and result.stdout == "" and result.stderr.contains(reason)
  expect scenarios.main_host()
    .edit_disk(disk => disk.folders.all((path, _) => not path.contains("leg")))
}

// What a series of sheets should be called. The prefix is such as "leg/" or "leg/extension-1-".
pub fn sheet_files(prefix: Str, count: Int) -> List<Text> {
  List.filled_by(count, index => {
    "{prefix}sheet-{(index + 1).zero_pad("{count}".size)}-of-{count}.svg"
  })
}

pub fn names_in(folder: Str) -> List<Text> {
  scenarios.main_host()
    .edit_disk(disk => disk.files.filter_map((path, _) => "{try path.cut_text("{folder}/").1}"))
    .sorted()
}

pub fn svg_in(file: Str) -> Text { read_file(file) else panic("{file} wasn't saved") }

pub fn page_in(file: Str) -> Page { read_back.read(svg_in(file)) }

// All the text in a saved file, with the tags and line breaks left out.
pub fn text_in(file: Str) -> Text {
  svg_in(file).split('<').map(source => "{source.cut('>').1 else ""}").join("").replace("\n", "")
}
