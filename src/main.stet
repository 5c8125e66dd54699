// The command: reads who broke what, and saves the sheets.
import cli
import io
import printf
import unicode
import ./fading { Strength, full_strength }
import ./injury { Injury }
import ./layout { Layout, Weeks }
import ./placing { Paper }
import ./preview { max_unfolded_weeks }
import ./sheets
import ./splicing { Extension }

const command = "fold-once-a-week"

type Words = Text where not unicode.trim(it).is_empty(), "can't be blank"

// Makes SVG sheets for a paper leg whose broken shin closes by one pleat a week.
data Options {
  name: Words,  // whose leg it is
  cause: Words,  // how it happened, such as "fell off a ladder"
  weeks: Weeks,  // how many weeks they've been given
  avoid: Words?,  // what the lettering says to avoid, in place of a guess from CAUSE
  extend: List<Extension>,  // add weeks to a printed leg: FOLDS are folded, and it's now TOTAL
  ink: Strength = full_strength,  // how strongly to print, in percent
  out: cli.File?,  // the folder to save in, which is ./leg if none is given
  paper: Paper = :a4,  // the size of the sheets
  seed: Int?,  // any number, for another break, sock and set of reports
  preview: Int?,  // in place of the sheets, save a picture of the leg after this many folds
}

Options is cli.Cli {
  name as "NAME",
  cause as "CAUSE",
  weeks as "WEEKS",
  extend as "--extend FOLDS:TOTAL",
  ink as "--ink N",
  out as "-o --out FOLDER",
  paper as "--paper",
  preview as "--preview FOLDS"
}

// The leg after every extension, if each of them suits it.
fn Options.leg(self) -> Layout {
  var leg = Layout { weeks: @weeks }
  for extension in @extend {
    leg = splicing.extend(leg, extension) catch e { fail cli.invalid(command, e.message) }
  }

  leg
}

fn check_preview(leg: Layout, folds: Int) {
  claim if succeeds { leg.weeks - folds <= max_unfolded_weeks }

  if folds < 0 or folds > leg.weeks {
    if leg.splice is none {
      fail cli.invalid(command, "--preview must be from 0 to WEEKS")
    }

    fail cli.invalid(command, "--preview must be from 0 to the last --extend's TOTAL")
  }

  if leg.weeks - folds > max_unfolded_weeks {
    fail cli.invalid(command, "--preview can show at most 5200 unfolded weeks")
  }
}

fn save_sheets(injury: Injury, paper: Paper, strength: Strength, folder: Path) {
  count = placing.sheet_count(injury.leg)
  for number in 1..=count {
    name = sheets.file_name(injury.leg, number)
    io.save("{folder}/{name}", sheets.sheet(injury, paper, number, strength), durable: false)
  }

  Console.print("Saved {count.with_noun("sheet", "sheets")} in {folder}.")
  if injury.leg.splice is some(splice) {
    pleats = "The new pleats are weeks {splice.first_week} to {injury.leg.weeks}."
    Console.print("Undo joint {splice.joint}, and keep the foot and the lump. {pleats}")
  }
}

fn save_preview(injury: Injury, folds: Int, strength: Strength, folder: Path) {
  proved require injury.leg.weeks - folds <= max_unfolded_weeks

  path: Path = "{folder}/preview-{folds}.svg"
  io.save(path, preview.draw(injury, folds, strength), durable: false)
  Console.print("Saved {path}.")
}

fn run(options: Options, leg: Layout) {
  proved require if options.preview is some(folds) { leg.weeks - folds <= max_unfolded_weeks }

  injury = Injury(options.name, options.cause, leg, options.seed, options.avoid)
  folder: Path = if options.out is some(out) { out.path() } else { "leg" }
  io.make_folders(folder)
  match options.preview {
    some(folds) => save_preview(injury, folds, options.ink, folder)
    none => save_sheets(injury, options.paper, options.ink, folder)
  }

  hint = if options.avoid is none { " To change that, use --avoid." } else { "" }
  Console.print("It will read \"{printf.replace_control_chars(injury.lettering())}\".{hint}")
}

fn main() -> u8 {
  // Only the command line decides what's saved, so a lost sheet can be printed again.
  claim never uses Clock
  claim never uses Random
  claim never uses settings except [cli.read]
  claim never uses files except [io.make_folders, io.save]

  options = cli.read<Options>(command) catch e { return cli.report(e) }
  leg = options.leg() catch e { return cli.report(e) }
  if options.preview is some(folds) {
    check_preview(leg, folds) catch e { return cli.report(e) }
  }

  run(options, leg) catch e { return io.report(1, "fold-once-a-week: {e}") }
  0
}
