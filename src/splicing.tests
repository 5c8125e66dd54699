// What --extend does to the leg and its sheets. An extension's label, preview, pictures and reports
// are tested with a plain leg's, and test/fold.py splices and folds whole saved legs.
import random
import server/scenarios { run_command }
import ./commands {
  ann, expect_output, expect_refusal, given, ladders, names_in, page_in, saved_extension,
  sheet_files, svg_in,
}
import ./fracture { Fracture }
import ./injury { Injury }
import ./legs { History, injury_with, plain, splice_of, spliced }
import ./main { with_tool }
import ./pieces { Strip, strip_count }
import ./placing { Paper, sheet_count, sheet_of_strip }
import ./read_back { Page, expect_label_is_clear, words_of }
import ./reports
import ./samples { picked_sheets, read_sheet, strip_lines }

const four_times = "{ann} 7 --extend 1:9 --extend 2:12 --extend 5:13 --extend 9:20"

// The joint to undo, and the first week of each new strip.
fn new_strips(weeks: Weeks, pairs: [(Int, Int)]) -> (Int, List<Int>) {
  leg = spliced(weeks, pairs)
  joint = splice_of(leg).joint
  (joint, List.filled_by(strip_count(leg) - joint, index => Strip(leg, joint + index).first_week))
}

// The weeks on each of a sheet's strips, going by their countdowns.
fn weeks_in(file: Str, total: Int) -> Text {
  strips = svg_in(file).split_text("class='strip'").list()[1..].map(strip => {
    strip.split('>')
      .filter_map(text => {
        if text.starts_with("The last one.") { return "{total}" }
        left = try (try text.strip_suffix(" to go.</text")).to_int()
        "{total - left}"
      })
      .join("-")
  })

  strips.join(" and ")
}

// What follows this phrase, up to the next full stop.
fn phrase_after(words: Str, opening: Str) -> Text {
  (_, some(rest)) = words.cut_text(opening) else return ""
  "{rest.cut('.').0}"
}

// Whether a leg passes the check on an extension's first sheet, going by the words on its knee's
// card and on its last strip. Those show until the last fold.
fn passes_check(printed: Injury, first_sheet: Page) -> Bool {
  check = first_sheet.instructions().cut_text("Undo joint").0
  (weeks, some(seed)) = phrase_after(check, "card should show ").cut_text(" and ") else return false
  last_week = phrase_after(check, "should now end with week ").to_int() else return false

  original = Injury { ..printed, leg: plain(printed.leg.original_weeks()) }
  card = words_of(read_sheet(original, :a4, 1).card())
  last_sheet = sheet_of_strip(printed.leg, strip_count(printed.leg) - 1)
  strips = read_sheet(printed, :a4, last_sheet).pieces
  card.ends_with("Sentence {weeks} {seed}")
    and words_of(strips[strips.size - 1].elements)
      .contains("{reports.heading(last_week)} The last one.")
}

// The option.

test "refuses an extension that doesn't suit the leg" with scenarios {
  (arguments, reason) = each(
    ("8", "colon"),
    ("5:", "colon"),
    (":8", "colon"),
    ("5:8:9", "colon"),
    ("5.0:8", "colon"),
    ("'5: 8'", "colon"),
    ("''", "colon"),
    ("5:99999999999999999999", "a billion"),
    ("-1:8", "below 0"),
    ("5:8 --extend 4:9", "previous"),
    ("6:8", "FOLDS must be below"),
    ("5:8 --extend 8:9", "FOLDS must be below"),
    ("3:6", "TOTAL must be above"),
    ("3:5 --preview 6", "TOTAL must be above"),
    ("5:8 --extend 6:8", "TOTAL must be above"),
    ("5:1000000001", "above a billion"),
    ("0:7 --extend 0:8 --extend 0:9 --extend 0:10 --extend 0:11", "four times"),
  )

  with_tool(() => {
    result = run_command("{ann} 6 --extend {arguments}")
    expect_refusal(result, "--extend")
    expect result.stderr.contains(reason)
  })
}

test "refuses a fifth extension, though it would suit the leg" with scenarios {
  with_tool(() => expect_refusal(run_command("{four_times} --extend 12:21"), "four"))
}

test "saves only the last extension's sheets, and says where they go" with scenarios {
  (arguments, count, joint, first, total, strips) = each(
    ("{ann} 6 --extend 5:8", 2, 4, 6, 8, "6-7; 8"),
    ("{ann} 6 --extend 3:12", 3, 3, 5, 12, "5-6; 7-8 and 9-10; 11 and 12"),
    ("{ann} 6 --extend 5:8 --extend 6:12", 2, 5, 8, 12, "8-9; 10-11 and 12"),
    (four_times, 4, 6, 11, 20, "11-12; 13-14 and 15-16; 17-18 and 19; 20"),
    ("Bo slipped 1 --avoid ice --paper letter --extend 0:2", 2, 1, 1, 2, "1; 2"),
    (
      "{ann} 999999999 --extend 999999997:1000000000",
      2,
      500_000_000,
      999_999_999,
      1_000_000_000,
      "999999999; 1000000000",
    ),
  )

  with_tool(() => {
    lettering = if arguments.starts_with(ann) { ladders } else { given("ice") }
    expect_output(arguments, saved_extension(count, joint, first, total) + lettering)

    files = sheet_files("leg/extension-{arguments.count("--extend")}-", count)
    expect files.map(file => weeks_in(file, total)).join("; ") == strips
    expect count == scenarios.main_host()
      .edit_disk(disk => disk.files.count((path, _) => path.contains("leg")))
  })
}

// What is kept, and what is new.

test new_strips {
  6, [(5, 8)]                                 => (4, [6, 8])
  6, [(3, 12)]                                => (3, [5, 7, 9, 11, 12])
  6, [(5, 8), (6, 12)]                        => (5, [8, 10, 12])
  6, [(5, 8), (5, 9)]                         => (4, [6, 8, 9])
  1, [(0, 2)]                                 => (1, [1, 2])
  999_999_999, [(999_999_997, 1_000_000_000)] => (500_000_000, [999_999_999, 1_000_000_000])
}

test "just the knee and the strips with a folded week are kept, line for line" (history: History) {
  leg = history.leg(each(9, 60))
  splice = splice_of(leg)
  earlier = splice.earlier.value
  var rng = random.new(1)
  edge = Fracture(edit rng)
  for number in 0..strip_count(earlier) {
    strip = Strip(earlier, number)
    expect (number < splice.joint) == (strip.first_week <= splice.folds)
    if number < splice.joint {
      expect Strip(leg, number) == strip and strip.lines(leg, edge) == strip.lines(earlier, edge)
    }
  }
}

test "the scraps that weren't kept divide the new weeks evenly" (history: History) {
  leg = history.leg(each(9, 200))
  var stacks = List<Int>(), pleats = 0
  for week in splice_of(leg).first_week..=leg.weeks {
    pleats += 1
    if leg.scrap_after(week).width() == 0 { continue }
    expect leg.scrap_after(week).width() == leg.scrap_after(0).width()
    stacks.push(replace(edit pleats, 0))
  }

  stacks.sort()
  expect pleats == 0 and stacks[stacks.size - 1] - stacks[0] <= 1
}

test "an extension's sheets have just its strips, numbered on to the foot" (
  history: History,
  paper: Paper,
  pick: u32,
) {
  injury = injury_with(history.leg(each(12, 1_000_000_000)), 1)
  (leg, count) = (injury.leg, sheet_count(injury.leg))
  joint = splice_of(leg).joint
  for number in picked_sheets(injury, pick) {
    printed = read_sheet(injury, paper, number).pieces
    expect printed.map(piece => piece.lines()) == strip_lines(injury, paper, number)
    if number < count { expect printed.size == min(number, 2) }
    for row, piece in printed {
      lap = joint + max(2 * number - 3, 0) + row
      is_last = number == count and row == printed.size - 1
      expect piece.lap_numbers() == [lap]
      expect piece.tab_numbers() == if is_last { [] } else { [lap + 1] }
      expect piece.elements.any(element => element.text == "foot") == is_last
    }
  }
}

// The check on the first sheet.

test "an extension's first sheet begins with what to check" with scenarios {
  with_tool(() => {
    said = saved_extension(2, 5, 8, 12) + ladders
    expect_output("{ann} 6 --seed 7 --extend 5:8 --extend 6:12", said)
    words = page_in("leg/extension-2-sheet-1-of-2.svg").instructions()
    check = words.cut_text("Undo joint").0
    expect check.contains("card should show 6 weeks and seed 7.")
    expect check.contains("should now end with week 8.") and check.contains("correct the command")
    expect check.contains("no seed") and check.contains("label") and check.contains("teeth")
  })
}

test "an extension's check passes its own leg, and none with another seed, weeks or end" (
  history: History,
  seed: Int,
) {
  leg = history.leg(each(12, 1_000_000_000))
  earlier = splice_of(leg).earlier
  page = read_sheet(injury_with(leg, seed), :a4, 1)
  expect passes_check(injury_with(earlier.value, seed), page)
  expect not passes_check(injury_with(earlier.value, seed ^ 1), page)
  expect not passes_check(injury_with(leg, seed), page)

  // A plain leg of the original weeks, or of the last total, is right only for a first extension.
  for weeks in [leg.original_weeks(), earlier.weeks] {
    expect passes_check(injury_with(plain(weeks), seed), page) == (earlier.splice is none)
  }
}

// The other instructions there, and the joint that they name.

test "an extension's first sheet says how to splice it in" {
  page = read_sheet(injury_with(spliced(6, [(5, 8)]), 1), :a4, 1)
  words = page.notes.map(element => element.text).join(" ")
  expect words.contains("Undo joint 4") and words.contains("the foot and the lump")
  expect words.contains("The foot goes on last, whatever its number.")
}

test "an extension's instructions are clear of each other, its strip and the margins" (
  history: History,
  any_seed: Int,
  paper: Paper,
) {
  (leg, seed) = each(
    (history.leg(), any_seed),
    (spliced(999_999_999, [(999_999_997, 1_000_000_000)]), Int.min_value()),
  )

  page = read_sheet(injury_with(leg, seed), paper, 1)
  lines = page.pieces[0].marks()
  label_row = page.label()
  expect_label_is_clear(page)
  rows = page.notes.filter(element => element.is_text() and not label_row.has(element))
  for index, row in rows {
    // The tails of a paragraph's letters may hang into the top of its next row's room.
    body = read_back.Bounds {
      ..row.bounds(),
      top: row.bounds().top + 0.2 * row.number("font-size"),
    }

    expect lines.all(line => line.bounds().is_clear_of(body))
    expect rows[..index].all(other => other.bounds().is_clear_of(body))
  }
}

test "an extension's first sheet says which week its joint is in" with scenarios {
  (arguments, count, joint, week, total) = each(
    ("52 --extend 3:60", 15, 3, 5, 60),
    ("6 --seed 7 --extend 5:8 --extend 6:12", 2, 5, 8, 12),
    ("6 --extend 0:7 --ink 1", 3, 1, 1, 7),
    (
      "999999999 --seed -9223372036854775808 --extend 999999997:1000000000",
      2,
      500_000_000,
      999_999_999,
      1_000_000_000,
    ),
  )

  with_tool(() => {
    said = saved_extension(count, joint, week, total) + ladders
    expect_output("{ann} {arguments}", said)
    words = page_in("leg/{names_in("leg")[0]}").instructions()
    expect words.contains("at the start of week {week},") and not words.contains("Count")
  })
}

test "an extension's joint is at the start of the unfolded week that its sheet names" (
  history: History,
) {
  leg = history.leg(each(12, 1_000_000_000))
  splice = splice_of(leg)
  page = read_sheet(injury_with(leg, 1), :a4, 1)
  told = phrase_after(page.instructions(), "at the start of week ").cut(',').0
  week = told.to_int() else panic("it names no week")
  expect week > splice.folds

  // On the leg as it is, that week's heading is the first one after the joint.
  (earlier, joint) = (injury_with(splice.earlier.value, 1), page.pieces[0].lap_numbers()[0])
  number = sheet_of_strip(earlier.leg, joint)
  old_strips = read_sheet(earlier, :a4, number).pieces
  undone = old_strips.filter(piece => piece.lap_numbers() == [joint])
  expect undone.size == 1
  expect "Week {phrase_after(words_of(undone[0].elements), "Week ")}." == reports.heading(week)
}
