// A lost sheet can be printed again, and fits the pieces that were printed before.
import fnv
import server/scenarios { run_command }
import ./commands { ann, names_in, page_in, sheet_files, svg_in }
import ./drawing
import ./layout
import ./legs { injury_with, plain }
import ./main { with_tool }
import ./placing { Paper, sheet_count }
import ./samples { Sample, picked_sheets, read_sheet }
import ./sheets { sheet }

// The six sheets of a twelve-week leg, and then its preview after the last fold.
fn saved_leg(arguments: Str, folder: Str) -> List<Text> {
  expect run_command("{arguments} -o {folder}").exit_code == 0
  expect run_command("{arguments} -o {folder} --preview 12").exit_code == 0
  (sheet_files("{folder}/", 6) + ["{folder}/preview-12.svg"]).map(file => svg_in(file))
}

// A hash of all that a command draws on its pieces, or in its preview, apart from the knee's card
// and the joints' numbers.
fn drawn_by(arguments: Str) -> u32 {
  expect run_command(arguments).exit_code == 0
  var listing = ""
  for name in names_in("leg") {
    page = page_in("leg/{name}")
    card = page.card()
    drawn = page.artwork()
    for element in drawn.filter(
      element => not card.has(element) and not element.is_joint_number()
    ) {
      listing.add("{name} {element.origin.x} {element.origin.y} {element.tag} {element.text}\n")
    }
  }

  fnv.hash_32(listing)
}

// A hash of the kind and the place of every cut and fold on a leg's pieces.
fn fingerprint(weeks: layout.Weeks, seed: Int?) -> u32 {
  injury = injury_with(plain(weeks), seed)
  var listing = ""
  for number in 1..=sheet_count(injury.leg) {
    for piece in read_sheet(injury, :a4, number).pieces {
      for line in piece.marks() {
        listing.add("{number} {line.attribute("class")} {drawing.through(line.corners())}\n")
      }
    }
  }

  fnv.hash_32(listing)
}

// With this version.

test "the same command makes the same leg, and another seed makes another" with scenarios {
  with_tool(() => {
    for arguments in ["-o a", "-o b", "-o c --seed 1"] {
      expect run_command("Ann ladders 6 {arguments}").exit_code == 0
    }

    expect svg_in("a/sheet-3-of-4.svg") == svg_in("b/sheet-3-of-4.svg")
    expect svg_in("a/sheet-3-of-4.svg") != svg_in("c/sheet-3-of-4.svg")
  })
}

test "every sheet comes out the same a month later, even over another leg" with scenarios {
  arguments = "{ann} 12 {each("", "--seed -5", "--paper letter --avoid Kevin")}"
  with_tool(() => {
    first = saved_leg(arguments, "a")
    scenarios.move_clock(30 * scenarios.day)
    expect saved_leg("Bob skiing 12", "b") != first
    expect saved_leg(arguments, "b") == first
  })
}

test "the seed on the label saves the same sheets again" with scenarios {
  with_tool(() => {
    expect run_command("{ann} 6 --out ann").exit_code == 0
    expect run_command("{ann} 6 --seed 503505607 --out again").exit_code == 0
    for name in sheet_files("", 4) { expect svg_in("ann/{name}") == svg_in("again/{name}") }
  })
}

test "a lost sheet can be printed again on the other paper" (sample: Sample) {
  for number in picked_sheets(sample.injury(), sample.pick) {
    // What's printed follows the move to the corner of the printed part.
    printed = Paper.all.map(paper => {
      (_, rest) = sheet(sample.injury(), paper, number).cut_text(")'>")
      "{rest else panic("the sheet is blank")}"
    })

    expect printed[0] == printed[1]
  }
}

// With a later one.

// A piece has to fit those that an earlier version printed, so these must never change.
test fingerprint {
  1, -7   => 4027715298
  6, none => 885261700
  7, 1    => 595703558
  52, 7   => 2313075400
}

// A piece has to match those that an earlier version printed, so these must never change. In 62
// weeks, every report that names the culprit comes up.
test "every cut, fold, worker, report and lettering is as it was" with scenarios {
  (arguments, hash) = each(
    ("{ann} 12", 1277283998),
    ("{ann} 12 --preview 12", 1982311035),
    ("Bo slipped 12 --avoid ice --seed -7 --paper letter", 1733089096),
    ("{ann} 6 --extend 5:8", 1658944151),
    ("{ann} 6 --extend 5:8 --preview 5", 1668141587),
    ("'דן Cohen הבן' 'נפלתי מסולם!' 62 --avoid 'סולמות גבוהים!'", 2627053738),
  )

  with_tool(() => { expect Int(drawn_by(arguments)) == hash })
}
