// These tests run the real main on a simulated machine.
import fnv
import server/scenarios { read_file, run_command }
import ./commands {
  ann, expect_output, expect_refusal, given, guessed, ladders, names_in, page_in, sheet_files,
  svg_in,
}

pub fn with_tool(scene: fn()) {
  scenarios.run(main, autostart: false, files: [("taken", "")], scene)
}

test "saves numbered sheets in ./leg" with scenarios {
  with_tool(() => {
    expect_output("Ann ladders 6", "Saved 4 sheets in leg.\n{ladders}")
    expect svg_in("leg/sheet-3-of-4.svg").contains("width='297mm' height='210mm'")
  })
}

test "the lettering can be given, and markup in it stays text" with scenarios {
  with_tool(() => {
    expect run_command("Ann ladders 6 --avoid '<b> & co'").stdout.ends_with(given("<b> & co"))
    expect svg_in("leg/sheet-1-of-4.svg").contains("&lt;b&gt; &amp; co")
  })
}

test "takes another folder and another paper" with scenarios {
  with_tool(() => {
    expect run_command("Ann ladders 6 --paper letter -o a/b").exit_code == 0
    expect svg_in("a/b/sheet-1-of-4.svg").contains("width='279.4mm' height='215.9mm'")
  })
}

test "the same command makes the same leg, and another seed makes another" with scenarios {
  with_tool(() => {
    for arguments in ["-o a", "-o b", "-o c --seed 1"] {
      expect run_command("Ann ladders 6 {arguments}").exit_code == 0
    }

    expect svg_in("a/sheet-3-of-4.svg") == svg_in("b/sheet-3-of-4.svg")
    expect svg_in("a/sheet-3-of-4.svg") != svg_in("c/sheet-3-of-4.svg")
  })
}

test "a preview takes the place of the sheets, and can't fold more weeks than there are"
    with scenarios {
  impossible = each(-1, 7)
  with_tool(() => {
    expect run_command("Ann ladders 6 --preview 6").stdout.starts_with("Saved leg/preview-6.svg.")
    expect svg_in("leg/preview-6.svg").contains("leg after 6 folds")
    expect read_file("leg/sheet-1-of-4.svg") is none
    expect run_command("Ann ladders 6 --preview {impossible}").exit_code == 2
  })
}

test "refuses what isn't a recovery" with scenarios {
  arguments = each("Ann ladders 0", "Ann ladders -3", "Ann ladders six", "Ann 6", "' ' ladders 6")
  with_tool(() => {
    result = run_command(arguments)
    expect result.exit_code == 2 and result.stdout == ""
  })
}

test "says so if it can't save" with scenarios {
  with_tool(() => {
    result = run_command("Ann ladders 6 -o taken")
    expect result.exit_code == 1 and result.stdout == "" and result.stderr.contains("taken")
  })
}

test "says what it saved and what the lettering will read" with scenarios {
  (arguments, saved, culprit) = each(
    ("{ann} 6", "4 sheets in leg", "ladders"),
    ("{ann} 6 --preview 6", "leg/preview-6.svg", "ladders"),
    ("{ann} 1000000000 --preview 1000000000", "leg/preview-1000000000.svg", "ladders"),
    ("Bo slipped 1 --avoid ice --paper letter", "3 sheets in leg", "ice"),
    ("Cy 'hit by a bus' 52 --seed 7 --out year", "16 sheets in year", "buses"),
    ("Ann 'car accident' 6", "4 sheets in leg", "car accidents"),
    ("Di 'skiing accident' 12 --paper letter", "6 sheets in leg", "skiing accidents"),
    ("Di 'a skiing accident' 7", "4 sheets in leg", "skiing accidents"),
  )

  lettering = if arguments.contains("--avoid") { given(culprit) } else { guessed(culprit) }
  with_tool(() => expect_output(arguments, "Saved {saved}.\n{lettering}"))
}

// The six sheets of a twelve-week leg, and then its preview after the last fold.
fn saved_leg(arguments: Str, folder: Str) -> List<Text> {
  expect run_command("{arguments} -o {folder}").exit_code == 0
  expect run_command("{arguments} -o {folder} --preview 12").exit_code == 0
  (sheet_files("{folder}/", 6) + ["{folder}/preview-12.svg"]).map(file => svg_in(file))
}

test "every sheet comes out the same a month later, even over another leg" with scenarios {
  arguments = "{ann} 12 {each("", "--seed -5", "--paper letter --avoid Kevin")}"
  with_tool(() => {
    first = saved_leg(arguments, "a")
    scenarios.move_clock(30 * scenarios.day)
    expect saved_leg("Bob skiing 12", "b") != first
    expect saved_leg(arguments, "b") == first
  })
}

test "the seed on the label saves the same sheets again" with scenarios {
  with_tool(() => {
    expect run_command("{ann} 6 --out ann").exit_code == 0
    expect run_command("{ann} 6 --seed 503505607 --out again").exit_code == 0
    for name in sheet_files("", 4) { expect svg_in("ann/{name}") == svg_in("again/{name}") }
  })
}

test "refuses a preview of more than 5200 unfolded weeks" with scenarios {
  (weeks, folds) = each((5201, 0), (1_000_000_000, 999_994_799), (1_000_000, 0))
  with_tool(() => {
    result = run_command("{ann} {weeks} --preview {folds}")
    expect_refusal(result, "--preview can show at most 5200 unfolded weeks")
  })
}

test "any preview is either saved whole or refused with its reason" (
  weeks: Weeks,
  any_folds: Int,
  from_the_end: i8,
) with scenarios {
  folds = each(any_folds, weeks - Int(from_the_end))
  with_tool(() => {
    result = run_command("Ann ladders {weeks} --preview {folds}")
    if folds < 0 or folds > weeks {
      expect_refusal(result, "--preview must be from 0 to WEEKS")
    } else if weeks - folds > 5200 {
      expect_refusal(result, "--preview can show at most 5200 unfolded weeks")
    } else {
      expect result.exit_code == 0
      svg = svg_in("leg/preview-{folds}.svg")
      expect svg.count("class='week'") >= weeks - folds
      expect svg.contains("id='sock'") and svg.count("<svg ") == svg.count("</svg>")
    }
  })
}

test "a spliced leg's preview has folds up to the last total" with scenarios {
  with_tool(() => {
    expect_refusal(run_command("{ann} 6 --extend 5:8 --preview 9"), "--preview must be from 0 to")
    expect_refusal(run_command("{ann} 6 --extend 5:8 --preview -1"), "--preview must be from 0 to")
    expect_refusal(run_command("{ann} 6 --extend 5:5206 --preview 5"), "5200")
    expect run_command("{ann} 6 --extend 5:8 --preview 0").exit_code == 0
    expect_output("{ann} 6 --extend 5:8 --preview 8", "Saved leg/preview-8.svg.\n{ladders}")
    expect svg_in("leg/preview-8.svg").contains("id='lump'")
  })
}

// A hash of all that a command draws on its pieces, or in its preview, apart from the knee's card
// and the joints' numbers.
fn drawn_by(arguments: Str) -> u32 {
  expect run_command(arguments).exit_code == 0
  var listing = ""
  for name in names_in("leg") {
    page = page_in("leg/{name}")
    card = page.card()
    drawn = page.artwork()
    for element in drawn.filter(
      element => not card.has(element) and not element.is_joint_number()
    ) {
      listing.add("{name} {element.origin.x} {element.origin.y} {element.tag} {element.text}\n")
    }
  }

  fnv.hash_32(listing)
}

// A piece has to match those that an earlier version printed, so these must never change. In 62
// weeks, every report that names the culprit comes up.
test "every cut, fold, worker, report and lettering is as it was" with scenarios {
  (arguments, hash) = each(
    ("{ann} 12", 1277283998),
    ("{ann} 12 --preview 12", 1982311035),
    ("Bo slipped 12 --avoid ice --seed -7 --paper letter", 1733089096),
    ("{ann} 6 --extend 5:8", 1658944151),
    ("{ann} 6 --extend 5:8 --preview 5", 1668141587),
    ("'דן Cohen הבן' 'נפלתי מסולם!' 62 --avoid 'סולמות גבוהים!'", 2627053738),
  )

  with_tool(() => { expect Int(drawn_by(arguments)) == hash })
}
