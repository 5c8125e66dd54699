// Saving a plain leg, with the real main on a simulated machine. The other tests are by subject:
//
//   cards.tests       the knee's card, and names in any script
//   fading.tests      --ink
//   notes.tests       the label
//   preview.tests     --preview
//   reprinting.tests  printing a sheet again, with the pinned hashes
//   sheets.tests      the pieces, their lines and their joints
//   splicing.tests    --extend
//
// They share the helpers in commands.tests, legs.tests, read_back.tests and samples.tests.
import server/scenarios { run_command }
import ./commands { ann, expect_output, expect_refusal, given, guessed, ladders, svg_in }

// The machine has a file called "taken", where no folder can be made.
pub fn with_tool(scene: fn()) {
  scenarios.run(main, autostart: false, files: [("taken", "")], scene)
}

test "saves numbered sheets in ./leg" with scenarios {
  with_tool(() => {
    expect_output("Ann ladders 6", "Saved 4 sheets in leg.\n{ladders}")
    expect svg_in("leg/sheet-3-of-4.svg").contains("width='297mm' height='210mm'")
  })
}

test "the lettering can be given, and markup in it stays text" with scenarios {
  with_tool(() => {
    expect run_command("Ann ladders 6 --avoid '<b> & co'").stdout.ends_with(given("<b> & co"))
    expect svg_in("leg/sheet-1-of-4.svg").contains("&lt;b&gt; &amp; co")
  })
}

test "takes another folder and another paper" with scenarios {
  with_tool(() => {
    expect run_command("Ann ladders 6 --paper letter -o a/b").exit_code == 0
    expect svg_in("a/b/sheet-1-of-4.svg").contains("width='279.4mm' height='215.9mm'")
  })
}

test "refuses what isn't a recovery" with scenarios {
  arguments = each("Ann ladders 0", "Ann ladders -3", "Ann ladders six", "Ann 6", "' ' ladders 6")
  with_tool(() => {
    result = run_command(arguments)
    expect result.exit_code == 2 and result.stdout == ""
  })
}

test "says that a name can't be blank" with scenarios {
  with_tool(() => expect_refusal(run_command("' ' 'fell off a ladder' 6"), "blank"))
}

test "says so if it can't save" with scenarios {
  arguments = each("Ann ladders 6 -o taken", "{ann} 6 --out taken")
  with_tool(() => {
    result = run_command(arguments)
    expect result.exit_code == 1 and result.stdout == "" and result.stderr.contains("taken")
  })
}

test "says what it saved and what the lettering will read" with scenarios {
  (arguments, saved, culprit) = each(
    ("{ann} 6", "4 sheets in leg", "ladders"),
    ("{ann} 6 --preview 6", "leg/preview-6.svg", "ladders"),
    ("{ann} 1000000000 --preview 1000000000", "leg/preview-1000000000.svg", "ladders"),
    ("Bo slipped 1 --avoid ice --paper letter", "3 sheets in leg", "ice"),
    ("Cy 'hit by a bus' 52 --seed 7 --out year", "16 sheets in year", "buses"),
    ("Ann 'car accident' 6", "4 sheets in leg", "car accidents"),
    ("Di 'skiing accident' 12 --paper letter", "6 sheets in leg", "skiing accidents"),
    ("Di 'a skiing accident' 7", "4 sheets in leg", "skiing accidents"),
    ("Ed 'fell over' 2", "3 sheets in leg", "gravity"),
    ("FLO 'FELL OFF A PONY' 3", "3 sheets in leg", "PONIES"),
    ("Gus 'tripped over my cat' 8 -o ward/9", "5 sheets in ward/9", "the cat"),
  )

  lettering = if arguments.contains("--avoid") { given(culprit) } else { guessed(culprit) }
  with_tool(() => expect_output(arguments, "Saved {saved}.\n{lettering}"))
}
