// What --ink does, from one color up to the whole command. test/ink.py has Chromium draw the
// result.
import server/scenarios { run_command }
import ./commands {
  ann, expect_output, expect_refusal, guessed, ladders, names_in, page_in, saved_extension, svg_in,
}
import ./injury { Injury }
import ./legs { History, injury_with, plain }
import ./main { with_tool }
import ./preview
import ./read_back { Element }
import ./samples { Sample, picked_sheets, read_sheet }
import ./sheets { sheet }

// The red, green and blue of a color such as #fff or #eeb287.
fn channels(color: Str) -> List<Int> {
  digits = color.strip_prefix("#") else panic("{color} isn't a color")
  step = digits.size / 3
  List.filled_by(3, index => {
    pair = digits[index * step..(index + 1) * step].repeat(2 / step)
    Int(pair.parse_digits(16) else panic("{color} isn't a color"))
  })
}

// Whether this prints on a printer that makes each dot black or white, whichever is nearer.
fn Element.prints_without_grays(self) -> Bool {
  rgb = channels(@attribute("fill"))
  30 * rgb[0] + 59 * rgb[1] + 11 * rgb[2] < 12800
}

// Every color is mixed with white as README.md says, and nothing else differs. Lines and notes stop
// at 70%. The joints' numbers don't pale.
fn expect_paler(pale_svg: Str, full_svg: Str, strength: Int) {
  (pale_page, full_page) = (read_back.read(pale_svg), read_back.read(full_svg))
  expect pale_svg.count("<") == full_svg.count("<")
  expect (pale_page.width, pale_page.height) == (full_page.width, full_page.height)
  (pales, fulls) = (pale_page.elements(), full_page.elements())
  for index, full in fulls {
    is_note = index < full_page.notes.size
    is_on_piece = not is_note and not full_page.pieces.is_empty()
    percent = if is_on_piece and full.is_joint_number() {
      100
    } else if is_note or full.is_line() {
      max(strength, 70)
    } else {
      strength
    }

    var restored = copy pales[index]
    for paint in ["fill", "stroke"] {
      (was, now) = (full.attribute(paint), pales[index].attribute(paint))
      if was == "" or was == "none" { continue }
      for part, value in channels(was) {
        expect (100 * channels(now)[part] - (25500 - (255 - value) * percent)).abs() <= 100
        expect value < 255 or channels(now)[part] == 255
      }

      restored.tag = restored.tag.replace(" {paint}='{now}'", " {paint}='{was}'")
    }

    expect restored == full
  }
}

// The option.

test "a paler print has the same files and words, and says the same" with scenarios {
  (arguments, ink, folder, said) = each(
    ("{ann} 6", 80, "leg", "Saved 4 sheets in leg.\n{ladders}"),
    ("{ann} 6", 100, "leg", "Saved 4 sheets in leg.\n{ladders}"),
    ("{ann} 6", 1, "leg", "Saved 4 sheets in leg.\n{ladders}"),
    (
      "Cy 'hit by a bus' 52 --paper letter --out year",
      85,
      "year",
      "Saved 16 sheets in year.\n" + guessed("buses"),
    ),
    ("{ann} 6 --extend 5:8", 90, "leg", saved_extension(2, 4, 6, 8) + ladders),
    ("{ann} 6 --preview 6", 80, "leg", "Saved leg/preview-6.svg.\n{ladders}"),
  )

  with_tool(() => {
    expect_output(arguments, said)
    names = names_in(folder)
    full = names.map(name => svg_in("{folder}/{name}"))
    expect not names.is_empty()

    expect_output("{arguments} --ink {ink}", said)
    expect names_in(folder) == names
    for index, name in names { expect_paler(svg_in("{folder}/{name}"), full[index], ink) }
  })
}

test "--ink 100 saves the same bytes as no --ink" with scenarios {
  patient = each(ann, "'דן ㊗' slipped --avoid 🧊 --seed -7 --paper letter")
  mode = each("", "--preview 6", "--extend 5:8", "--extend 5:8 --preview 5")
  with_tool(() => {
    expect run_command("{patient} 6 {mode} -o a").exit_code == 0
    expect run_command("{patient} 6 {mode} -o b --ink 100").exit_code == 0
    expect not names_in("a").is_empty() and names_in("a") == names_in("b")
    for name in names_in("a") { expect svg_in("a/{name}") == svg_in("b/{name}") }
  })
}

test "refuses an ink that isn't a whole number from 1 to 100" with scenarios {
  ink = each("0", "101", "80.5", "80%", "-1", "pale", "''", "", "99999999999999999999")
  mode = each("", "--preview 6", "--extend 5:8")
  with_tool(() => expect_refusal(run_command("{ann} 6 {mode} --ink {ink}"), "--ink"))
}

// What pales, and how far.

test paler_color {
  "eeb287", 80 => "f1c19f"
  "de8078", 80 => "e59993"
  "fff", 1     => "fff"
  "000", 80    => "333333"
  "000", 1     => "4c4c4c"
}

test "a paler sheet differs only in its colors, and what it takes to build stops at 70%" (
  sample: Sample,
  history: History,
  strength: Strength,
) {
  injury = each(sample.injury(), injury_with(history.leg(), sample.seed))
  for number in picked_sheets(injury, sample.pick) {
    full = sheet(injury, sample.paper, number)
    expect_paler(sheet(injury, sample.paper, number, strength), full, strength)
  }
}

test "a paler preview is the same picture, paler all over" (strength: Strength, seed: Int) {
  (injury, folds) = (Injury("Ann", "ladders", plain(3), seed), each(0, 3))
  expect_paler(preview.draw(injury, folds, strength), preview.draw(injury, folds), strength)
}

test "a pale leg's instructions stop at 70%, and its joints' numbers don't pale" with scenarios {
  with_tool(() => {
    expect_output("{ann} 6 --ink 10", "Saved 4 sheets in leg.\n{ladders}")
    expect run_command("{ann} 6 --ink 1 --extend 0:7").exit_code == 0
    for (file, words, color) in [
      ("sheet-1-of-4", "1. Cut", "#766e7f"),
      ("sheet-1-of-4", "joint 1", "#77707f"),
      ("sheet-1-of-4", "seed 503505607", "#ebeaed"),
      ("sheet-4-of-4", "The lump.", "#766e7f"),
      ("extension-1-sheet-1-of-3", "First, check your leg", "#766e7f"),
      ("extension-1-sheet-3-of-3", "foot", "#77707f"),
    ] {
      elements = page_in("leg/{file}.svg").elements()
      rows = elements.filter(element => element.text == words)
      expect rows.map(row => row.attribute("fill")) == [color]
    }
  })
}

test "at any ink, every word that it takes to build the leg prints without grays" (
  sample: Sample,
  history: History,
  strength: Strength,
) {
  injury = each(sample.injury(), injury_with(history.leg(), sample.seed))
  for number in picked_sheets(injury, sample.pick) {
    page = read_sheet(injury, sample.paper, number, strength)
    joints =
      page.pieces.flat_map(piece => piece.elements.filter(element => element.is_joint_number()))
    expect not joints.is_empty() and joints.all(name => name.attribute("fill") == "#77707f")
    words = joints + page.notes.filter(element => element.is_text())
    expect words.all(row => row.prints_without_grays())
  }
}

// Words that could be taken for markup.

test "only colors change, and not words or links that look like them" {
  expect faded("<g clip-path='url(#bed)'><text fill='#3b3048'>fill='#3b3048'</text></g>\n", 50)
    == "<g clip-path='url(#bed)'><text fill='#9d97a3'>fill='#3b3048'</text></g>\n"
}

test "a name that looks like a color or a footer is only words" {
  text = each(
    "fill='#eeb287'",
    "<g class='label'>",
    "<g class='notes'>",
    "a class='indelible'",
    "a > b='#",
  )
  injury = Injury(text, text, plain(2), 1, text)
  expect_paler(sheet(injury, :a4, 1, 10), sheet(injury, :a4, 1), 10)
}

// Emoji, which have colors of their own.

test "a row with an emoji is paled by the viewer, and not twice" {
  emoji = each("🪜", "⚽", "1\u{fe0f}\u{20e3}", "\u{20e3}")
  filter = "filter: invert(1) brightness(5%) invert(1)"
  expect faded("<text fill='#3b3048'>A {emoji}</text>", 5)
    == "<text fill='#3b3048' style='{filter}'>A {emoji}</text>"
}

test "all that Unicode calls an emoji is paled by the viewer, but for ASCII's digits and signs" {
  ranges = unicode.property_ranges("Emoji") else panic("there's no such property")
  for range in ranges.chunks(2) {
    for code in range[0]..=range[1] {
      emoji = Char.of(u32(code)) else panic("{code} isn't a character")
      expect faded("<text fill='#3b3048'>{emoji}</text>", 5).contains("filter") == (code > 127)
    }
  }
}

test "an emoji pales with no U+FE0F after it, on the card and in the lettering" with scenarios {
  emoji = each("㊗", "㊙", "〽", "〰")
  (mode, file) = each(("", "sheet-1-of-4"), ("--preview 6", "preview-6"))
  with_tool(() => {
    command = "'Ann {emoji}' 'fell off a ladder' 6 --ink 30"
    expect_output(command, "Saved 4 sheets in leg.\n{ladders}")
    expect run_command("{command} --avoid {emoji} {mode}").exit_code == 0
    page = page_in("leg/{file}.svg")
    lettering = page.elements().filter(element => element.text == "Avoid {emoji}")
    name = page.card().filter(element => element.text == "Ann {emoji}")
    expect not lettering.is_empty() and not name.is_empty()
    expect (name + lettering).all(row => row.attribute("style").contains("brightness(30%)"))
  })
}
