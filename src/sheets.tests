import fnv
import unicode
import ./drawing { Point }
import ./legs { injury_with, plain, spliced }
import ./preview
import ./read_back { Element, Piece, expect_label_is_clear }
import ./samples { Sample, on_paper, picked_sheets, read_sheet, strip_lines }

fn all_sheets(weeks: layout.Weeks) -> List<Text> {
  injury = injury_with(plain(weeks), 1)
  List.filled_by(sheet_count(injury.leg), index => sheet(injury, :a4, index + 1))
}

test "every piece, bone and scrap is printed, once each" {
  weeks = each(1..12)
  printed = all_sheets(weeks).join("")
  expect printed.count("class='strip'") == weeks / 2 + 2
  expect printed.count("class='foot'") == 1 and printed.count("class='lump'") == 1
  expect printed.count("class='bone'") == 2
  expect printed.count("class='scrap'") == min(weeks + 1, 8)
  expect printed.count("class='pennants'") == 1
}

test "each week has its report, once" {
  printed = all_sheets(12).join("")
  for left in 1..12 { expect printed.count(">{left} to go.<") == 1 }
  expect printed.count("The last one.") == 1
}

test "the first and last sheets say what to do, and every sheet has the key" {
  printed = all_sheets(6)
  expect printed[0].contains("1. Cut") and printed[3].contains("5. The last week")
  expect printed.all(text => text.contains("valley fold") and text.contains("mountain fold"))
}

test "black is used only for cuts and folds" {
  printed = all_sheets(each(1, 6, 20)).join("")
  marks = ["cut", "valley", "mountain"].sum(kind => printed.count("class='{kind}'"))
  expect printed.count("'#000'") == marks
  expect printed.count("stroke-dasharray") == marks
}

test "a piece's lines are painted last and uncropped, each on a white track" (sample: Sample) {
  for piece in picked_sheets(sample.injury(), sample.pick)
      .flat_map(number => sample.read(number).pieces) {
    count = piece.marks().size
    expect count > 0
    for pair in piece.elements.last_items(2 * count).chunks(2) {
      (track, line) = (pair[0], pair[1])
      expect line.is_line() and line.attribute("stroke") == "#000" and not line.is_cropped
      expect track.attribute("stroke") == "#fff" and track.corners() == line.corners()
    }
  }
}

// What README.md says a line with this pattern is.
fn documented_meaning(line: Element) -> Text {
  pattern = line.attribute("stroke-dasharray")
  if pattern == "none" { return "cut" }
  lengths = pattern.words().map(word => word.to_int() else 0)
  strokes = lengths.chunks(2).map(pair => pair[0])
  if lengths.size % 2 == 1 or lengths.any(length => length <= 0) { return "nothing" }
  match (strokes.any(length => length >= 15), strokes.any(length => length <= 5)) {
    (true, false) => "valley fold"
    (true, true) => "mountain fold"
    (false, _) => "nothing"
  }
}

test "every sheet's key calls each line what it is" (sample: Sample) {
  for number in picked_sheets(sample.injury(), sample.pick) {
    page = sample.read(number)
    var patterns = Map<Text, Text>()
    for line in page.notes.filter(element => element.is_line()) {
      // A sample's caption is the text that begins just past its end.
      end = line.corners()[1]
      captions = page.notes.filter(element => {
        not element.text.is_blank()
          and element.is_text()
          and 0 < element.anchor().x - end.x < 40
          and (element.anchor().y - end.y).abs() < 20
      })

      expect captions.map(caption => caption.text) == [documented_meaning(line)]
      patterns[captions[0].text] = line.attribute("stroke-dasharray")
    }

    expect patterns.size == 3

    // test/fold.py shows that each line's class is the way that the paper has to go there.
    for line in page.pieces.flat_map(piece => piece.marks()) {
      kind = line.attribute("class")
      caption = if kind == "cut" { kind } else { "{kind} fold" }
      expect patterns.get(caption) == line.attribute("stroke-dasharray")
    }
  }
}

test "a tab has its slit's number, and the joints count up from 1" (sample: Sample) {
  expect sample.read(1).pieces[0].tab_numbers() == [1]
  for number in picked_sheets(sample.injury(), sample.pick).filter(number => number > 1) {
    both = sample.read(number - 1).pieces + sample.read(number).pieces
    chain = both.filter(piece => piece.kind != "lump")
    for index in 1..chain.size {
      (tab, piece) = (chain[index - 1].tab_numbers(), chain[index])
      expect tab.size == 1 and piece.lap_numbers() == tab
      expect piece.tab_numbers() == if piece.kind == "foot" { [] } else { [tab[0] + 1] }
    }
  }
}

test "a sheet has the very lines that the proofs are about, in their places" (sample: Sample) {
  (injury, paper) = (sample.injury(), sample.paper)
  for number in picked_sheets(sample.injury(), sample.pick) {
    expected = if number == sheet_count(injury.leg) {
      [on_paper(foot.lines(), paper, foot_at), on_paper([lump.outline()], paper, lump_at)]
    } else {
      strip_lines(injury, paper, number)
    }

    page = sample.read(number)
    expect page.pieces.map(piece => piece.lines()) == expected
    expect (page.width, page.height) == if paper == :a4 { (2970, 2100) } else { (2794, 2159) }
  }
}

test "a lost sheet can be printed again on the other paper" (sample: Sample) {
  for number in picked_sheets(sample.injury(), sample.pick) {
    // What's printed follows the move to the corner of the printed part.
    printed = Paper.all.map(paper => {
      (_, rest) = sheet(sample.injury(), paper, number).cut_text(")'>")
      "{rest else panic("the sheet is blank")}"
    })

    expect printed[0] == printed[1]
  }
}

// A hash of the kind and the place of every cut and fold on a leg's pieces.
fn fingerprint(weeks: layout.Weeks, seed: Int?) -> u32 {
  injury = injury_with(plain(weeks), seed)
  var listing = ""
  for number in 1..=sheet_count(injury.leg) {
    for piece in read_sheet(injury, :a4, number).pieces {
      for line in piece.marks() {
        listing.add("{number} {line.attribute("class")} {drawing.through(line.corners())}\n")
      }
    }
  }

  fnv.hash_32(listing)
}

// A piece has to fit those that an earlier version printed, so these must never change.
test fingerprint {
  1, -7   => 4027715298
  6, none => 885261700
  7, 1    => 595703558
  52, 7   => 2313075400
}

// Measures from the piece's own origin, which is that of its lines, and then slides by `shift`.
fn on_piece(piece: Piece, corners: [Point], shift: Int) -> List<Point> {
  origin = piece.elements[piece.elements.size - 1].origin
  corners.map(point => Point { x: point.x - origin.x + shift, y: point.y - origin.y })
}

fn painted_teeth(piece: Piece) -> List<Point> {
  bones = piece.elements.filter(element => element.attribute("class") == "bone")
  bones.flat_map(bone => bone.corners())
}

test "the lower teeth are cut where the folds carry them to the upper ones" (sample: Sample) {
  leg = sample.injury().leg
  knee_piece = sample.read(1).pieces[0]
  upper = on_piece(knee_piece, painted_teeth(knee_piece), 0)
  expect upper.size == 9

  strips = sample.read(sheet_count(leg) - 1).pieces
  last = strips[strips.size - 1]
  shift = Strip(leg, strip_count(leg) - 1).from - leg.folded_length(leg.weeks)
  expect on_piece(last, painted_teeth(last), shift) == upper
  expect last.lines().count(cut => cut.size > 10 and on_piece(last, cut[1..10], shift) == upper)
    == 1
}

// The left and right of the card or ribbon that a text is written on, which is the last rectangle
// under its first letter.
fn background(text: Element, earlier: [Element]) -> (F64, F64) {
  (x, y) = (text.number("x"), text.number("y"))
  card = earlier.last_where(element => {
    element.tag.starts_with("rect ")
      and element.origin == text.origin
      and 0.0 <= x - element.number("x") <= element.number("width")
      and 0.0 <= y - element.number("y") <= element.number("height")
  }) else panic("{text.text} is on no card")

  (card.number("x"), card.number("x") + card.number("width"))
}

// Beyond ASCII there's no telling which font a viewer will use, or how wide its letters are. So
// such a text has to state its own length.
test "any text stays on its card or ribbon, in whatever font it's shown" (words: Text, pick: u8) {
  // In 62 weeks, every report that names the culprit comes up.
  text = "ᐊᓂ{words}"
  injury = Injury(text, text, plain(62), Int(pick), text)
  for number in picked_sheets(injury, pick) {
    for piece in read_sheet(injury, :a4, number).pieces {
      for index, element in piece.elements {
        if element.text.is_ascii() { continue }
        (left, right) = background(element, piece.elements[..index])
        x = element.number("x")
        expect left < x and x + element.number("textLength") < right
        expect element.attribute("lengthAdjust") == "spacingAndGlyphs"
      }
    }
  }
}

test "any one sheet gives its leg's name, weeks and seed, in a clear space" (
  sample: Sample,
  words: Text,
  times: u8,
) {
  name = "A" + words.repeat(Int(times))
  injury = Injury(name, "ladders", plain(sample.weeks), sample.seed)
  written: Html = "{unicode.words(name).join(" ")}"
  details = ", {sample.weeks} week{if sample.weeks > 1 { "s" } else { "" }}, seed {sample.seed}"
  for number in picked_sheets(sample.injury(), sample.pick) {
    page = read_sheet(injury, sample.paper, number)
    row = page.label()
    expect row.map(part => part.text).join("") == written.xml() + details
    expect_label_is_clear(page)

    // "1 to go." is printed at size 24.
    expect row.any(part => part.text.ends_with(details) and part.number("font-size") >= 24.0)
  }
}

test "the longest label has every extension, in the seed's size, in a clear space" {
  (a, b, c, d) = (999_999_997, 999_999_998, 999_999_999, 1_000_000_000)
  leg = spliced(a - 1, [(a - 2, a), (a - 1, b), (a, c), (b, d)])
  name = each("Ann", "W".repeat(300))
  injury = Injury(name, "fell off a ladder", leg, Int.min_value())
  page = read_sheet(injury, each(Paper.all), each(1, 2))
  row = page.label()
  expect row.map(part => part.text) == [
    name,
    ", {a - 1} weeks, seed {Int.min_value()}, extended {a - 2}:{a} {a - 1}:{b} {a}:{c} {b}:{d}",
  ]

  expect row[1].number("font-size") == 28.0
  expect_label_is_clear(page)
}

test "any knee's card has its whole seed, in a clear space" (sample: Sample, words: Text) {
  (weeks, seed) = each((sample.weeks, sample.seed), (1_000_000_000, Int.min_value()))
  injury = Injury("A{words}", "B{words}", plain(weeks), seed)
  for svg in [sheet(injury, sample.paper, 1), preview.draw(injury, weeks)] {
    card = read_back.read(svg).card()
    row = card.first_where(element => element.text == "seed {seed}") else panic("it has no seed")

    // "1 to go." is printed at size 24.
    expect row.number("font-size") >= 24.0
    face = card.first_where(element => element.attribute("fill") == "#fff") else panic("no card")
    expect row.bounds().is_inside(face.bounds())
    others = card.filter(element => element.is_text() and element != row)
    expect others.all(other => other.bounds().is_clear_of(row.bounds()))
  }
}

fn runs_right_to_left(row: Element) -> Bool { row.attribute("direction") == "rtl" }

test "all of a name's or a cause's rows run the way of its first letter, and no other row turns" (
  words: Text,
  times: u8,
  pick: u8,
) {
  (name, cause) = each(("דן", "fell"), ("Ann", "3 سلالم"), ("(𞤀)", "٣ cats"))
  rest = " {words} Cohen הבן".repeat(Int(times) % 8)
  injury = Injury(name + rest, cause + rest, plain(62), Int(pick), "סולמות")
  for number in picked_sheets(injury, pick) {
    page = read_sheet(injury, :a4, number)
    var expected = if name == "Ann" { List<Element>() } else { [page.label()[0]] }
    var heading = ""
    for row in page.card() {
      if row.attribute("textLength") == "" {
        heading = row.text
      } else if heading == if name == "Ann" { "How it happened" } else { "Property of" } {
        expected.push(row)
      }
    }

    expect page.elements().filter(runs_right_to_left) == expected
  }
}
