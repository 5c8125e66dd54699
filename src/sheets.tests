// The pieces on a plain leg's sheets, read back from their SVG. test/fold.py cuts out and folds
// whole saved legs.
import ./drawing { Point }
import ./legs { injury_with, plain }
import ./read_back { Element, Piece }
import ./samples { Sample, on_paper, picked_sheets, strip_lines }

fn all_sheets(weeks: layout.Weeks) -> List<Text> {
  injury = injury_with(plain(weeks), 1)
  List.filled_by(sheet_count(injury.leg), index => sheet(injury, :a4, index + 1))
}

// What README.md says a line with this pattern is.
fn documented_meaning(line: Element) -> Text {
  pattern = line.attribute("stroke-dasharray")
  if pattern == "none" { return "cut" }
  lengths = pattern.words().map(word => word.to_int() else 0)
  strokes = lengths.chunks(2).map(pair => pair[0])
  if lengths.size % 2 == 1 or lengths.any(length => length <= 0) { return "nothing" }
  match (strokes.any(length => length >= 15), strokes.any(length => length <= 5)) {
    (true, false) => "valley fold"
    (true, true) => "mountain fold"
    (false, _) => "nothing"
  }
}

// Measures from the piece's own origin, which is that of its lines, and then slides by `shift`.
fn on_piece(piece: Piece, corners: [Point], shift: Int) -> List<Point> {
  origin = piece.elements[piece.elements.size - 1].origin
  corners.map(point => Point { x: point.x - origin.x + shift, y: point.y - origin.y })
}

fn painted_teeth(piece: Piece) -> List<Point> {
  bones = piece.elements.filter(element => element.attribute("class") == "bone")
  bones.flat_map(bone => bone.corners())
}

// Everything is printed.

test "every piece, bone and scrap is printed, once each" {
  weeks = each(1..12)
  printed = all_sheets(weeks).join("")
  expect printed.count("class='strip'") == weeks / 2 + 2
  expect printed.count("class='foot'") == 1 and printed.count("class='lump'") == 1
  expect printed.count("class='bone'") == 2
  expect printed.count("class='scrap'") == min(weeks + 1, 8)
  expect printed.count("class='pennants'") == 1
}

test "each week has its report, once" {
  printed = all_sheets(12).join("")
  for left in 1..12 { expect printed.count(">{left} to go.<") == 1 }
  expect printed.count("The last one.") == 1
}

test "the first and last sheets say what to do, and every sheet has the key" {
  printed = all_sheets(6)
  expect printed[0].contains("1. Cut") and printed[3].contains("5. The last week")
  expect printed.all(text => text.contains("valley fold") and text.contains("mountain fold"))
}

// Cuts and folds can be seen, and told apart.

test "black is used only for cuts and folds" {
  printed = all_sheets(each(1, 6, 20)).join("")
  marks = ["cut", "valley", "mountain"].sum(kind => printed.count("class='{kind}'"))
  expect printed.count("'#000'") == marks
  expect printed.count("stroke-dasharray") == marks
}

test "a piece's lines are painted last and uncropped, each on a white track" (sample: Sample) {
  for piece in picked_sheets(sample.injury(), sample.pick)
      .flat_map(number => sample.read(number).pieces) {
    count = piece.marks().size
    expect count > 0
    for pair in piece.elements.last_items(2 * count).chunks(2) {
      (track, line) = (pair[0], pair[1])
      expect line.is_line() and line.attribute("stroke") == "#000" and not line.is_cropped
      expect track.attribute("stroke") == "#fff" and track.corners() == line.corners()
    }
  }
}

test "every sheet's key calls each line what it is" (sample: Sample) {
  for number in picked_sheets(sample.injury(), sample.pick) {
    page = sample.read(number)
    var patterns = Map<Text, Text>()
    for line in page.notes.filter(element => element.is_line()) {
      // A sample's caption is the text that begins just past its end.
      end = line.corners()[1]
      captions = page.notes.filter(element => {
        not element.text.is_blank()
          and element.is_text()
          and 0 < element.anchor().x - end.x < 40
          and (element.anchor().y - end.y).abs() < 20
      })

      expect captions.map(caption => caption.text) == [documented_meaning(line)]
      patterns[captions[0].text] = line.attribute("stroke-dasharray")
    }

    expect patterns.size == 3

    // test/fold.py shows that each line's class is the way that the paper has to go there.
    for line in page.pieces.flat_map(piece => piece.marks()) {
      kind = line.attribute("class")
      caption = if kind == "cut" { kind } else { "{kind} fold" }
      expect patterns.get(caption) == line.attribute("stroke-dasharray")
    }
  }
}

// The pieces fit together.

test "a sheet has the very lines that the proofs are about, in their places" (sample: Sample) {
  (injury, paper) = (sample.injury(), sample.paper)
  for number in picked_sheets(sample.injury(), sample.pick) {
    expected = if number == sheet_count(injury.leg) {
      [on_paper(foot.lines(), paper, foot_at), on_paper([lump.outline()], paper, lump_at)]
    } else {
      strip_lines(injury, paper, number)
    }

    page = sample.read(number)
    expect page.pieces.map(piece => piece.lines()) == expected
    expect (page.width, page.height) == if paper == :a4 { (2970, 2100) } else { (2794, 2159) }
  }
}

test "a tab has its slit's number, and the joints count up from 1" (sample: Sample) {
  expect sample.read(1).pieces[0].tab_numbers() == [1]
  for number in picked_sheets(sample.injury(), sample.pick).filter(number => number > 1) {
    both = sample.read(number - 1).pieces + sample.read(number).pieces
    chain = both.filter(piece => piece.kind != "lump")
    for index in 1..chain.size {
      (tab, piece) = (chain[index - 1].tab_numbers(), chain[index])
      expect tab.size == 1 and piece.lap_numbers() == tab
      expect piece.tab_numbers() == if piece.kind == "foot" { [] } else { [tab[0] + 1] }
    }
  }
}

test "the lower teeth are cut where the folds carry them to the upper ones" (sample: Sample) {
  leg = sample.injury().leg
  knee_piece = sample.read(1).pieces[0]
  upper = on_piece(knee_piece, painted_teeth(knee_piece), 0)
  expect upper.size == 9

  strips = sample.read(sheet_count(leg) - 1).pieces
  last = strips[strips.size - 1]
  shift = Strip(leg, strip_count(leg) - 1).from - leg.folded_length(leg.weeks)
  expect on_piece(last, painted_teeth(last), shift) == upper
  expect last.lines().count(cut => cut.size > 10 and on_piece(last, cut[1..10], shift) == upper)
    == 1
}
