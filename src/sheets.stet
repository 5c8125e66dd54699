// Puts the pieces on sheets of paper.
import markup
import ./drawing { document, moved }
import ./foot
import ./injury { Injury }
import ./instructions
import ./knee
import ./layout { Layout, strip_height }
import ./lettering { label }
import ./lump
import ./marks
import ./palette
import ./picture
import ./pieces { Strip, lap_length, strip_count }

// Both are used sideways.
pub table Paper | width: Int | height: Int {
  a4            | 2970       | 2100
  letter        | 2794       | 2159
}

// What is printed is the same on either paper, and stays about 1 cm from its edges.
const printed_width = 2600
const printed_height = 1900

const strip_spacing = strip_height + 60

// The knee has the first sheet and the foot has the last. The other strips go two to a sheet.
pub fn sheet_count(leg: Layout) -> Int { 2 + strip_count(leg) / 2 }

// A joint has the same number on its tab and on its lap, and both are hidden once it's made.
fn joint_number(x: Int, number: Int) -> Html {
  text = label(0, 0, 30, "joint {number}", palette.faint_ink)
  "<g transform='translate({x} {strip_height / 2}) rotate(-90)' text-anchor='middle'>{text}</g>"
}

fn draw_strip(injury: Injury, strip: Strip) -> Html {
  var parts: List<Html> = [picture.on_strip(injury, strip)]
  parts.push(joint_number(strip.to - strip.from + 70, strip.number + 1))
  if strip.number > 0 { parts.push(joint_number(-40, strip.number)) }
  parts.append(strip.lines(injury.leg, injury.fracture()).map(marks.draw))
  "<g class='strip'>{parts}</g>"
}

fn first_sheet(injury: Injury) -> List<Html> {
  [
    moved(0, knee.overhang, [draw_strip(injury, Strip(injury.leg, 0))]),
    moved(0, 1300, instructions.getting_started()),
  ]
}

fn middle_sheet(injury: Injury, number: Int) -> List<Html> {
  first = 2 * number - 3
  List.filled_by(min(2, strip_count(injury.leg) - first), row => {
    moved(lap_length, row * strip_spacing, [draw_strip(injury, Strip(injury.leg, first + row))])
  })
}

fn last_sheet(injury: Injury) -> List<Html> {
  var rng = injury.dice(:sock)
  foot_parts = foot.picture(edit rng)
    + [joint_number(-40, strip_count(injury.leg))]
    + foot.lines().map(marks.draw)
  lump_parts = lump.picture(injury.fracture()) + [marks.draw(lump.outline())]
  [
    moved(lap_length, foot.rise, ["<g class='foot'>{foot_parts}</g>"]),
    moved(2290, 800, ["<g class='lump'>{lump_parts}</g>"]),
    label(2195, 1270, 36, "The lump."),
    moved(2010, 330, instructions.finishing()),
  ]
}

// Sheets are numbered from 1.
pub fn sheet(injury: Injury, paper: Paper, number: Int) -> Text {
  require 1 <= number <= sheet_count(injury.leg)

  title = "Fold Once a Week, sheet {number} of {sheet_count(injury.leg)}"
  var parts = if number == 1 {
    first_sheet(injury)
  } else if number == sheet_count(injury.leg) {
    last_sheet(injury)
  } else {
    middle_sheet(injury, number)
  }

  parts.push(label(0, printed_height - 15, 28, title))
  parts.push(moved(1330, printed_height - 15, marks.key()))
  (left, top) = ((paper.width - printed_width) / 2, (paper.height - printed_height) / 2)
  document(title, paper.width, paper.height, [moved(left, top, parts)])
}
