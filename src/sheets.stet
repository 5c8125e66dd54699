// Puts the pieces on sheets of paper.
import markup
import ./drawing { document, moved }
import ./injury { Injury }
import ./layout { Layout, strip_height }
import ./lettering { label }
import ./marks
import ./palette
import ./pieces { Strip, lap_length, strip_count }

// Both are used sideways.
pub table Paper | width: Int | height: Int {
  a4            | 2970       | 2100
  letter        | 2794       | 2159
}

// What is printed is the same on either paper, and stays about 1 cm from its edges.
const printed_width = 2600
const printed_height = 1900

const strip_spacing = strip_height + 60

pub fn sheet_count(leg: Layout) -> Int { strip_count(leg).ceil_div(2) }

// A joint has the same number on its tab and on its lap, and both are hidden once it's made.
fn joint_number(x: Int, number: Int) -> Html {
  text = label(0, 0, 30, "joint {number}", palette.faint_ink)
  "<g transform='translate({x} {strip_height / 2}) rotate(-90)' text-anchor='middle'>{text}</g>"
}

fn draw_strip(injury: Injury, strip: Strip) -> Html {
  var parts: List<Html> = [joint_number(strip.to - strip.from + 70, strip.number + 1)]
  if strip.number > 0 { parts.push(joint_number(-40, strip.number)) }
  parts.append(strip.lines(injury.leg, injury.fracture()).map(marks.draw))
  "<g class='strip'>{parts}</g>"
}

fn strips_on(injury: Injury, index: Int) -> List<Html> {
  var parts = List<Html>()
  for number in 2 * index..min(2 * index + 2, strip_count(injury.leg)) {
    strip = draw_strip(injury, Strip(injury.leg, number))
    parts.push(moved(lap_length, number % 2 * strip_spacing, [strip]))
  }

  parts
}

// Sheets are numbered from 1.
pub fn sheet(injury: Injury, paper: Paper, number: Int) -> Text {
  require 1 <= number <= sheet_count(injury.leg)

  title = "Fold Once a Week, sheet {number} of {sheet_count(injury.leg)}"
  var parts = strips_on(injury, number - 1)
  parts.push(label(0, printed_height - 15, 28, title))
  parts.push(moved(1330, printed_height - 15, marks.key()))
  (left, top) = ((paper.width - printed_width) / 2, (paper.height - printed_height) / 2)
  document(title, paper.width, paper.height, [moved(left, top, parts)])
}
