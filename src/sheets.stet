// Puts the pieces on sheets of paper.
import markup
import ./drawing { Area, Point, document, moved }
import ./fading { Strength, as_notes, faded_sheet, full_strength, indelible_text }
import ./foot
import ./fracture { Fracture }
import ./injury { Injury }
import ./instructions
import ./knee
import ./layout { Layout, strip_height }
import ./typesetting { text_at, label_row }
import ./lump
import ./marks
import ./palette
import ./picture
import ./pieces { Line, Strip, lap_length, strip_count }
import ./splicing

// Both are used sideways.
pub table Paper | width: Int | height: Int {
  a4            | 2970       | 2100
  letter        | 2794       | 2159
}

// What is printed is the same on either paper, and stays about 1 cm from its edges.
const printed_width = 2600
const printed_height = 1900

// The footer's first row says whose leg it is. Its second, on this baseline, has the sheet's title
// and key, and is as low as a printer can reach on A4.
const label_area = Area { x: 0, y: 1836, width: printed_width, height: 46 }
const title_y = 1910

const strip_spacing = strip_height + 60

// An extension's sheets have only its new strips.
fn first_printed_strip(leg: Layout) -> Int { leg.splice?.joint else 0 }

// The first strip shares a sheet with the instructions, and the others go two to a sheet.
fn strip_sheet_count(leg: Layout) -> Int { 1 + (strip_count(leg) - first_printed_strip(leg)) / 2 }

// A plain leg has one more sheet, for the foot.
pub fn sheet_count(leg: Layout) -> Int {
  strip_sheet_count(leg) + if leg.splice is none { 1 } else { 0 }
}

// Where the printed part begins. Pieces are placed from there.
fn Paper.corner(self) -> Point {
  Point { x: (@width - printed_width) / 2, y: (@height - printed_height) / 2 }
}

data PlacedStrip { strip: Strip, at: Point }

const foot_at = Point { x: lap_length, y: foot.rise }
const lump_at = Point { x: 2290, y: 800 }

fn strips_on(leg: Layout, number: Int) -> List<PlacedStrip> {
  require 1 <= number <= sheet_count(leg)

  if number == 1 {
    at = Point { x: if leg.splice is none { 0 } else { lap_length }, y: knee.overhang }
    return [PlacedStrip { strip: Strip(leg, first_printed_strip(leg)), at }]
  }

  if number > strip_sheet_count(leg) { return [] }
  first = first_printed_strip(leg) + 2 * number - 3
  List.filled_by(min(2, strip_count(leg) - first), row => {
    PlacedStrip {
      strip: Strip(leg, first + row),
      at: Point { x: lap_length, y: row * strip_spacing },
    }
  })
}

// No strip is left out or printed twice, and a kept one isn't printed again.
pub proof fn each_strip_has_one_place(leg: Layout, strip_number: Int, number: Int) {
  require 0 <= strip_number < strip_count(leg), 1 <= number <= sheet_count(leg)

  spec is_kept = leg.splice is some(splice) and strip_number < splice.joint
  spec home = (strip_number - first_printed_strip(leg) + 3) / 2
  claim is_kept or 1 <= home <= sheet_count(leg)
  claim strips_on(leg, number).count(placed => placed.strip == Strip(leg, strip_number))
    == if number == home and not is_kept { 1 } else { 0 }
}

// A home printer can't reach the outer 8 mm of its paper, and lines stay 1 mm above the footer.
fn is_printable(paper: Paper, at: Point, line: Line) -> Bool {
  line.points.all(point => {
    80 <= paper.corner().x + at.x + point.x <= paper.width - 80
      and 80 <= paper.corner().y + at.y + point.y <= paper.height - 80
      and at.y + point.y <= label_area.y - 10
  })
}

const foot_and_lump_fit = Paper.all.all(paper => {
  foot.lines().all(line => is_printable(paper, foot_at, line))
    and is_printable(paper, lump_at, lump.outline())
})

// Every cut and fold of every piece is inside the printer's margins, and clear of the footer.
pub proof fn pieces_fit(leg: Layout, fracture: Fracture, paper: Paper, number: Int, row: Int) {
  require 1 <= number <= sheet_count(leg), 0 <= row < strips_on(leg, number).size

  spec placed = strips_on(leg, number)[row]
  claim every line in placed.strip.lines(leg, fracture) { is_printable(paper, placed.at, line) }
  claim foot_and_lump_fit
}

// The label's space is inside the printer's margins too. `pieces_fit` keeps the pieces out of it.
pub proof fn label_fits(paper: Paper) {
  spec (left, top) = (paper.corner().x + label_area.x, paper.corner().y + label_area.y)
  claim 80 <= left and left + label_area.width <= paper.width - 80
  claim 80 <= top and top + label_area.height <= paper.height - 80
}

// Cutting out one strip never cuts into the other on its sheet.
pub proof fn strips_are_apart(leg: Layout, fracture: Fracture, number: Int) {
  require 1 <= number <= sheet_count(leg)

  spec strips = strips_on(leg, number)
  claim strips.size <= 2
  claim if strips is [upper, lower] {
    every above in upper.strip.lines(leg, fracture) {
      every below in lower.strip.lines(leg, fracture) {
        every a in above.points {
          every b in below.points { upper.at.y + a.y + 50 <= lower.at.y + b.y }
        }
      }
    }
  }
}

// A joint has the same number on its tab and on its lap, and both are hidden once it's made. Its
// gray is already as pale as will print in black and white.
fn joint_number(x: Int, name: Str) -> Html {
  text = indelible_text(30, name, palette.faint_ink)
  "<g transform='translate({x} {strip_height / 2}) rotate(-90)' text-anchor='middle'>{text}</g>"
}

fn draw_strip(injury: Injury, strip: Strip) -> Html {
  var parts: List<Html> = [picture.on_strip(injury, strip)]

  // A kept foot still has the number of its first joint.
  meets_kept_foot = injury.leg.splice is not none and strip.first_week == injury.leg.weeks
  tab_name = if meets_kept_foot { "foot" } else { "joint {strip.number + 1}" }
  parts.push(joint_number(strip.to - strip.from + 70, tab_name))
  if strip.number > 0 { parts.push(joint_number(-40, "joint {strip.number}")) }
  parts.append(strip.lines(injury.leg, injury.fracture()).map(marks.draw))
  "<g class='strip'>{parts}</g>"
}

fn foot_and_lump(injury: Injury) -> List<Html> {
  var rng = injury.dice(:sock)
  foot_parts = foot.picture(edit rng)
    + [joint_number(-40, "joint {strip_count(injury.leg)}")]
    + foot.lines().map(marks.draw)
  lump_parts = lump.picture(injury.fracture()) + [marks.draw(lump.outline())]
  [
    moved(foot_at.x, foot_at.y, ["<g class='foot'>{foot_parts}</g>"]),
    moved(lump_at.x, lump_at.y, ["<g class='lump'>{lump_parts}</g>"]),
  ]
}

// The numbers are written as the command takes them, with no commas.
fn label(injury: Injury) -> Html {
  weeks = injury.leg.original_weeks()
  var details = ", {weeks} {if weeks == 1 { "week" } else { "weeks" }}, seed {injury.seed}"
  if injury.leg.splice is not none { details.add(", extended") }
  for extension in splicing.extensions(injury.leg) { details.add(" {extension}") }
  "<g class='label'>{label_row(injury.patient, details, label_area, 28)}</g>\n"
}

// The first sheet says how to begin, and the foot's says how to finish.
fn instructions_on(injury: Injury, number: Int) -> List<Html> {
  if number > strip_sheet_count(injury.leg) {
    return [text_at(2195, 1270, 36, "The lump."), moved(2010, 330, instructions.finishing())]
  }

  if number > 1 { return [] }
  splice = injury.leg.splice else return [moved(0, 1300, instructions.getting_started())]
  [
    moved(0, 1095, instructions.checking(injury, splice)),
    moved(0, 1300, instructions.extending(splice)),
  ]
}

// Sheets are numbered from 1.
pub fn sheet(
  injury: Injury,
  paper: Paper,
  number: Int,
  strength: Strength = full_strength,
) -> Text {
  require 1 <= number <= sheet_count(injury.leg)

  extensions = splicing.extensions(injury.leg).size
  series = if extensions == 0 { "" } else { "extension {extensions}, " }
  title = "Fold Once a Week, {series}sheet {number} of {sheet_count(injury.leg)}"
  var parts = strips_on(injury.leg, number).map(placed => {
    moved(placed.at.x, placed.at.y, [draw_strip(injury, placed.strip)])
  })

  if number > strip_sheet_count(injury.leg) { parts.append(foot_and_lump(injury)) }
  footer = [label(injury), text_at(0, title_y, 28, title), moved(1330, title_y, marks.key())]
  parts.push(as_notes(instructions_on(injury, number) + footer))
  corner = paper.corner()
  faded_sheet(
    document(title, paper.width, paper.height, [moved(corner.x, corner.y, parts)]),
    strength,
  )
}
