// Which sheet each piece is on, and where, with the proof that they all fit. Sheets are numbered
// from 1.
import ./drawing { Area, Point }
import ./foot
import ./fracture { Fracture }
import ./knee
import ./layout { Layout, strip_height }
import ./lump
import ./pieces { Line, Strip, lap_length, strip_count }

// Both are used sideways.
pub table Paper | width: Int | height: Int {
  a4            | 2970       | 2100
  letter        | 2794       | 2159
}

// What is printed is the same on either paper, and stays about 1 cm from its edges.
const printed_width = 2600
const printed_height = 1900

// The footer's first row is the label. Its second, on this baseline, has the sheet's title
// and key, and is as low as a printer can reach on A4.
pub const label_area = Area { x: 0, y: 1836, width: printed_width, height: 46 }
pub const title_y = 1910

const strip_spacing = strip_height + 60

// An extension's sheets have only its new strips.
fn first_printed_strip(leg: Layout) -> Int { leg.splice?.joint else 0 }

// The first strip shares a sheet with the instructions, and the others go two to a sheet.
fn strip_sheet_count(leg: Layout) -> Int { 1 + (strip_count(leg) - first_printed_strip(leg)) / 2 }

// A plain leg has one more sheet, for the foot.
pub fn sheet_count(leg: Layout) -> Int {
  strip_sheet_count(leg) + if leg.splice is none { 1 } else { 0 }
}

// That sheet has the lump too, and no strips.
pub fn is_foot_sheet(leg: Layout, number: Int) -> Bool { number > strip_sheet_count(leg) }

// Where the printed part begins. Pieces are placed from there.
pub fn Paper.corner(self) -> Point {
  Point { x: (@width - printed_width) / 2, y: (@height - printed_height) / 2 }
}

pub data PlacedStrip { strip: Strip, at: Point }

pub const foot_at = Point { x: lap_length, y: foot.rise }
pub const lump_at = Point { x: 2290, y: 800 }

pub fn strips_on(leg: Layout, number: Int) -> List<PlacedStrip> {
  require 1 <= number <= sheet_count(leg)

  if number == 1 {
    at = Point { x: if leg.splice is none { 0 } else { lap_length }, y: knee.overhang }
    return [PlacedStrip { strip: Strip(leg, first_printed_strip(leg)), at }]
  }

  if is_foot_sheet(leg, number) { return [] }
  first = first_printed_strip(leg) + 2 * number - 3
  List.filled_by(min(2, strip_count(leg) - first), row => {
    PlacedStrip {
      strip: Strip(leg, first + row),
      at: Point { x: lap_length, y: row * strip_spacing },
    }
  })
}

// No strip is left out or printed twice, and a kept one isn't printed again.
pub proof fn each_strip_has_one_place(leg: Layout, strip_number: Int, number: Int) {
  require 0 <= strip_number < strip_count(leg), 1 <= number <= sheet_count(leg)

  spec is_kept = leg.splice is some(splice) and strip_number < splice.joint
  spec home = (strip_number - first_printed_strip(leg) + 3) / 2
  claim is_kept or 1 <= home <= sheet_count(leg)
  claim strips_on(leg, number).count(placed => placed.strip == Strip(leg, strip_number))
    == if number == home and not is_kept { 1 } else { 0 }
}

// A home printer can't reach the outer 8 mm of its paper, and lines stay 1 mm above the footer.
fn is_printable(paper: Paper, at: Point, line: Line) -> Bool {
  line.points.all(point => {
    80 <= paper.corner().x + at.x + point.x <= paper.width - 80
      and 80 <= paper.corner().y + at.y + point.y <= paper.height - 80
      and at.y + point.y <= label_area.y - 10
  })
}

const foot_and_lump_fit = Paper.all.all(paper => {
  foot.lines().all(line => is_printable(paper, foot_at, line))
    and is_printable(paper, lump_at, lump.outline())
})

// Every cut and fold of every piece is inside the printer's margins, and clear of the footer.
pub proof fn pieces_fit(leg: Layout, fracture: Fracture, paper: Paper, number: Int, row: Int) {
  require 1 <= number <= sheet_count(leg), 0 <= row < strips_on(leg, number).size

  spec placed = strips_on(leg, number)[row]
  claim every line in placed.strip.lines(leg, fracture) { is_printable(paper, placed.at, line) }
  claim foot_and_lump_fit
}

// The label's space is inside the printer's margins too. `pieces_fit` keeps the pieces out of it.
pub proof fn label_fits(paper: Paper) {
  spec (left, top) = (paper.corner().x + label_area.x, paper.corner().y + label_area.y)
  claim 80 <= left and left + label_area.width <= paper.width - 80
  claim 80 <= top and top + label_area.height <= paper.height - 80
}

// Cutting out one strip never cuts into the other on its sheet.
pub proof fn strips_are_apart(leg: Layout, fracture: Fracture, number: Int) {
  require 1 <= number <= sheet_count(leg)

  spec strips = strips_on(leg, number)
  claim strips.size <= 2
  claim if strips is [upper, lower] {
    every above in upper.strip.lines(leg, fracture) {
      every below in lower.strip.lines(leg, fracture) {
        every a in above.points {
          every b in below.points { upper.at.y + a.y + 50 <= lower.at.y + b.y }
        }
      }
    }
  }
}
