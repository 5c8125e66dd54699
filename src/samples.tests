// For tests of legs that are too long to save: picks a few of their sheets, and reads those back.
import ./drawing { Point }
import ./fading { Strength, full_strength }
import ./injury { Injury }
import ./layout { Weeks }
import ./legs { injury_with, plain }
import ./pieces { Line }
import ./placing { Paper, sheet_count, strips_on }
import ./read_back { Page }
import ./sheets

// Any plain leg on either paper, and one of its sheets.
pub data Sample { weeks: Weeks, seed: Int, paper: Paper, pick: u32 }

pub fn Sample.injury(self) -> Injury { injury_with(plain(@weeks), @seed) }

pub fn Sample.read(self, number: Int) -> Page { read_sheet(@injury(), @paper, number) }

// The picked sheet, the first and the last two. Those have the knee, the last week and the foot.
pub fn picked_sheets(injury: Injury, pick: u32) -> List<Int> {
  count = sheet_count(injury.leg)
  Set.of([1, 1 + Int(pick) % count, count - 1, count]).keys()
}

pub fn read_sheet(
  injury: Injury,
  paper: Paper,
  number: Int,
  strength: Strength = full_strength,
) -> Page {
  read_back.read(sheets.sheet(injury, paper, number, strength))
}

pub fn on_paper(lines: [Line], paper: Paper, at: Point) -> List<List<Point>> {
  (left, top) = (paper.corner().x + at.x, paper.corner().y + at.y)
  lines.map(line => line.points.map(point => Point { x: left + point.x, y: top + point.y }))
}

// Where the proofs have the lines of each strip on a sheet.
pub fn strip_lines(injury: Injury, paper: Paper, number: Int) -> List<List<List<Point>>> {
  strips_on(injury.leg, number).map(placed => {
    on_paper(placed.strip.lines(injury.leg, injury.fracture()), paper, placed.at)
  })
}
