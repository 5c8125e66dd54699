// The lettering, such as "Avoid ladders", on one ribbon. A scrap is a part of that ribbon, cut
// through the letters.
//
// Scraps alone would spell it out week by week. So a few triangles are missing from them,
// and hang from the lower bone like pennants, until the last fold slides them into their gaps.
import markup
import ./drawing { Area, Point, cropped, moved, rectangle, shape, through }
import ./fracture { bone_bottom, lower_break_x, tooth_reach }
import ./layout { Layout, Scrap, lettering_width }
import ./palette
import ./typesetting { headline }

// The ribbon runs along the calf, just below the bone.
pub const top = 575
pub const bottom = 785

// The letters go nearly to the ends, so that even the last scrap is needed.
const margin = 22

const pennant_width = 200
const pennants_start = tooth_reach + 5

// Where the pennants end, along the ribbon. There are as many as the lower bone has room for.
fn pennants_end(leg: Layout) -> Int {
  // There's always at least one, and none is in the way of the last mountain.
  claim result >= pennants_start + pennant_width
  claim lower_break_x(leg) + result + 20 <= leg.pleat(leg.weeks).mountain

  room = leg.scrap_after(leg.weeks).from - pennants_start - 20
  pennants_start + room / pennant_width * pennant_width
}

// The pennants' zigzag edge, for a ribbon that starts at x.
pub fn pennant_edge(leg: Layout, x: Int) -> List<Point> {
  step = pennant_width / 2
  List.filled_by((pennants_end(leg) - pennants_start) / step + 1, index => {
    Point {
      x: x + pennants_start + index * step,
      y: if index % 2 == 0 { bone_bottom } else { bottom },
    }
  })
}

fn ribbon(lettering: Str) -> List<Html> {
  height = bottom - top
  letters = Area {
    x: margin,
    y: top + 14,
    width: lettering_width - 2 * margin,
    height: height - 28,
  }

  backing: List<Html> = [
    rectangle(0, top + 10, lettering_width, height - 10, palette.deep_muscle, 16),
    rectangle(0, top, lettering_width, height - 10, palette.yellow, 16),
  ]

  backing + headline(lettering, Area { ..letters, y: letters.y - 5 }, 150)
}

// Draws the scrap with its left edge at x.
pub fn draw(lettering: Str, leg: Layout, scrap: Scrap, x: Int) -> Html {
  gaps = shape(through(pennant_edge(leg, 0)), palette.muscle)
  area = Area { x: scrap.from, y: top, width: scrap.width(), height: bottom - top }
  moved(x - scrap.from, 0, ["<g class='scrap'>{cropped(area, ribbon(lettering) + [gaps])}</g>"])
}

// Draws the pennants under a lower bone whose break is at x.
pub fn draw_pennants(lettering: Str, leg: Layout, x: Int) -> Html {
  end = pennants_end(leg)

  // This runs past the cropped area, so that no hairline of ribbon shows at its edge.
  border = "h10V{bottom + 10}H{pennants_start - 10}V{bone_bottom}Z"
  surroundings = shape(through(pennant_edge(leg, 0)) + border, palette.muscle)
  area = Area { x: pennants_start, y: top, width: end - pennants_start, height: bottom - top }
  moved(x, 0, ["<g class='pennants'>{cropped(area, ribbon(lettering))}{surroundings}</g>"])
}
