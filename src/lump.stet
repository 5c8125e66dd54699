// The bone-colored tab that locks the break. Its two heads go down the slits in the two bones, and
// its back bulges over the edge of the shin. It's measured like the leg, with the break at x = 0.
import markup
import ./drawing { Point, curve, ellipse, points, shape, stroke, through }
import ./fracture { Fracture, slit_distance }
import ./palette
import ./pieces { Line, lock_bottom, lock_top, neck_clearance }

const neck_top = lock_top + neck_clearance
const neck_bottom = lock_bottom - neck_clearance

// The right half of the cut edge, from top to bottom. The neck is exactly at the slit, so the tab
// leaves the teeth no room to part.
fn half() -> List<Point> {
  x = slit_distance
  back = curve([(0, 150), (60, 150), (115, 215), (x, neck_top)])
  head = points([
    (x + 8, neck_top - 32),
    (x + 85, neck_top + 25),
    (x + 85, neck_bottom - 25),
    (x + 8, neck_bottom + 32),
  ])

  back + head + curve([(x, neck_bottom), (90, 392), (40, 400), (0, 400)])
}

pub fn outline() -> Line {
  Line {
    kind: :cut,
    points: half() + half().reversed().map(point => Point { ..point, x: -point.x }),
  }
}

// The old break shows through it as a faint seam.
pub fn picture(fracture: Fracture) -> List<Html> {
  edge = through(outline().points)
  parts: List<Html> = [
    shape(edge, palette.bone_shade),
    ellipse(0, 255, 175, 122, palette.bone),
    stroke(through(fracture.edge_at(0)), 7, palette.bone_shade),
    stroke("M-78 222Q-52 182-14 177", 13, palette.white),
  ]

  ["<clipPath id='lump'><path d='{edge}'/></clipPath><g clip-path='url(#lump)'>{parts}</g>"]
}
