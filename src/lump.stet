// The bone-colored lump that locks the break. Its two heads go down the slits in the two bones, and
// its back bulges over the edge of the shin. It's measured like the leg, with the break at x = 0.
import markup
import ./drawing { Point, curve, ellipse, points, shape, stroke, through }
import ./folding { lands }
import ./fracture {
  Fracture, bone_bottom, bone_top, lower_break_x, slit_distance, tongue_lands, tooth_reach,
}
import ./layout { Layout, break_x }
import ./palette
import ./pieces { Line, Strip, lock_bottom, lock_slit, lock_top, neck_clearance, strip_count }

const neck_top = lock_top + neck_clearance
const neck_bottom = lock_bottom - neck_clearance

// The right half of the cut edge, from top to bottom. The neck is exactly at the slit, so the lump
// leaves the teeth no room to part.
fn half() -> List<Point> {
  x = slit_distance
  back = curve([(0, 150), (60, 150), (115, 215), (x, neck_top)])
  head = points([
    (x + 8, neck_top - 32),
    (x + 85, neck_top + 25),
    (x + 85, neck_bottom - 25),
    (x + 8, neck_bottom + 32),
  ])

  back + head + curve([(x, neck_bottom), (90, 392), (40, 400), (0, 400)])
}

pub fn outline() -> Line {
  Line {
    kind: :cut,
    points: half() + half().reversed().map(point => Point { ..point, x: -point.x }),
  }
}

// Whether a slit at x would hold the lump. Its neck has to fill the slit to within half a
// millimeter of each end, and the head beyond has to be more than 2 mm wider on each side.
fn locks_at(edge: [Point], x: Int) -> Bool {
  slit = lock_slit(x).points
  (top, bottom) = (slit[0].y, slit[1].y)
  neck = edge.filter(point => point.x == x)
  head = edge.filter(point => point.x * x.sign() > x.abs())
  neck.all(point => top < point.y < bottom)
    and neck.any(point => point.y <= top + 5)
    and neck.any(point => point.y >= bottom - 5)
    and head.any(point => point.y < top - 20)
    and head.any(point => point.y > bottom + 20)
}

// The farthest apart that two slits can be and still hold the lump.
fn find_necks(edge: [Point]) -> (Int?, Int?) {
  places = edge.map(point => point.x).filter(x => locks_at(edge, x))
  (places.min(), places.max())
}

// These are measured from the line that's printed, so the proof follows any change to the drawing.
const necks = find_necks(outline().points)

// Each bone has a slit, and after the last fold the two lie exactly at the lump's two necks.
pub proof fn reaches_both_slits(leg: Layout, edge: Fracture) {
  spec last = Strip(leg, strip_count(leg) - 1)
  spec (upper_x, lower_x) = (break_x - slit_distance, lower_break_x(leg) + slit_distance)
  claim Strip(leg, 0).lines(leg, edge).has(lock_slit(upper_x))
  claim last.lines(leg, edge).has(lock_slit(lower_x - last.from))
  claim necks.0 is some(left) and lands(leg, leg.weeks, upper_x) == break_x + left
  claim necks.1 is some(right) and tongue_lands(leg, leg.weeks, lower_x) == break_x + right

  // At least 4 mm of bone is left between a slit and the teeth, or either side of the bone.
  claim slit_distance >= tooth_reach + 40
  claim every end in lock_slit(0).points { bone_top + 40 <= end.y <= bone_bottom - 40 }

  folding.the_past_stays(leg, 0, leg.weeks, upper_x)
  fracture.tongue_arrives(leg, slit_distance)
}

// The old break shows through it as a faint seam.
pub fn picture(fracture: Fracture) -> List<Html> {
  edge = through(outline().points)
  parts: List<Html> = [
    shape(edge, palette.bone_shade),
    ellipse(0, 255, 175, 122, palette.bone),
    stroke(through(fracture.edge_at(0)), 7, palette.bone_shade),
    stroke("M-78 222Q-52 182-14 177", 13, palette.white),
  ]

  ["<clipPath id='lump'><path d='{edge}'/></clipPath><g clip-path='url(#lump)'>{parts}</g>"]
}
