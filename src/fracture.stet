// The break in the shinbone. There is one jagged edge, and both ends of the bone are placed from
// it.
import random
import ./drawing { Point }
import ./folding { lands }
import ./layout { Layout, break_x }

pub const bone_top = 220
pub const bone_bottom = 540

// No tooth reaches farther than this from the middle of the break.
pub const tooth_reach = 70

// Each bone has a slit for the lump, this far from the middle of the break.
pub const slit_distance = 150

// The corners are about 4 mm apart, which scissors can follow.
const corner_count = 9
const corner_spacing = 40

// A corner of the broken edge, measured from the middle of the break.
data Corner { reach: Int, y: Int }
  where -tooth_reach <= reach <= tooth_reach, bone_top <= y <= bone_bottom

pub type Fracture { corners: List<Corner> }

pub fn Fracture.new(edit rng: random.Rng) -> Fracture {
  var corners = List<Corner>(), side = if rng.chance(0.5) { 1 } else { -1 }
  for index in 0..corner_count {
    is_at_edge = index == 0 or index == corner_count - 1
    y = bone_top + index * corner_spacing + if is_at_edge { 0 } else { rng.between(-7, 7) }
    corners.push(Corner { reach: side * rng.between(15, tooth_reach), y })
    side = -side
  }

  Fracture { corners }
}

// The broken edge from top to bottom, with its middle at x.
pub fn Fracture.edge_at(self, x: Int) -> List<Point> {
  @corners.map(corner => Point { x: x + corner.reach, y: corner.y })
}

// Where the middle of the lower bone's broken edge is printed.
pub fn lower_break_x(leg: Layout) -> Int { break_x + leg.folded_length(leg.weeks) }

// The lower bone is a tongue that's cut out of the last pleat, and left joined at its mountain. It
// isn't creased, so it goes wherever that root goes.
pub spec fn tongue_lands(leg: Layout, folds: Int, x: Int) -> Int {
  root = leg.pleat(leg.weeks).mountain
  lands(leg, folds, root) + x - root
}

// Whatever is on the tongue, such as a slit or a pennant, ends up as far from the upper break as it
// was printed from the lower one.
pub proof fn tongue_arrives(leg: Layout, offset: Int) {
  claim tongue_lands(leg, leg.weeks, lower_break_x(leg) + offset) == break_x + offset

  folding.the_rest_slides(leg, leg.weeks, leg.pleat(leg.weeks).mountain)
}

pub proof fn teeth_meet(leg: Layout, fracture: Fracture, index: Int) {
  require 0 <= index < fracture.corners.size

  spec upper = fracture.edge_at(break_x)[index]
  spec lower = fracture.edge_at(lower_break_x(leg))[index]
  claim tongue_lands(leg, leg.weeks, lower.x) == lands(leg, leg.weeks, upper.x)
  claim lower.y == upper.y

  folding.the_rest_slides(leg, leg.weeks, leg.pleat(leg.weeks).mountain)
  folding.the_past_stays(leg, 0, leg.weeks, upper.x)
}

// Until the last fold, the middles of the two edges are at least 18 cm apart.
pub proof fn teeth_wait_for_the_last_fold(leg: Layout, folds: Int) {
  require 0 <= folds < leg.weeks
  claim lands(leg, folds, lower_break_x(leg)) - lands(leg, folds, break_x) >= 1800

  folding.the_rest_slides(leg, folds, lower_break_x(leg))
  folding.the_past_stays(leg, 0, folds, break_x)
}

// No fold runs through the teeth or the slits of either bone, and there's room to cut around them.
pub proof fn no_crease_crosses_the_break(leg: Layout) {
  claim break_x + tooth_reach + 30 <= leg.pleat(1).start
  claim leg.pleat(leg.weeks).valley + 50 <= lower_break_x(leg) - tooth_reach
  claim lower_break_x(leg) + slit_distance + 200 <= leg.pleat(leg.weeks).mountain
}
