// The end of the shin, the ankle and the foot, toes up, in a sock. They're drawn with the ankle's
// start at x = 0, and what's public is measured from the foot's joint.
import markup
import random
import ./drawing { Point, curve, ellipse, moved, points, rectangle, shape, stroke, through }
import ./folding { lands }
import ./layout { Layout, strip_height }
import ./palette
import ./pieces { Line, foot_x }
import ./shin

// The last pleat folds away under the start of this piece, so the shin runs on this far past the
// joint before it narrows. The last strip has no room for that on its sheet.
const shin_length = 440

const sole_x = 1400
pub const length = shin_length + sole_x

// How far the toes reach above the strip, and the heel below it.
pub const rise = 880
const drop = 60

const cuff_x = 430

fn front() -> List<Point> {
  points([(-shin_length, 0)]) + curve([(0, 0), (130, 0), (280, 50), (cuff_x, 60)])
}

fn back() -> List<Point> {
  curve([(cuff_x, 810), (280, 820), (130, 880), (0, 880)]) + points([(-shin_length, 880)])
}

fn sock_edge() -> List<Point> {
  instep = curve([(590, 70), (760, 80), (880, -90), (900, -420), (860, -620), (900, -730)])
  big_toe = curve([(900, -730), (870, -810), (930, -880), (1050, -880), (1100, -810), (1090, -750)])
  sole = curve([
    (1090, -750),
    (1290, -720),
    (1410, -420),
    (1310, -20),
    (1330, 350),
    (1420, 700),
    (1300, 960),
    (990, 930),
    (800, 790),
    (590, 800),
  ])

  points([(cuff_x, 30), (590, 30)]) + instep + big_toe + sole + points([(590, 840), (cuff_x, 840)])
}

pub fn lines() -> List<Line> {
  lap = pieces.lap()
  edge = (front() + sock_edge() + back()).map(point => Point { ..point, x: point.x + shin_length })
  [Line { kind: :cut, points: lap + edge + [lap[0]] }, pieces.joint_slit()]
}

// Where a cut edge first comes in from the two sides of the strips, past its piece's joint.
fn narrows_at(edge: [Point]) -> Int {
  var nearest = length
  for index in 1..edge.size {
    (a, b) = (edge[index - 1], edge[index])
    comes_in = max(a.y, b.y) > 0 and min(a.y, b.y) < strip_height
    if comes_in and max(a.x, b.x) >= 0 { nearest = min(nearest, min(a.x, b.x)) }
  }

  nearest
}

// This is measured from the line that's printed, so the proof follows any change to the drawing.
const full_width_length = narrows_at(lines()[0].points)

// After any number of folds, all the paper of every folded week lies under what follows it, and
// ends at least 4 mm before that becomes any narrower than the week.
pub proof fn folded_weeks_are_covered(leg: Layout, folds: Int, week: Int, x: Int) {
  require 1 <= week <= folds <= leg.weeks, leg.pleat(week).start <= x <= leg.pleat(week).mountain
  claim lands(leg, folds, x) >= lands(leg, folds, leg.pleat(week).mountain)
  claim lands(leg, folds, x) + 40 <= lands(leg, folds, foot_x(leg) + full_width_length)

  folding.a_fold_hides_its_own_week(leg, week, x)
  folding.a_pleat_ends_at_its_valley(leg, week, x)
  if week < leg.weeks {
    folding.weeks_are_apart(leg, week, week + 1)
    folding.the_past_stays(leg, week, folds, x)
  }

  folding.the_rest_slides(leg, folds, foot_x(leg) + full_width_length)
}

fn ankle() -> List<Html> {
  var parts = shin.layers.map(((depth, color)) => {
    upper = front().map(point => Point { ..point, y: point.y + depth })
    lower = back().map(point => Point { ..point, y: point.y - depth })
    shape(through(upper + lower), color)
  })

  parts + shin.ankle_end(-shin_length, cuff_x)
}

type Knit = stripes | spots | argyle

// One repeat of the pattern, which is 150 square.
fn motif(knit: Knit, color: Str) -> List<Html> {
  match knit {
    :stripes => [shape("M0 110L152-42V28L0 180Z", color)]
    :spots => [ellipse(38, 38, 24, 24, color), ellipse(113, 113, 24, 24, color)]
    :argyle => [shape("M75 0L150 75L75 150L0 75Z", color), ellipse(75, 75, 12, 12, palette.white)]
  }
}

fn sock(edit rng: random.Rng) -> Html {
  (strong, pale) = palette.cloths[rng.below(palette.cloths.size)]
  knit = Knit.all[rng.below(Knit.all.size)]
  var parts: List<Html> = [rectangle(cuff_x, -rise, sole_x, rise + strip_height + drop, pale)]
  for x in 590..sole_x by 150 {
    for y in -rise..strip_height + drop by 150 { parts.push(moved(x, y, motif(knit, strong))) }
  }

  // The heel and the toe are patches, and the cuff is ribbed.
  for (x, y, width, height) in [(1330, 860, 370, 390), (1180, -860, 460, 400)] {
    parts.push(ellipse(x, y, width + 22, height + 22, palette.white))
    parts.push(ellipse(x, y, width, height, strong))
  }

  parts.push(rectangle(cuff_x, 0, 160, strip_height, strong))
  for y in 70..830 by 52 { parts.push(stroke("M{cuff_x + 25} {y}h110", 14, pale)) }

  // The big toe has come through.
  parts.push(ellipse(990, -790, 150, 125, pale))
  parts.push(ellipse(985, -810, 132, 122, palette.skin))
  parts.push(rectangle(890, -852, 78, 92, palette.bone, 34))

  "<clipPath id='sock'><path d='{through(sock_edge())}'/></clipPath><g clip-path='url(#sock)'>{parts}</g>"
}

pub fn picture(edit rng: random.Rng) -> List<Html> {
  [moved(shin_length, 0, ankle() + [sock(edit rng)])]
}
