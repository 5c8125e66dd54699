// The top of the leg: a rolled pajama leg, and the knee in cutaway.
import markup
import random
import ./drawing { Point, curve, ellipse, points, rectangle, shape, stroke, through }
import ./layout { strip_height }
import ./palette

// From here on, the leg is a straight strip.
const shin_x = 1560

// The thigh is wider than the strip by this much on each side.
pub const overhang = 170

const cuff_x = 720

fn front() -> List<Point> {
  curve([(cuff_x, -90), (860, -80), (1040, -190), (1230, -50), (1380, 0), (shin_x, 0)])
}

fn back() -> List<Point> {
  curve([(shin_x, 880), (1440, 880), (1280, 890), (1060, 820), (880, 930), (cuff_x, 970)])
}

fn pajama_edge() -> List<Point> {
  bottom = strip_height + overhang
  points([(cuff_x, bottom), (0, bottom), (0, -overhang), (cuff_x, -overhang)])
}

// The cut edge, from the back of the shin, around the thigh, to the front of the shin.
pub fn silhouette() -> List<Point> { back() + pajama_edge() + front() }

// A layer of flesh that begins this far below the surface, and runs on down the shin to `end_x`.
pub fn layer(depth: Int, color: Str, end_x: Int) -> Html {
  upper = front().map(point => Point { ..point, y: point.y + depth })
  lower = back().map(point => Point { ..point, y: point.y - depth })
  end = points([(end_x, depth), (end_x, strip_height - depth)])
  shape(through(upper + end + lower), color)
}

pub fn joint() -> List<Html> {
  thighbone = "M700 230C830 230 860 110 960 110C1080 110 1090 300 1040 390C1100 480 1080 690 960 690C860 690 830 560 700 560Z"
  [
    shape("M1250 760Q1480 590 1760 690Q1500 790 1250 760", palette.deep_muscle),
    shape("M730 640Q870 680 960 760Q830 830 730 840Z", palette.deep_muscle),
    stroke("M730 70Q880 60 960 20M1120 30Q1230 80 1290 180", 34, palette.fat),
    rectangle(1000, 140, 170, 520, palette.callus_shade, 80),
    rectangle(1020, 165, 130, 470, palette.callus, 65),
    drawing.moved(0, 22, [shape(thighbone, palette.bone_shade)]),
    shape(thighbone, palette.bone),
    stroke("M700 395H900", 70, palette.bone_shade),
    ellipse(1040, 32, 112, 56, palette.bone_shade),
    ellipse(1040, 20, 108, 48, palette.bone),
  ]
}

pub fn pajamas(edit rng: random.Rng) -> List<Html> {
  (strong, pale) = palette.cloths[rng.below(palette.cloths.size)]
  height = strip_height + 2 * overhang
  var parts: List<Html> = [rectangle(0, -overhang, cuff_x, height, pale)]
  for y in 40 - overhang..strip_height + overhang by 135 {
    parts.push(rectangle(0, y, cuff_x, 56, strong))
  }

  parts.push(rectangle(cuff_x - 110, -overhang, 110, height, strong))
  parts.push(rectangle(cuff_x - 92, -overhang, 14, height, pale))
  parts
}
