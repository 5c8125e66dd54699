// The layers of flesh, and the two halves of the shinbone.
import markup
import ./drawing { Point, rectangle, shape, stroke, through }
import ./fracture { Fracture, bone_bottom, bone_top, tooth_reach }
import ./layout { break_x, strip_height }
import ./palette

// Each layer's depth below the surface. The flaps are cut in the skin, so nothing else shows when
// a fold is tucked under one.
pub const layers: List<(Int, Text)> = [(0, palette.skin), (60, palette.fat), (80, palette.muscle)]

// The shadow along the bottom of the bone.
const shade_top = bone_bottom - 24

pub fn flesh(from: Int, to: Int) -> List<Html> {
  layers.map(((depth, color)) => rectangle(from, depth, to - from, strip_height - 2 * depth, color))
}

// The empty bed where the bone should be.
pub fn gap(from: Int, to: Int) -> Html {
  rectangle(from, bone_top, to - from, bone_bottom - bone_top, palette.gap)
}

// The straight part of a bone, from a broken edge to x on either side of it.
fn shaft(edge: [Point], x: Int) -> List<Html> {
  (above, corner) = (edge[edge.size - 2], edge[edge.size - 1])
  shade_x = corner.x + (above.x - corner.x) * (bone_bottom - shade_top) / (corner.y - above.y)
  outline = "{through(edge)}H{x}V{bone_top}Z"
  [
    "<path class='bone' d='{outline}' fill='{palette.bone}'/>",
    shape("M{shade_x} {shade_top}L{corner.x} {corner.y}H{x}V{shade_top}Z", palette.bone_shade),
  ]
}

fn marrow(from: Int, to: Int) -> Html { stroke("M{from} 395H{to}", 70, palette.bone_shade) }

pub fn upper_bone(fracture: Fracture) -> List<Html> {
  head = "M1530 220C1370 220 1330 130 1210 120Q1120 115 1120 200Q1150 390 1120 580Q1120 665 1210 660C1330 650 1370 {shade_top} 1530 {shade_top}Z"
  var parts: List<Html> = [
    drawing.moved(0, bone_bottom - shade_top, [shape(head, palette.bone_shade)]),
    shape(head, palette.bone),
  ]

  // A patch of shadow makes the teeth stand out. In gray, a dark rim would be taken for a cut.
  shadow = "{through(fracture.edge_at(break_x - 5))}H{break_x + tooth_reach + 25}V{bone_top}Z"
  parts.push(shape(shadow, palette.deep_muscle))
  parts.append(shaft(fracture.edge_at(break_x), 1520))
  parts.push(marrow(1290, break_x - 240))
  parts
}

// From the broken edge, whose middle is at `edge_x`, down to the foot's joint.
pub fn lower_bone(fracture: Fracture, edge_x: Int, foot_x: Int) -> List<Html> {
  var parts = shaft(fracture.edge_at(edge_x), foot_x + 10)
  parts.push(marrow(edge_x + 240, foot_x + 10))
  parts
}

// The bone's far end. It runs straight from `start_x`, flares out from 0, and goes into the sock at
// `end_x`.
pub fn ankle_end(start_x: Int, end_x: Int) -> List<Html> {
  flare = "M{start_x} {bone_top}H0C180 {bone_top} 260 190 {end_x} 180V630C280 630 220 {shade_top} 0 {shade_top}H{start_x}Z"
  [
    drawing.moved(0, bone_bottom - shade_top, [shape(flare, palette.bone_shade)]),
    shape(flare, palette.bone),
    rectangle(start_x, 360, 200 - start_x, 70, palette.bone_shade),
    marrow(200, 260),
  ]
}
