// The picture along the leg, as it is before any folding.
import markup
import ./drawing { Area, cropped, moved }
import ./fracture { lower_break_x }
import ./injury { Injury }
import ./knee
import ./layout { strip_height }
import ./pieces { foot_x }
import ./shin

fn upper_leg(injury: Injury, end_x: Int) -> List<Html> {
  var rng = injury.dice(:pajamas)
  flesh = shin.layers.map(((depth, color)) => knee.layer(depth, color, end_x))
  flesh + knee.joint() + knee.pajamas(edit rng) + shin.upper_bone(injury.fracture())
}

// The picture from `from` to `to`, measured from `from`. Viewers lose precision on large numbers,
// so no place on a long leg is ever written as its distance from the thigh.
pub fn between(injury: Injury, from: Int, to: Int) -> Html {
  leg = injury.leg
  var parts: List<Html> = if from < leg.pleat(1).start {
    [moved(-from, 0, upper_leg(injury, to))]
  } else {
    shin.flesh(0, to - from)
  }

  if to > leg.pleat(leg.weeks).valley {
    parts.append(shin.lower_bone(injury.fracture(), lower_break_x(leg) - from, foot_x(leg) - from))
  }

  height = strip_height + 2 * knee.overhang
  cropped(Area { x: 0, y: -knee.overhang, width: to - from, height }, parts)
}
