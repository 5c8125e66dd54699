// The picture along the leg, as it is before any folding.
import markup
import ./cards
import ./drawing { Area, cropped, moved }
import ./fracture { lower_break_x }
import ./injury { Injury }
import ./knee
import ./layout { break_x, strip_height }
import ./pieces { Strip, foot_x }
import ./scraps
import ./shin
import ./site

fn upper_leg(injury: Injury, end_x: Int) -> List<Html> {
  var rng = injury.dice(:pajamas)
  flesh = shin.layers.map(((depth, color)) => knee.layer(depth, color, end_x))
  flesh
    + knee.joint()
    + knee.pajamas(edit rng)
    + [shin.gap(break_x - fracture.tooth_reach, end_x)]
    + shin.upper_bone(injury.fracture())
    + cards.knee_card(injury)
}

// It's cropped to its own pleat, so whatever is drawn here, its own fold hides it.
fn one_week(injury: Injury, week: Int) -> Html {
  pleat = injury.leg.pleat(week)

  // The second half of the last pleat is taken up by the lower bone.
  right = (if week == injury.leg.weeks { pleat.valley } else { pleat.mountain }) - pleat.start - 20
  var rota = injury.dice(:rota), rng = injury.dice(:site(week))
  scene = site.draw(week, injury.leg, right, edit rota, edit rng)
  area = Area { x: 0, y: 0, width: pleat.mountain - pleat.start, height: strip_height }
  "<g class='week'>{cropped(area, scene + cards.weekly(injury, week, right))}</g>"
}

// The picture on a strip, measured from the strip's start. Viewers lose precision on large numbers,
// so no place on a long leg is ever written as its distance from the thigh.
pub fn on_strip(injury: Injury, strip: Strip) -> Html {
  (leg, from, to) = (injury.leg, strip.from, strip.to)
  var parts = if strip.number == 0 {
    upper_leg(injury, to)
  } else {
    shin.flesh(0, to - from) + [shin.gap(0, to - from)]
  }

  for week in strip.first_week..strip.next_week {
    if week > 0 {
      parts.push(moved(leg.pleat(week).start - from, 0, [one_week(injury, week)]))
    }

    scrap = leg.scrap_after(week)
    if scrap.width() > 0 {
      parts.push(scraps.draw(injury.lettering(), leg, scrap, scrap.x - from))
    }
  }

  if strip.first_week == leg.weeks {
    parts.append(shin.lower_bone(injury.fracture(), lower_break_x(leg) - from, foot_x(leg) - from))
    parts.push(scraps.draw_pennants(injury.lettering(), leg, lower_break_x(leg) - from))
  }

  height = strip_height + 2 * knee.overhang
  cropped(Area { x: 0, y: -knee.overhang, width: to - from, height }, parts)
}
