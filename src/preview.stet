// A picture of the assembled leg after some folds. It's made of the printed strips' own pictures,
// cropped to the parts that still show.
import markup
import ./drawing { Area, cropped, document, moved, rectangle, stroke, through }
import ./fading { Strength, faded, full_strength }
import ./foot
import ./fracture { slit_distance }
import ./injury { Injury }
import ./knee
import ./layout { Layout, break_x, strip_height }
import ./lump
import ./palette
import ./picture
import ./pieces { Strip, foot_x }
import ./shin

// A preview is built in memory, at about 45 KB for each week that isn't folded.
pub const max_unfolded_weeks = 5200

const margin = 120

// A part of the flat leg that still shows, and how far it has moved toward the knee.
data Showing { from: Int, to: Int, shift: Int }

fn showing(leg: Layout, folds: Int, strip: Strip) -> List<Showing> {
  var spans = List<Showing>()
  for week in strip.first_week..min(strip.next_week, folds) {
    scrap = leg.scrap_after(week)
    from = if week == 0 { 0 } else { scrap.x }
    spans.push(Showing { from, to: scrap.x + scrap.width(), shift: leg.folded_length(week) })
  }

  rest = if folds == 0 { 0 } else { leg.scrap_after(folds).x }
  spans.push(Showing { from: max(rest, strip.from), to: strip.to, shift: leg.folded_length(folds) })
  spans.filter(span => span.from < span.to)
}

// Passes over the strips that are folded away whole, which may be nearly all of a long leg's.
fn strips_in_view(leg: Layout, folds: Int) -> List<Strip> {
  var strips = List<Strip>(), week = 0
  while week <= leg.weeks {
    if week < folds { week = min(leg.next_week_with_scrap(week), folds) }
    strip = Strip.of_week(leg, week)
    strips.push(strip)
    week = strip.next_week
  }

  strips
}

// The lower bone lies over the scraps, and the lump is in place.
fn mended_break(injury: Injury) -> List<Html> {
  (leg, fracture) = (injury.leg, injury.fracture())
  strip = Strip.of_week(leg, leg.weeks)
  cut = through(pieces.tongue(leg, fracture, strip.from))
  tongue = moved(strip.from - leg.folded_length(leg.weeks), 0, [
    "<clipPath id='tongue'><path d='{cut}'/></clipPath>",
    "<g clip-path='url(#tongue)'>{picture.on_strip(injury, strip)}</g>",
  ])

  seam = stroke(through(fracture.edge_at(break_x)), 5, palette.mortar)
  rim = stroke(through(lump.outline().points), 10, palette.mortar)
  between_slits = Area { x: -slit_distance, y: 0, width: 2 * slit_distance, height: strip_height }
  locked = moved(break_x, 0, [cropped(between_slits, [rim] + lump.picture(fracture))])
  [tongue, seam, locked]
}

pub fn draw(injury: Injury, folds: Int, strength: Strength = full_strength) -> Text {
  require 0 <= folds <= injury.leg.weeks
  proved require injury.leg.weeks - folds <= max_unfolded_weeks

  leg = injury.leg
  ankle_x = foot_x(leg) - leg.folded_length(folds)
  var parts = shin.flesh(break_x, ankle_x + 2)  // This fills any hairline between two parts.
  for strip in strips_in_view(leg, folds) {
    for span in showing(leg, folds, strip) {
      area = Area {
        x: span.from - strip.from,
        y: -knee.overhang,
        width: span.to - span.from,
        height: strip_height + 2 * knee.overhang,
      }

      parts.push(moved(strip.from - span.shift, 0, [
        cropped(area, [picture.on_strip(injury, strip)]),
      ]))
    }
  }

  if folds == leg.weeks { parts.append(mended_break(injury)) }
  var rng = injury.dice(:sock)
  parts.push(moved(ankle_x, 0, foot.picture(edit rng)))

  width = ankle_x + foot.length + 2 * margin
  height = foot.rise + strip_height + knee.overhang + 2 * margin
  title = "{injury.patient}'s leg after {folds.with_noun("fold", "folds")}"
  svg = document(title, width, height, [
    rectangle(0, 0, width, height, palette.tabletop),
    moved(margin, margin + foot.rise, parts),
  ])

  faded(svg, strength)
}
