// Draws a sheet: each piece in its place, and then the notes.
import markup
import ./drawing { document, moved }
import ./fading { Strength, faded_sheet, full_strength, indelible_text }
import ./foot
import ./injury { Injury }
import ./layout { Layout, strip_height }
import ./lump
import ./marks
import ./notes
import ./palette
import ./picture
import ./pieces { Strip, strip_count }
import ./placing { Paper, foot_at, is_foot_sheet, lump_at, sheet_count, strips_on }
import ./splicing

// A joint has the same number on its tab and on its lap, and both are hidden once it's made. Its
// gray is already as pale as will print in black and white.
fn joint_number(x: Int, name: Str) -> Html {
  text = indelible_text(30, name, palette.faint_ink)
  "<g transform='translate({x} {strip_height / 2}) rotate(-90)' text-anchor='middle'>{text}</g>"
}

fn draw_strip(injury: Injury, strip: Strip) -> Html {
  var parts: List<Html> = [picture.on_strip(injury, strip)]

  // A kept foot still has the number of its first joint.
  meets_kept_foot = injury.leg.splice is not none and strip.first_week == injury.leg.weeks
  tab_name = if meets_kept_foot { "foot" } else { "joint {strip.number + 1}" }
  parts.push(joint_number(strip.to - strip.from + 70, tab_name))
  if strip.number > 0 { parts.push(joint_number(-40, "joint {strip.number}")) }
  parts.append(strip.lines(injury.leg, injury.fracture()).map(marks.draw))
  "<g class='strip'>{parts}</g>"
}

fn foot_and_lump(injury: Injury) -> List<Html> {
  var rng = injury.dice(:sock)
  foot_parts = foot.picture(edit rng)
    + [joint_number(-40, "joint {strip_count(injury.leg)}")]
    + foot.lines().map(marks.draw)
  lump_parts = lump.picture(injury.fracture()) + [marks.draw(lump.outline())]
  [
    moved(foot_at.x, foot_at.y, ["<g class='foot'>{foot_parts}</g>"]),
    moved(lump_at.x, lump_at.y, ["<g class='lump'>{lump_parts}</g>"]),
  ]
}

// Such as "sheet 3 of 4", or "extension 1, sheet 2 of 2".
fn sheet_name(leg: Layout, number: Str) -> Text {
  extensions = splicing.extensions(leg).size
  series = if extensions == 0 { "" } else { "extension {extensions}, " }
  "{series}sheet {number} of {sheet_count(leg)}"
}

// Such as "extension-1-sheet-02-of-12.svg". It has the number of sheets in it, so that what's left
// of an earlier, longer leg can't be taken for part of this one.
pub fn file_name(leg: Layout, number: Int) -> Text {
  padded = number.zero_pad("{sheet_count(leg)}".size)
  sheet_name(leg, padded).replace(",", "").replace(" ", "-") + ".svg"
}

// Sheets are numbered from 1.
pub fn sheet(
  injury: Injury,
  paper: Paper,
  number: Int,
  strength: Strength = full_strength,
) -> Text {
  require 1 <= number <= sheet_count(injury.leg)

  title = "Fold Once a Week, {sheet_name(injury.leg, "{number}")}"
  var parts = strips_on(injury.leg, number).map(placed => {
    moved(placed.at.x, placed.at.y, [draw_strip(injury, placed.strip)])
  })

  if is_foot_sheet(injury.leg, number) { parts.append(foot_and_lump(injury)) }
  parts.push(notes.draw(injury, number, title))
  corner = paper.corner()
  faded_sheet(
    document(title, paper.width, paper.height, [moved(corner.x, corner.y, parts)]),
    strength,
  )
}
