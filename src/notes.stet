// The notes are all that is on a sheet but on no piece: the instructions, and below them the
// footer. The footer has the label, the sheet's title and the key to its lines.
import markup
import ./drawing { moved }
import ./fading { as_notes }
import ./injury { Injury }
import ./instructions
import ./marks
import ./placing { is_foot_sheet, label_area, title_y }
import ./splicing
import ./typesetting { label_row, text_at }

// It says whose leg this is. The numbers are written as the command takes them, with no commas.
fn label(injury: Injury) -> Html {
  weeks = injury.leg.original_weeks()
  var details = ", {weeks} {if weeks == 1 { "week" } else { "weeks" }}, seed {injury.seed}"
  if injury.leg.splice is not none { details.add(", extended") }
  for extension in splicing.extensions(injury.leg) { details.add(" {extension}") }
  "<g class='label'>{label_row(injury.patient, details, label_area, 28)}</g>\n"
}

// The first sheet says how to begin, and the foot's says how to finish.
fn instructions_on(injury: Injury, number: Int) -> List<Html> {
  if is_foot_sheet(injury.leg, number) {
    return [text_at(2195, 1270, 36, "The lump."), moved(2010, 330, instructions.finishing())]
  }

  if number > 1 { return [] }
  splice = injury.leg.splice else return [moved(0, 1300, instructions.getting_started())]
  [
    moved(0, 1095, instructions.checking(injury, splice)),
    moved(0, 1300, instructions.extending(splice)),
  ]
}

pub fn draw(injury: Injury, number: Int, title: Str) -> Html {
  footer = [label(injury), text_at(0, title_y, 28, title), moved(1330, title_y, marks.key())]
  as_notes(instructions_on(injury, number) + footer)
}
