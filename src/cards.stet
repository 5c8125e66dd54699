// The paperwork that's printed on the leg.
import markup
import ./drawing { Area, rectangle }
import ./injury { Injury }
import ./palette
import ./reports
import ./scraps
import ./typesetting { Direction, paragraph, text_at }

const top = scraps.top
const height = scraps.bottom - scraps.top

fn card(area: Area, shadow: Str) -> List<Html> {
  [
    rectangle(area.x, area.y + 10, area.width, area.height - 10, shadow, 12),
    rectangle(area.x, area.y, area.width, area.height - 10, palette.white, 12),
  ]
}

// Measured from the week's start. The heading ends before an ordinary week's valley and the report
// begins after it. The card ends at `right`.
pub fn weekly(injury: Injury, week: Int, right: Int) -> List<Html> {
  left = injury.leg.weeks_as_printed(week) - week
  var parts = card(Area { x: 140, y: top, width: right - 140, height }, palette.deep_muscle)
  parts.push(
    paragraph(reports.heading(week), Area { x: 165, y: top + 15, width: 295, height: 125 }, 54)
  )
  parts.push(
    text_at(
      165,
      top + 175,
      24,
      if left == 0 { "The last one." } else { "{left} to go." },
      palette.faint_ink,
    )
  )
  report = Area { x: 505, y: top + 12, width: right - 520, height: height - 34 }
  parts + [paragraph(reports.report(injury, week), report, 33)]
}

// How the knee's card words its weeks and its seed. An extension's check quotes them.
pub fn sentence(injury: Injury) -> Text { injury.leg.original_weeks().with_noun("week", "weeks") }

pub fn seed(injury: Injury) -> Text { "seed {injury.seed}" }

// It's pinned to the pajamas, and says whose leg this is.
pub fn knee_card(injury: Injury) -> List<Html> {
  var parts = card(Area { x: 50, y: 110, width: 520, height: 710 }, palette.faint_ink)
  parts.push(rectangle(50, 140, 520, 62, palette.ink))
  parts.push(text_at(80, 184, 40, "ONE LEG, BROKEN", palette.white))
  for (y, room, title, answer) in [
    (250, 100, "Property of", "{injury.patient}"),
    (400, 180, "How it happened", "{injury.cause}"),
    (635, 100, "Sentence", sentence(injury)),
  ] {
    parts.push(text_at(80, y, 26, title, palette.faint_ink))
    area = Area { x: 80, y: y + 12, width: 460, height: room }
    parts.push(paragraph(answer, area, 62, Direction.of(answer)))
  }

  parts + [text_at(80, 782, 30, seed(injury))]
}
