// The weekly reports.
import random
import ./injury { Injury }
import ./layout { Layout }
import ./splicing

// In all of these, CULPRIT stands for whatever is to be avoided.
const openings: List<Text> = [
  "Bone found to be in two places. One is usual.",
  "Site inspected. Foreman sucked his teeth and asked who did this.",
  "Patient says it is probably just a sprain.",
  "Clot delivered. Patient has been told to keep still, and has views.",
]

const early: List<Text> = [
  "Patient has located an itch. It cannot be reached.",
  "Grapes received. No effect on the bone.",
  "Patient has told the story eleven times. It is improving.",
  "Remote control fell on the floor on Tuesday. It is still there.",
  "Clot is holding. Nobody is to lean on it.",
  "Patient attempted to carry tea on crutches. Carpet informed.",
  "Stairs reclassified as scenery.",
  "Patient has bathed, with one leg in a bag.",
  "No apology has been received from CULPRIT.",
  "Swelling is down. Complaining is steady.",
  "Toes counted. No change.",
  "Patient sneezed. Work set back two days.",
  "A visitor has described a worse break, at length.",
  "Pillow moved slightly. Moved back.",
  "Bruise has gone from plum to a sort of mustard.",
  "Patient has been given a bell. This is under review.",
  "Crutches fell over at 3 a.m., unprovoked.",
  "The other leg wishes it known that it is doing everything.",
  "Patient now knows when the mail comes.",
  "The fibula has asked not to be involved.",
]

const middle: List<Text> = [
  "Soft callus laid. It has the strength of a firm cheese.",
  "A knitting needle has been lost inside the cast.",
  "Patient has finished television.",
  "Jigsaw complete but for one piece. Patient is lying on it.",
  "X-ray taken. Doctor said \"hm.\"",
  "Patient has named the pigeon.",
  "Calcium is on order. Supplier says Thursday.",
  "Sympathy has run out. Grapes discontinued.",
  "Patient began a long Russian novel. It now props up the leg.",
  "Patient has drafted a stiff letter about CULPRIT.",
  "Nothing happened. It took all week.",
  "Patient can now shut a door with a crutch, and often does.",
  "The cast has developed a smell. Inquiries continue.",
  "The bell has been taken away.",
  "Patient has taken up Italian, and put it down again.",
  "Workers found a bit left over. Probably nothing.",
  "Patient holds strong opinions about the neighbors' parking.",
  "The itch has moved two inches north.",
  "Second opinion sought on the ceiling. Still white.",
  "Patient dreamed of a brisk walk to the bank.",
]

const late: List<Text> = [
  "New bone going in. It is much like the old bone.",
  "Patient stood up. The view was as remembered.",
  "Calf inspected. Most of it has left.",
  "Exercises prescribed. Patient has read them.",
  "Patient reached the kitchen, and forgot why.",
  "The other shoe has been sent for.",
  "Patient now claims the shin can forecast rain.",
  "Patient was seen limping on the wrong leg.",
  "Patient spoke fondly of CULPRIT. Dose adjusted.",
  "Foreman says nearly done. He said so last week.",
  "Patient told the physiotherapist \"every day.\" Neither believed it.",
  "Stairs attempted. Stairs won on points.",
  "Household suspects that patient could now wash up.",
  "In the latest telling, patient was saving a child.",
  "Overtaken by a toddler. It was close.",
  "Bone tapped by an inspector. It made the right noise.",
  "Patient has put on trousers, by the usual method.",
  "Pigeon told that the arrangement cannot last.",
  "Workers are sanding a part that nobody will see.",
  "A crutch was left in another room, and not missed for an hour.",
]

const closings: List<Text> = [
  "Bone is in one place. Patient has learned nothing.",
  "Works complete. The lump is included in the price.",
  "Leg returned to owner. No refunds.",
  "Patient discharged. The ceiling is said to be coping.",
]

// What follows the news of the first extension, the second, and so on.
const reactions: List<Text> = [
  "Patient had already bought a shoe.",
  "The ceiling has been informed.",
  "Doctor said \"hm\" again, but longer.",
  "Patient no longer asks why.",
]

// Once a long recovery has used up a stage's reports, it gets one of each of these.
const site_news: List<Text> = [
  "Work continues.",
  "Work continues, in a sense.",
  "Cement on order.",
  "Foreman away.",
  "Rain stopped work.",
  "Plans found upside down.",
  "Cone moved.",
  "Permit renewed.",
  "Wheelbarrow serviced.",
  "New foreman.",
  "Tea urn replaced.",
  "Budget exceeded.",
  "Apprentice retired.",
]

const patient_news: List<Text> = [
  "Patient sighed.",
  "Patient turned over.",
  "Patient asked what day it was.",
  "Ceiling unchanged.",
  "Pigeon sent a deputy.",
  "Patient has a new dent in the sofa.",
  "Itch persists.",
  "Patient had toast.",
  "Patient declined to comment.",
  "Sock rotated.",
  "Grapes now raisins.",
]

// A week's stage, from 0 to 2, and how many weeks of that stage come before it.
data Place { stage: Int, index: Int }

// The weeks between the first and the last are shared evenly among three stages. An extension's are
// shared among those that are left, and take up where the kept weeks stopped, so no place repeats.
fn place_of(leg: Layout, week: Int) -> Place {
  require 1 < week < leg.weeks

  var first_week = 2, start = Place { stage: 0, index: 0 }
  if leg.splice is some(splice) and splice.first_week > 2 {
    if week < splice.first_week { return place_of(splice.earlier.value, week) }
    first_week = splice.first_week
    start = place_of(splice.earlier.value, first_week - 1)
    start.index += 1
  }

  stage_length = (leg.weeks - first_week).ceil_div(3 - start.stage)
  (stages_on, index) = ((week - first_week) / stage_length, (week - first_week) % stage_length)
  if stages_on == 0 { return Place { ..start, index: start.index + index } }
  Place { stage: start.stage + stages_on, index }
}

fn ordinary_report(leg: Layout, week: Int, edit rng: random.Rng) -> Text {
  require 1 < week < leg.weeks

  place = place_of(leg, week)
  var stock = match place.stage {
    0 => early
    1 => middle
    else => late
  }

  rng.shuffle(edit stock)
  if stock.get(place.index) is some(fresh) { return fresh }

  // The sizes of these lists have no common factor, so every pair comes up before any repeats.
  "{site_news[week % site_news.size]} {patient_news[week % patient_news.size]}"
}

// The news of the extension that begins with this week, if one does.
fn announcement(leg: Layout, week: Int) -> Text? {
  splice = try leg.splice
  if week < splice.first_week { return announcement(splice.earlier.value, week) }
  if week > splice.first_week { return none }
  "Sentence extended to {leg.weeks} weeks. {reactions[splicing.extensions(leg).size - 1]}"
}

pub fn report(injury: Injury, week: Int) -> Text {
  require 1 <= week <= injury.leg.weeks

  var rng = injury.dice(:reports)
  if week == injury.leg.weeks { return closings[rng.below(closings.size)] }
  if week == 3 { return "Patient has now seen all of the ceiling." }
  if announcement(injury.leg, week) is some(news) { return news }
  if week == 1 { return openings[rng.below(openings.size)] }
  ordinary_report(injury.leg, week, edit rng).replace("CULPRIT", injury.culprit)
}

const small_numbers: List<Text> = """
  zero one two three four five six seven eight nine ten eleven twelve thirteen fourteen fifteen
  sixteen seventeen eighteen nineteen
  """.words()
  .map(word => "{word}")

const tens: List<Text> =
  "twenty thirty forty fifty sixty seventy eighty ninety".words().map(word => "{word}")

// From week 100, the clerk gives up on words.
pub fn heading(week: Int) -> Text {
  require week >= 1

  if week < 20 { return "Week {small_numbers[week]}." }
  if week >= 100 { return "Week {week.with_commas()}." }
  units = if week % 10 == 0 { "" } else { "-{small_numbers[week % 10]}" }
  "Week {tens[week / 10 - 2]}{units}."
}
