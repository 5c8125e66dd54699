// One week's building site, measured from the week's start. New bone, soft callus and clot lie side
// by side, and as the weeks pass the bone takes over from the clot.
import markup
import random
import ./drawing { moved, rectangle, stroke }
import ./fracture { bone_bottom }
import ./layout { Layout }
import ./palette
import ./typesetting { text_at }
import ./workers {
  Job, blood_cell, brick, brick_height, brick_width, cushion, cushion_height, cushion_width, worker,
}

const ground = bone_bottom
const left = 145
const callus_width = 2 * cushion_width

const bone_jobs: List<Job> = [:troweling, :hoisting, :hammering]
const callus_jobs: List<Job> = [:rolling, :plumping, :pumping]
const clot_jobs: List<Job> = [:pouring, :shoveling, :wheeling]
const idle_jobs: List<Job> = [:drinking_tea, :inspecting, :leaning]

const notices: List<Text> = [
  "MIND THE GAP", "LEG CLOSED", "EXPECT DELAYS", "NO WIGGLING", "WET CALLUS", "FOOT: DETOUR",
  "DO NOT SCRATCH",
]

// How far the recovery has come, from 0 to 100.
type Progress = Int where 0 <= it <= 100

// An extension's works carry on from the last kept week's, and still finish in the last week.
fn progress_in(leg: Layout, week: Int) -> Progress {
  require 1 <= week <= leg.weeks

  if leg.splice is some(splice) and splice.first_week > 1 {
    last_kept = splice.first_week - 1
    if week <= last_kept { return progress_in(splice.earlier.value, week) }
    reached = progress_in(splice.earlier.value, last_kept)
    return reached + (week - last_kept) * (100 - reached) / (leg.weeks - last_kept)
  }

  if leg.weeks == 1 { 100 } else { (week - 1) * 100 / (leg.weeks - 1) }
}

// How many bricks wide the wall is, and how many rows high each pile is.
data Plan { bricks: Int, bone_rows: Int, callus_rows: Int, clot_rows: Int }

fn Plan.new(progress: Progress) -> Plan {
  Plan {
    bricks: 2 + (progress + 20) / 50,
    bone_rows: 1 + (progress + 8) * 6 / 100,
    callus_rows: 5 - (progress - 60).abs() / 15,
    clot_rows: 1 + (108 - progress) * 5 / 100,
  }
}

fn wall(plan: Plan) -> List<Html> {
  var parts = List<Html>()
  for row in 0..plan.bone_rows {
    // Each row is set in by half a brick, until there's only just room to stand.
    inset = if plan.bricks - row / 2 > 2 { row / 2 } else { plan.bricks - 2 }
    for column in 0..plan.bricks - inset {
      x = left + (2 * column + 1 + row % 2) * brick_width / 2
      parts.push(brick(x, ground - row * brick_height))
    }
  }

  parts
}

fn cushions(x: Int, rows: Int, edit rng: random.Rng) -> List<Html> {
  var parts = List<Html>()
  for row in 0..rows {
    lean = rng.between(-12, 12)
    for column in 0..2 {
      parts.push(
        cushion(x + lean + (2 * column + 1) * cushion_width / 2, ground - row * cushion_height)
      )
    }
  }

  parts
}

const cell_spacing = 44

// The heap slopes on its left, and lies against the end of the site on its right.
fn heap(from: Int, to: Int, rows: Int, edit rng: random.Rng) -> List<Html> {
  var parts = List<Html>()
  for row in 0..rows {
    for x in reverse 0..(to - from - row * 24) / 48 {
      center = to - 28 - 48 * x - row % 2 * 16 + rng.between(-4, 4)
      parts.push(blood_cell(center, ground - row * cell_spacing, rng.between(25, 28)))
    }
  }

  parts
}

fn notice(x: Int, text: Str) -> Html {
  width = text.size * 15 + 30
  moved(x - width / 2, 0, [
    stroke("M20 84V130M{width - 20} 84V130", 5, palette.fat),
    rectangle(0, 122, width, 52, palette.overalls, 8),
    text_at(15, 157, 25, text, palette.white),
  ])
}

fn caption(x: Int, text: Str) -> Html {
  "<g text-anchor='middle'>{text_at(x, ground + 25, 23, text)}</g>"
}

// Goes round the list from a seeded start, so that two weeks in a row are never alike.
fn turn<T: Copy>(choices: [T], week: Int, edit rng: random.Rng) -> T {
  choices[(rng.below(choices.size) + week) % choices.size]
}

// The site ends at `right`. `rota` has to be the same for every week of a leg.
pub fn draw(
  week: Int,
  leg: Layout,
  right: Int,
  edit rota: random.Rng,
  edit rng: random.Rng,
) -> List<Html> {
  require 1 <= week <= leg.weeks

  progress = progress_in(leg, week)
  plan = Plan(progress)
  callus_x = left + plan.bricks * brick_width + 20
  clot_x = callus_x + callus_width - 10
  is_early = progress < 50

  var parts: List<Html> = [
    notice(if is_early { left + 135 } else { right - 125 }, turn(notices, week, edit rota)),
  ]
  parts.append(heap(clot_x, right, plan.clot_rows, edit rng))
  parts.append(cushions(callus_x, plan.callus_rows, edit rng))
  parts.append(wall(plan))

  for (jobs, x, height, faces_left) in [
    (bone_jobs, left + 55, plan.bone_rows * brick_height, false),
    (callus_jobs, callus_x + 55, plan.callus_rows * cushion_height, false),
    (clot_jobs, right - 40, plan.clot_rows * cell_spacing + 4, true),
  ] {
    parts.push(worker(turn(jobs, week, edit rota), x, ground - height, faces_left, edit rng))
  }

  // The fourth is in front of the largest pile, and no help.
  idle_job = if week == leg.weeks { Job.waving_flag } else { turn(idle_jobs, week, edit rota) }
  parts.push(
    worker(idle_job, if is_early { clot_x + 130 } else { 330 }, ground, is_early, edit rng)
  )

  parts.push(caption(left + brick_width, "new bone"))

  // The valley fold misses this one, or runs between its two words.
  parts.push(caption([395, 494, 575][plan.bricks - 2], "soft callus"))
  parts + [caption((clot_x + right) / 2, "clot")]
}
