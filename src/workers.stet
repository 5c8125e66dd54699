// The workers, and what they work with. Each stands at (0, 0), faces right, and is 14 mm tall.
import markup
import random
import ./drawing { ellipse, moved, rectangle, shape, stroke }
import ./palette

pub const brick_width = 76
pub const brick_height = 42
pub const cushion_width = 104
pub const cushion_height = 50

// Each material is drawn with the middle of its underside at (x, y).
pub fn brick(x: Int, y: Int) -> Html {
  (left, top) = (x - brick_width / 2, y - brick_height)
  moved(left, top, [
    rectangle(0, 0, brick_width, brick_height, palette.mortar, 6),
    rectangle(3, 3, brick_width - 6, brick_height - 9, palette.bone, 5),
  ])
}

pub fn cushion(x: Int, y: Int) -> Html {
  moved(x - cushion_width / 2, y - cushion_height, [
    rectangle(-3, -3, cushion_width + 6, cushion_height + 3, palette.callus_shade, 25),
    rectangle(2, 0, cushion_width - 4, cushion_height - 12, palette.callus, 19),
    stroke("M24 12h20", 6, palette.white),
  ])
}

pub fn blood_cell(x: Int, y: Int, radius: Int) -> Html {
  moved(x, y - radius, [
    ellipse(0, 0, radius + 3, radius, palette.clot_shade),
    ellipse(0, -2, radius, radius - 4, palette.clot),
    ellipse(0, -1, radius / 2, radius / 3, palette.clot_shade),
  ])
}

// The path of the near arm, from the shoulder, and whether the worker is in mid-stride.
pub table Job  | arm: Str       | is_walking: Bool {
  troweling    | "l16 22l24-2"  | false
  hoisting     | "l24-14l-2-34" | true
  hammering    | "l26 2l14-20"  | false
  rolling      | "l14 20l22 6"  | true
  plumping     | "l18 18l26-6"  | true
  pumping      | "l18 14l22 2"  | false
  pouring      | "l22 10l22-6"  | false
  shoveling    | "l8 24l22 8"   | true
  wheeling     | "l6 22l18 12"  | true
  drinking_tea | "l14 22l20-14" | false
  inspecting   | "l12 22l22-4"  | false
  leaning      | "l20 12l18-8"  | false
  waving_flag  | "l24-4l12-22"  | false
}

fn tools(job: Job) -> List<Html> {
  match job {
    :troweling => [
      stroke("M38-66h12", 8, palette.wood),
      shape("M48-74L86-62L48-56Z", palette.steel),
      brick(62, 0),
    ]
    :hoisting => [
      stroke("M-34-142H66", 15, palette.bone),
      stroke("M-40-151v0M-40-134v0M72-151v0M72-134v0", 22, palette.bone),
    ]
    :hammering => [
      stroke("M38-98l26-22", 7, palette.wood),
      stroke("M54-133l20 24", 18, palette.steel),
      brick(66, 0),
    ]
    :rolling => [
      stroke("M22-72L74-22", 7, palette.wood),
      ellipse(76, -21, 22, 22, palette.callus_shade),
      ellipse(76, -21, 12, 12, palette.callus),
    ]
    :plumping => [cushion(68, -62)]
    :pumping => [
      stroke("M44-8C66 6 70-30 88-20", 6, palette.overalls),
      stroke("M44-68V-8M32-70h24", 7, palette.steel),
      rectangle(35, -46, 18, 46, palette.vest, 4),
      ellipse(100, -27, 27, 27, palette.callus_shade),
      ellipse(100, -30, 23, 22, palette.callus),
    ]
    :pouring => [
      stroke("M76-76Q94-60 92 0", 14, palette.clot),
      ellipse(92, -2, 26, 9, palette.clot),
      shape("M38-96L72-112L84-68L48-62Z", palette.steel),
    ]
    :shoveling => [
      stroke("M-14-66L66-40", 7, palette.wood),
      shape("M58-52L104-42L96-20L54-32Z", palette.steel),
      blood_cell(82, -42, 18),
    ]
    :wheeling => [
      blood_cell(58, -48, 16),
      blood_cell(88, -48, 16),
      blood_cell(72, -68, 15),
      stroke("M22-50L94-16M50-36V-6", 6, palette.wood),
      shape("M36-58H114L98-26H54Z", palette.steel),
      ellipse(94, -14, 14, 14, palette.ink),
      ellipse(94, -14, 5, 5, palette.white),
    ]
    :drinking_tea => [
      rectangle(34, -92, 22, 24, palette.white, 4),
      stroke("M46-100q-8-8 0-14t0-14", 4, palette.white),
    ]
    :inspecting => [
      shape("M30-56L42-104L76-96L64-48Z", palette.wood),
      shape("M36-60L45-97L70-91L61-54Z", palette.white),
    ]
    :leaning => [
      stroke("M40-88V-24", 7, palette.wood),
      shape("M26-30H54V-8L40 2L26-8Z", palette.steel),
    ]
    :waving_flag => [
      stroke("M37-70V-178", 5, palette.white),
      shape("M39-178L98-160L39-140Z", palette.yellow),
    ]
  }
}

fn body(job: Job, face: Str) -> List<Html> {
  (legs, boots) = if job.is_walking {
    ("M-4-46L-18-10M5-46L17-28L16-10", "M-20-5h10M15-5h11")
  } else {
    ("M-8-46V-10M8-46V-10", "M-10-5h8M8-5h11")
  }

  [
    stroke(legs, 14, palette.overalls),
    stroke(boots, 11, palette.ink),
    rectangle(-19, -96, 38, 56, palette.vest, 14),
    rectangle(-19, -62, 38, 7, palette.white),
    ellipse(2, -109, 17, 17, face),
    ellipse(20, -105, 6, 5, face),
    ellipse(10, -110, 3, 3, palette.ink),
    shape("M-17-118A19 21 0 0 1 21-118Z", palette.yellow),
    stroke("M-18-118H30", 6, palette.yellow),
  ]
}

pub fn worker(job: Job, x: Int, y: Int, faces_left: Bool, edit rng: random.Rng) -> Html {
  face = palette.faces[rng.below(palette.faces.size)]
  parts = body(job, face) + tools(job) + [stroke("M0-84{job.arm}", 11, palette.overalls)]
  "<g class='{job.name}' transform='translate({x} {y}) scale({if faces_left { -1 } else { 1 }} 1)'>{parts}</g>\n"
}
