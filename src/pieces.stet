// Divides the leg into strips that fit on a sheet, and says where each is cut and folded.
//
// A strip ends in an eared tab, which goes through a slit in the next. The slit's strip begins with
// a blank lap that lies behind its neighbor, so the two pictures meet exactly at the slit.
import ./drawing { Point, points }
import ./folding
import ./fracture { Fracture, bone_bottom, bone_top, lower_break_x, slit_distance }
import ./knee
import ./layout { Layout, break_x, strip_height }
import ./scraps

pub const lap_length = 100
pub const tab_length = 120

// A joint lies this far inside a week, where it's clear of the folds. Nothing to be read is drawn
// in that margin.
const week_margin = 120

// From the last mountain to the foot's joint. It's more than the widest scrap.
const ankle_length = 460

const joint_top = 240
const joint_bottom = 640

// The ends of the slits for the lump. They're off center, so most of the teeth still show.
pub const lock_top = 270
pub const lock_bottom = 370

// A tab's neck is this much short of each end of its slit.
pub const neck_clearance = 3

const flap_side = 60

pub type LineKind = cut | valley | mountain
pub data Line { kind: LineKind, points: List<Point> }

// The part of the leg from `from` to `to`. It has the creases of the weeks from `first_week` up to,
// but not including, `next_week`. The knee's strip has the number 0, and no creases.
pub data Strip { number: Int, from: Int, to: Int, first_week: Int, next_week: Int }

// A joint has the number of the strip after it, and lies in that strip's first week.
pub data Joint { number: Int, week: Int }

// The joint from which the strips have the weeks in twos. It's the knee's, or else the one at which
// the last extension was spliced in.
pub fn pairs_start(leg: Layout) -> Joint {
  splice = leg.splice else return Joint { number: 1, week: 1 }
  Joint { number: splice.joint, week: splice.first_week }
}

// The knee and any other kept strips, then the weeks in twos, and then the last week by itself. The
// foot isn't a strip.
pub fn strip_count(leg: Layout) -> Int {
  start = pairs_start(leg)
  start.number + (leg.weeks - start.week + 1) / 2 + 1
}

fn first_week_of(leg: Layout, number: Int) -> Int {
  require 0 <= number <= strip_count(leg)
  claim number <= result <= leg.weeks + 1
  claim if number <= 1 { result == number }
  claim if number <= pairs_start(leg).number { result <= pairs_start(leg).week }
  claim (result == leg.weeks) == (number == strip_count(leg) - 1)
  claim (result == leg.weeks + 1) == (number == strip_count(leg))

  if number == strip_count(leg) { return leg.weeks + 1 }
  start = pairs_start(leg)
  if number >= start.number {
    return min(start.week + 2 * (number - start.number), leg.weeks)
  }

  if leg.splice is some(splice) { first_week_of(splice.earlier.value, number) } else { 0 }
}

// A strip has one week or two.
proof fn strips_have_weeks(leg: Layout, number: Int) {
  require 0 <= number < strip_count(leg)
  claim 1 <= first_week_of(leg, number + 1) - first_week_of(leg, number) <= 2

  unfold first_week_of
  if leg.splice is some(splice) and number < splice.joint {
    strips_have_weeks(splice.earlier.value, number)
  }
}

fn strip_number_of(leg: Layout, week: Int) -> Int {
  require 0 <= week <= leg.weeks
  claim 0 <= result < strip_count(leg)
  claim first_week_of(leg, result) <= week < first_week_of(leg, result + 1)

  if week == leg.weeks { return strip_count(leg) - 1 }
  start = pairs_start(leg)
  if week >= start.week { return start.number + (week - start.week) / 2 }
  if leg.splice is some(splice) { strip_number_of(splice.earlier.value, week) } else { 0 }
}

pub fn foot_x(leg: Layout) -> Int { leg.pleat(leg.weeks).mountain + ankle_length }

fn joint_x(leg: Layout, week: Int) -> Int {
  require 0 <= week <= leg.weeks + 1

  if week == 0 { return 0 }
  if week > leg.weeks { foot_x(leg) } else { leg.pleat(week).start + week_margin }
}

pub fn Strip.new(leg: Layout, number: Int) -> Strip {
  require 0 <= number < strip_count(leg)
  claim 1 <= result.next_week - result.first_week <= 2

  proof strips_have_weeks(leg, number)
  first_week = first_week_of(leg, number)
  next_week = first_week_of(leg, number + 1)
  Strip {
    number,
    from: joint_x(leg, first_week),
    to: joint_x(leg, next_week),
    first_week,
    next_week,
  }
}

// The strip that has this week's creases, and the scrap after them.
pub fn Strip.of_week(leg: Layout, week: Int) -> Strip {
  require 0 <= week <= leg.weeks
  claim result.first_week <= week < result.next_week

  Strip(leg, strip_number_of(leg, week))
}

// With its lap and its tab, no strip is longer than 26 cm.
pub proof fn strips_fit(leg: Layout, number: Int) {
  require 0 <= number < strip_count(leg)

  spec strip = Strip(leg, number)
  claim strip.from < strip.to
  claim lap_length + strip.to - strip.from + tab_length <= 2600

  if 1 <= strip.first_week < leg.weeks {
    // Wide scraps are few, so those on a strip never come to more than half of the lettering.
    prove leg.scrap_after(strip.next_week - 1).to - leg.scrap_after(strip.first_week).from <= 420
  }
}

// The strips make up the whole leg, with each week's creases on just one of them.
pub proof fn strips_follow_on(leg: Layout, number: Int) {
  require 1 <= number < strip_count(leg)

  spec (before, after) = (Strip(leg, number - 1), Strip(leg, number))
  claim before.to == after.from and before.next_week == after.first_week
  claim Strip(leg, 0).from == 0 and Strip(leg, 0).next_week == 1
  claim if number == strip_count(leg) - 1 {
    after.to == foot_x(leg) and after.next_week == leg.weeks + 1
  }
}

// No crease of any week runs through the lap, the slit or the tab of any joint.
pub proof fn joints_are_never_folded(leg: Layout, number: Int, week: Int) {
  require 0 <= number < strip_count(leg), 1 <= week <= leg.weeks

  spec strip = Strip(leg, number)
  spec pleat = leg.pleat(week)
  claim pleat.mountain < strip.to - lap_length or pleat.valley > strip.to + tab_length

  if week < strip.next_week <= leg.weeks { folding.weeks_are_apart(leg, week, strip.next_week) }

  // A later week's creases are beyond the week that the joint lies in.
  if strip.next_week < week { folding.weeks_are_apart(leg, strip.next_week, week) }
}

fn line(kind: LineKind, pairs: [(Int, Int)]) -> Line { Line { kind, points: points(pairs) } }

fn upright(kind: LineKind, x: Int, top: Int, bottom: Int) -> Line {
  line(kind, [(x, top), (x, bottom)])
}

// The slit at the start of a piece, which takes the tab of the piece before.
pub fn joint_slit() -> Line { upright(:cut, 0, joint_top, joint_bottom) }

// A slit in a bone, which takes one head of the lump.
pub fn lock_slit(x: Int) -> Line { upright(:cut, x, lock_top, lock_bottom) }

// The start of a piece, from bottom to top.
pub fn lap() -> List<Point> { points([(-lap_length, strip_height), (-lap_length, 0)]) }

const knee_edge = knee.silhouette()

fn Strip.outline(self) -> Line {
  start = if @number == 0 { knee_edge } else { lap() }
  right = @to - @from
  (top, bottom) = (joint_top + neck_clearance, joint_bottom - neck_clearance)
  end = points([
    (right, 0),
    (right, top),
    (right + 12, top - 60),
    (right + tab_length, top + 40),
    (right + tab_length, bottom - 40),
    (right + 12, bottom + 60),
    (right, bottom),
    (right, strip_height),
  ])

  Line { kind: :cut, points: start + end + [start[0]] }
}

// The slanted cuts of two flaps, like photo corners, which hold down the folds that land at x.
pub fn flap_cuts(x: Int) -> List<Line> {
  [
    line(:cut, [(x + flap_side, 0), (x, flap_side)]),
    line(:cut, [(x + flap_side, strip_height), (x, strip_height - flap_side)]),
  ]
}

// The cut that frees the lower bone and its pennants on three sides, measured from `from`.
pub fn tongue(leg: Layout, fracture: Fracture, from: Int) -> List<Point> {
  (edge_x, root) = (lower_break_x(leg) - from, leg.pleat(leg.weeks).mountain - from)
  points([(root, bone_top)])
    + fracture.edge_at(edge_x)
    + scraps.pennant_edge(leg, edge_x)
    + points([(root, bone_bottom)])
}

// The rectangle of paper that a strip needs, with its tab, and with its lap or the thigh.
spec fn Strip.has_room_for(self, mark: Line) -> Bool {
  (lap, overhang) = if @number == 0 { (0, knee.overhang) } else { (lap_length, 0) }
  every point in mark.points {
    -lap <= point.x <= @to - @from + tab_length and -overhang <= point.y <= strip_height + overhang
  }
}

fn Strip.is_part_of(self, leg: Layout) -> Bool {
  0 <= @number < strip_count(leg) and self == Strip(leg, @number)
}

// The creases, and the cuts for the lower bone.
fn Strip.pleat_lines(self, leg: Layout, fracture: Fracture) -> List<Line> {
  require @is_part_of(leg)
  claim every mark in result { @has_room_for(mark) }
  claim if @first_week == leg.weeks {
    result.has(lock_slit(lower_break_x(leg) + slit_distance - @from))
  }

  var lines = List<Line>()
  for week in max(@first_week, 1)..@next_week {
    invariant every mark in lines { @has_room_for(mark) }

    proof if @first_week < week { folding.weeks_are_apart(leg, @first_week, week) }
    proof if week < leg.weeks { folding.weeks_are_apart(leg, week, @next_week) }
    pleat = leg.pleat(week)
    lines.push(upright(:valley, pleat.valley - @from, 0, strip_height))
    mountain = pleat.mountain - @from
    is_last = week == leg.weeks
    if is_last {
      lines.push(Line { kind: :cut, points: tongue(leg, fracture, @from) })
      lines.push(lock_slit(lower_break_x(leg) + slit_distance - @from))
    }

    // A mountain stays in sight, so its line skips the lettering. The last skips only the bone.
    (above, below) = if is_last { (bone_top, bone_bottom) } else { (scraps.top, scraps.bottom) }
    lines.push(upright(:mountain, mountain, 0, above))
    lines.push(upright(:mountain, mountain, strip_height, below))
  }

  lines
}

// A week with no scrap before it lands on the same spot as the last, and shares its flaps.
pub spec fn has_own_flaps(leg: Layout, week: Int) -> Bool {
  1 <= week <= leg.weeks and leg.scrap_after(week - 1).width() > 0
}

// The start of a week is on the strip before its joint, if it has one.
pub spec fn Strip.has_its_flaps(self, leg: Layout, lines: [Line]) -> Bool {
  if not @is_part_of(leg) { return false }
  every week in @first_week + 1..@next_week + 1 {
    if has_own_flaps(leg, week) {
      every cut in flap_cuts(leg.pleat(week).start - @from) { lines.has(cut) }
    }
  }
}

fn Strip.flap_lines(self, leg: Layout) -> List<Line> {
  require @is_part_of(leg)
  claim every mark in result { @has_room_for(mark) }
  claim @has_its_flaps(leg, result)

  var lines = List<Line>()
  for week in @first_week + 1..min(@next_week, leg.weeks) + 1 {
    invariant every mark in lines { @has_room_for(mark) }

    if leg.scrap_after(week - 1).width() > 0 {
      lines.append(flap_cuts(leg.pleat(week).start - @from))
    }
  }

  lines
}

// Every cut and fold, measured from the strip's `from`.
pub fn Strip.lines(self, leg: Layout, fracture: Fracture) -> List<Line> {
  require @is_part_of(leg)
  claim every mark in result { @has_room_for(mark) }
  claim result.has(if @number == 0 { lock_slit(break_x - slit_distance) } else { joint_slit() })
  claim if @first_week == leg.weeks {
    result.has(lock_slit(lower_break_x(leg) + slit_distance - @from))
  }

  claim @has_its_flaps(leg, result)

  slit = if @number == 0 { lock_slit(break_x - slit_distance) } else { joint_slit() }
  edges: List<Line> = [@outline(), slit]
  edges + @pleat_lines(leg, fracture) + @flap_lines(leg)
}
