// What the flaps do once a fold is tucked under them. A flap is the triangle between a slanted cut
// and the edge of the strip, hinged at the start of its week. None of this is built into the
// program.
import ./folding { lands }
import ./fracture { Fracture }
import ./layout { Layout, strip_height }
import ./pieces { Strip, flap_cuts, has_own_flaps }
import ./shin

const flap_size = 60
const skin_depth = shin.layers[1].0

// Each edge has a flap of 6 mm, which reaches no deeper than the skin.
pub proof fn flaps_are_cut_in_the_skin(x: Int) {
  require 0 <= x <= 2600

  spec (upper, lower) = (flap_cuts(x)[0], flap_cuts(x)[1])
  claim flap_cuts(x).size == 2 and upper.kind == :cut and lower.kind == :cut
  claim upper.points.map(point => (point.x - x, point.y)) == [(flap_size, 0), (0, flap_size)]
  claim lower.points.map(point => (point.x - x, strip_height - point.y))
    == [(flap_size, 0), (0, flap_size)]
  claim flap_size <= skin_depth
}

// The flaps are printed at the start of their week, and stop short of the joint that lies in it.
pub proof fn flaps_are_printed(leg: Layout, fracture: Fracture, week: Int) {
  require has_own_flaps(leg, week)

  spec strip = Strip.of_week(leg, week - 1)
  claim every cut in flap_cuts(leg.pleat(week).start - strip.from) {
    strip.lines(leg, fracture).has(cut)
  }

  claim strip.from < leg.pleat(week).start and leg.pleat(week).start + flap_size < strip.to
}

// The week whose flaps hold this one shut.
spec fn holder(leg: Layout, week: Int) -> Int {
  if week <= 1 or has_own_flaps(leg, week) { week } else { holder(leg, week - 1) }
}

// Every week's mountain lands on the hinges of a pair of flaps.
pub proof fn every_fold_is_held(leg: Layout, week: Int) {
  require 1 <= week <= leg.weeks
  claim holder(leg, week) <= week and has_own_flaps(leg, holder(leg, week))
  claim lands(leg, week, leg.pleat(week).mountain)
    == lands(leg, week, leg.pleat(holder(leg, week)).start)

  // The mountain lands on its week's start. With no scrap there, that's the mountain before.
  folding.a_fold_hides_its_own_week(leg, week, leg.pleat(week).mountain)
  if holder(leg, week) < week { every_fold_is_held(leg, week - 1) }
}

// What a tucked flap lies on is the 6 mm that follow the fold, face up and with no crease. That
// paper also fills the hole that the flap leaves. The next flaps begin beyond it.
pub proof fn flaps_lie_on_flat_paper(leg: Layout, week: Int, along: Int) {
  require 1 <= week <= leg.weeks, 0 <= along <= flap_size

  spec hinge = leg.pleat(holder(leg, week)).start
  claim lands(leg, week, leg.pleat(week).mountain + along) == lands(leg, week, hinge) + along
  claim if has_own_flaps(leg, week + 1) {
    leg.pleat(week).mountain + flap_size < leg.pleat(week + 1).start
  }

  // The mountain is on the hinge, and what follows it is flat.
  every_fold_is_held(leg, week)
  folding.the_rest_slides(leg, week, leg.pleat(week).mountain)
}
