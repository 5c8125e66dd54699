// The proof that an extension leaves the kept pieces as they were printed, and as they're folded.
// None of this is built into the program.
import ./folding
import ./layout { Layout }
import ./pieces { Strip, lap_length, strip_count }
import ./splicing { Splice }

// A kept week's creases and its scrap of lettering are where they were, and so is the start of the
// first new week, whose flaps are cut in the last kept strip.
pub proof fn kept_weeks_stay(leg: Layout, splice: Splice, week: Int) {
  require leg.splice == some(splice), 0 <= week < splice.first_week

  spec earlier = splice.earlier.value
  claim if week > 0 { leg.pleat(week) == earlier.pleat(week) }
  claim leg.pleat(week + 1).start == earlier.pleat(week + 1).start
  claim leg.scrap_after(week) == earlier.scrap_after(week)
}

// Each strip before the joint has the same weeks and the same two ends as it had.
pub proof fn kept_strips_stay(leg: Layout, splice: Splice, number: Int) {
  require leg.splice == some(splice), 0 <= number < splice.joint

  spec earlier = splice.earlier.value
  claim number < strip_count(earlier) - 1 and Strip(leg, number) == Strip(earlier, number)

  spec strip = Strip(earlier, number)
  if number > 0 { kept_weeks_stay(leg, splice, strip.first_week - 1) }
  kept_weeks_stay(leg, splice, strip.next_week - 1)
}

// The joint that's undone lies beyond every folded week, with all of its lap.
pub proof fn nothing_is_unfolded(splice: Splice, week: Int) {
  require 1 <= week <= splice.folds

  spec earlier = splice.earlier.value
  claim earlier.pleat(week).mountain < Strip(earlier, splice.joint).from - lap_length

  folding.weeks_are_apart(earlier, week, splice.first_week)
}

// The joint that's undone is 12 mm into the first new week, which isn't folded yet.
pub proof fn joint_starts_the_first_new_week(splice: Splice) {
  spec earlier = splice.earlier.value
  claim Strip(earlier, splice.joint).from == earlier.pleat(splice.first_week).start + 120
  claim splice.folds < splice.first_week
}
