// What real paper does when it's folded, and the proof that the layout works on it. This knows only
// where the creases are, and that a crease is a mirror. None of it is built into the program.
import ./layout { Layout, break_x, lettering_width }

// Folding the paper back at a crease mirrors all that lies beyond it.
spec fn mirrored(x: Int, crease: Int) -> Int { 2 * crease - x }

// Where the paper at x goes when this week alone is folded.
spec fn after_pleat(leg: Layout, week: Int, x: Int) -> Int {
  if week < 1 or week > leg.weeks { return x }
  pleat = leg.pleat(week)
  if x <= pleat.valley { return x }
  mirrored(if x <= pleat.mountain { x } else { mirrored(x, pleat.mountain) }, pleat.valley)
}

// Where the paper at x lands when the first `folds` weeks are folded, and the knee is held still.
pub spec fn lands(leg: Layout, folds: Int, x: Int) -> Int {
  if folds <= 0 { x } else { lands(leg, folds - 1, after_pleat(leg, folds, x)) }
}

// No two weeks share any paper, and a week's creases are its own.
pub proof fn weeks_are_apart(leg: Layout, earlier: Int, later: Int) {
  require 1 <= earlier < later <= leg.weeks
  claim leg.pleat(earlier).mountain <= leg.pleat(later).start

  no_lettering_is_lost(leg, later)
  if earlier < later - 1 { weeks_are_apart(leg, earlier, later - 1) }
}

// All that lies beyond the folded weeks stays flat and face up, and moves toward the knee together.
pub proof fn the_rest_slides(leg: Layout, folds: Int, x: Int) {
  require 0 <= folds <= leg.weeks, x >= leg.scrap_after(folds).x
  claim lands(leg, folds, x) == x - leg.folded_length(folds)

  if folds > 0 { the_rest_slides(leg, folds - 1, after_pleat(leg, folds, x)) }
}

// Folding later weeks never moves what comes before them.
pub proof fn the_past_stays(leg: Layout, done: Int, folds: Int, x: Int) {
  require 0 <= done < leg.weeks, done <= folds <= leg.weeks, x <= leg.pleat(done + 1).start
  claim lands(leg, folds, x) == lands(leg, done, x)

  if folds > done { the_past_stays(leg, done, folds - 1, x) }
}

// Each fold lays its mountain exactly on its week's start. So what follows the week covers nothing
// that came before it, and all of the week goes underneath.
pub proof fn a_fold_hides_its_own_week(leg: Layout, week: Int, x: Int) {
  require 1 <= week <= leg.weeks, leg.pleat(week).start <= x <= leg.pleat(week).mountain
  claim lands(leg, week, leg.pleat(week).mountain) == lands(leg, week - 1, leg.pleat(week).start)
  claim lands(leg, week, x) >= lands(leg, week, leg.pleat(week).mountain)

  the_rest_slides(leg, week - 1, leg.pleat(week).start)
}

// A folded week reaches toward the foot no farther than its valley, which its fold doesn't move.
pub proof fn a_pleat_ends_at_its_valley(leg: Layout, week: Int, x: Int) {
  require 1 <= week <= leg.weeks, leg.pleat(week).start <= x <= leg.pleat(week).mountain
  claim lands(leg, week, x) <= leg.pleat(week).valley - leg.folded_length(week - 1)

  the_rest_slides(leg, week - 1, after_pleat(leg, week, x))
}

// No fold is wasted: each brings the foot more than 9 cm nearer to the knee.
pub proof fn every_fold_helps(leg: Layout, week: Int, x: Int) {
  require 1 <= week <= leg.weeks, x >= leg.pleat(week).mountain
  claim lands(leg, week, x) < lands(leg, week - 1, x) - 900

  the_rest_slides(leg, week, x)
}

// After the last fold, each part of each scrap is at its own place in the lettering.
pub proof fn scraps_join(leg: Layout, week: Int, along: Int) {
  require 0 <= week <= leg.weeks,
    0 <= along <= leg.scrap_after(week).to - leg.scrap_after(week).from
  claim lands(leg, leg.weeks, leg.scrap_after(week).x + along)
    == break_x + leg.scrap_after(week).from + along

  the_rest_slides(leg, week, leg.scrap_after(week).x + along)
  if week < leg.weeks {
    the_past_stays(leg, week, leg.weeks, leg.scrap_after(week).x + along)
  }
}

// The scraps share out all of the lettering in order, and none of them is printed inside a pleat.
pub proof fn no_lettering_is_lost(leg: Layout, week: Int) {
  require 1 <= week <= leg.weeks
  claim leg.scrap_after(0).from == 0 and leg.scrap_after(leg.weeks).to == lettering_width
  claim leg.scrap_after(week - 1).to == leg.scrap_after(week).from
  claim leg.scrap_after(week - 1).width() >= 0 and leg.scrap_after(leg.weeks).width() > 0
  claim leg.scrap_after(week - 1).x + leg.scrap_after(week - 1).width() == leg.pleat(week).start
  claim leg.scrap_after(week).x == leg.pleat(week).mountain
}
