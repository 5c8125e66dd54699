import random
import ./fracture { Fracture }
import ./legs { History, splice_of, spliced }
import ./pieces { Strip, strip_count }

// The joint to undo, and the first week of each new strip.
fn new_strips(weeks: Weeks, pairs: [(Int, Int)]) -> (Int, List<Int>) {
  leg = spliced(weeks, pairs)
  joint = splice_of(leg).joint
  (joint, List.filled_by(strip_count(leg) - joint, index => Strip(leg, joint + index).first_week))
}

test new_strips {
  6, [(5, 8)]                                 => (4, [6, 8])
  6, [(3, 12)]                                => (3, [5, 7, 9, 11, 12])
  6, [(5, 8), (6, 12)]                        => (5, [8, 10, 12])
  6, [(5, 8), (5, 9)]                         => (4, [6, 8, 9])
  1, [(0, 2)]                                 => (1, [1, 2])
  999_999_999, [(999_999_997, 1_000_000_000)] => (500_000_000, [999_999_999, 1_000_000_000])
}

test "just the knee and the strips with a folded week are kept, line for line" (history: History) {
  leg = history.leg(each(9, 60))
  splice = splice_of(leg)
  earlier = splice.earlier.value
  var rng = random.new(1)
  edge = Fracture(edit rng)
  for number in 0..strip_count(earlier) {
    strip = Strip(earlier, number)
    expect (number < splice.joint) == (strip.first_week <= splice.folds)
    if number < splice.joint {
      expect Strip(leg, number) == strip and strip.lines(leg, edge) == strip.lines(earlier, edge)
    }
  }
}

test "the scraps that weren't kept divide the new weeks evenly" (history: History) {
  leg = history.leg(each(9, 200))
  var stacks = List<Int>(), pleats = 0
  for week in splice_of(leg).first_week..=leg.weeks {
    pleats += 1
    if leg.scrap_after(week).width() == 0 { continue }
    expect leg.scrap_after(week).width() == leg.scrap_after(0).width()
    stacks.push(replace(edit pleats, 0))
  }

  stacks.sort()
  expect pleats == 0 and stacks[stacks.size - 1] - stacks[0] <= 1
}
