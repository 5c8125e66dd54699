// Where everything lies along the leg while it's still flat. Lengths are whole tenths of a
// millimeter, so that "exactly" means exactly. x runs from the thigh to the foot.
//
//   knee, upper bone | scrap | week 1 | scrap | week 2 | … | last week | scrap | ankle
//
// A week is a Z-shaped pleat. It has a valley fold in its middle and a mountain fold at its end,
// and folding it lays the mountain on the week's start. The scraps of lettering lie between the
// pleats, so they're all that is left of the gap at the end.
import ./splicing { Splice }

// The upper limit is only there so that no length can overflow.
pub type Weeks = Int where 1 <= it <= 1_000_000_000, "must be from 1 to a billion"

pub const strip_height = 880

// The middle of the upper bone's broken edge, which is also where the lettering begins.
pub const break_x = 1800

// Every number of scraps from 2 to `max_scraps` divides this.
pub const lettering_width = 840

// Narrower scraps would be spoiled by a slightly careless fold.
const max_scraps = 8

// A pleat's depth is half of its length. The last one is deeper, because the lower bone is cut out
// of it, to reach over the scraps.
const week_depth = 480
const last_week_depth = 900

// A leg that has been extended has a splice, and `weeks` is its new total.
pub data Layout { weeks: Weeks, splice: Splice? = none }
  where splice is not some(latest) or latest.earlier.weeks < weeks

pub data Pleat { start: Int, valley: Int, mountain: Int }

// The part of the lettering from `from` to `to`, which is printed at `x`. It may be empty.
pub data Scrap { x: Int, from: Int, to: Int }

pub fn Scrap.width(self) -> Int { @to - @from }

// How long the recovery was when this week's strip was printed.
pub fn Layout.weeks_as_printed(self, week: Int) -> Weeks {
  if @splice is some(splice) and week < splice.first_week {
    return splice.earlier.weeks_as_printed(week)
  }

  @weeks
}

pub fn Layout.original_weeks(self) -> Weeks { @splice?.original_weeks else @weeks }

// An extension adds no scraps, since the kept ones have fixed their width and the pennants' gaps.
fn Layout.scrap_count(self) -> Int { min(@original_weeks() + 1, max_scraps) }

pub fn Layout.scrap_width(self) -> Int {
  // Only legs that began with two weeks or one have scraps wider than a quarter of the lettering.
  claim 105 <= result <= 210 or result == 280 or result == 420

  lettering_width / @scrap_count()
}

// How many scraps lie on the knee's side of this week. A plain leg's are spread evenly over the
// recovery, with one before the first week, one before the last, and one after it. Those that an
// extension doesn't keep divide its new weeks evenly, and the last is still after the last week.
fn Layout.scraps_before(self, week: Int) -> Int {
  require 1 <= week <= @weeks
  claim 1 <= result < @scrap_count()
  claim @scrap_count() - result <= @weeks + 1 - week
  claim if week == 1 { result == 1 }

  if week == 1 { return 1 }
  splice = @splice else return 1 + (week - 1) * (@scrap_count() - 2) / (@weeks - 1)
  if week <= splice.first_week { return splice.earlier.scraps_before(week) }
  kept = splice.earlier.scraps_before(splice.first_week)
  kept + (week - splice.first_week) * (@scrap_count() - kept) / (@weeks + 1 - splice.first_week)
}

// Sharing out no more things than there are weeks gives each week one or none.
proof fn shares_grow_by_one(week: Int, things: Int, weeks: Int) {
  require 0 <= week, 0 <= things <= weeks, weeks > 0
  claim 0 <= (week + 1) * things / weeks - week * things / weeks <= 1
}

// No week has more than one scrap after it.
proof fn scraps_come_singly(leg: Layout, week: Int) {
  require 1 <= week < leg.weeks
  claim 0 <= leg.scraps_before(week + 1) - leg.scraps_before(week) <= 1

  unfold Layout.scraps_before
  if leg.splice is some(splice) {
    if week < splice.first_week {
      scraps_come_singly(splice.earlier.value, week)
    } else {
      spec left = leg.scrap_count() - splice.earlier.scraps_before(splice.first_week)
      shares_grow_by_one(week - splice.first_week, left, leg.weeks + 1 - splice.first_week)
    }
  } else {
    // A plain leg shares out all but its first and last scraps, between its weeks.
    shares_grow_by_one(week - 1, leg.scrap_count() - 2, leg.weeks - 1)
  }
}

fn Layout.lettering_before(self, week: Int) -> Int {
  require 1 <= week <= @weeks
  claim @scrap_width() <= result <= lettering_width - @scrap_width()
  claim if week == 1 { result == @scrap_width() }
  claim if week == @weeks { result == lettering_width - @scrap_width() }

  @scraps_before(week) * @scrap_width()
}

pub fn Layout.pleat(self, week: Int) -> Pleat {
  require 1 <= week <= @weeks

  start = break_x + @lettering_before(week) + (week - 1) * 2 * week_depth
  depth = if week == @weeks { last_week_depth } else { week_depth }
  Pleat { start, valley: start + depth, mountain: start + 2 * depth }
}

// The scrap that follows this week. Week 0 stands for the knee.
pub fn Layout.scrap_after(self, week: Int) -> Scrap {
  require 0 <= week <= @weeks
  claim result.width() == 0 or result.width() == @scrap_width()

  proof if 1 <= week < @weeks { scraps_come_singly(self, week) }
  Scrap {
    x: if week == 0 { break_x } else { @pleat(week).mountain },
    from: if week == 0 { 0 } else { @lettering_before(week) },
    to: if week == @weeks { lettering_width } else { @lettering_before(week + 1) },
  }
}

// The first week from this one on whose scrap isn't empty. The last week's never is.
pub fn Layout.next_week_with_scrap(self, week: Int) -> Int {
  require 0 <= week <= @weeks

  reached = @scrap_after(week).from
  week + (@weeks - week).partition_point(skipped => @scrap_after(week + skipped).to == reached)
}

// How much shorter the leg is once this many weeks are folded.
pub fn Layout.folded_length(self, folds: Int) -> Int {
  require 0 <= folds <= @weeks

  folds * 2 * week_depth + if folds == @weeks { 2 * (last_week_depth - week_depth) } else { 0 }
}
