// Adds weeks to a leg that's already printed. It's undone at one joint, and new strips take the
// place of those between that joint and the foot.
import ./layout { Layout, Weeks }
import ./pieces { pairs_start }

const max_extensions = 4

// With this many weeks folded, the recovery became `total` weeks in all.
pub data Extension { folds: Int, total: Int }

pub Extension is Shown {
  fn text(self) -> Text { "{@folds}:{@total}" }
}

pub Extension is FromText {
  misfit = "must be two whole numbers around a colon, such as 5:8, up to a billion"

  fn read(text: Str) -> Extension? {
    (folds, some(total)) = text.cut(':') else return none
    Extension { folds: try folds.to_int(), total: try total.to_int() }
  }
}

// Where new strips join an earlier leg. The first of them has the joint's number, and `first_week`.
pub type Splice {
  pub readonly earlier: Frozen<Layout>,
  pub readonly original_weeks: Weeks,
  pub readonly folds: Int,
  pub readonly joint: Int,
  pub readonly first_week: Int,
}
  claim 0 <= @folds < @first_week <= @earlier.weeks
  claim 1 <= @joint <= @first_week
  claim @original_weeks == @earlier.original_weeks()
  claim is_latest_joint(@earlier.value, @joint, @first_week)
  claim (@joint == 1) == (@first_week == 1)

// Whether one of the strips that were printed last for this leg has this number and first week.
spec fn is_latest_joint(leg: Layout, joint: Int, week: Int) -> Bool {
  start = pairs_start(leg)
  in_twos = start.week + 2 * (joint - start.number)
  start.week <= in_twos <= leg.weeks + 1 and week == min(in_twos, leg.weeks)
}

// What the last extension kept is still kept, and so is each later strip with a folded week's
// creases.
fn Splice.new(earlier: Layout, folds: Int) -> Splice {
  require 0 <= folds < earlier.weeks

  start = pairs_start(earlier)
  more_kept = if folds < start.week { 0 } else { (folds - start.week) / 2 + 1 }
  Splice {
    earlier: Frozen.of(earlier),
    original_weeks: earlier.original_weeks(),
    folds,
    joint: start.number + more_kept,
    first_week: min(start.week + 2 * more_kept, earlier.weeks),
  }
}

// Oldest first.
pub fn extensions(leg: Layout) -> List<Extension> {
  splice = leg.splice else return []
  extensions(splice.earlier.value) + [Extension { folds: splice.folds, total: leg.weeks }]
}

pub table Refusal | message: LogLine {
  too_many        | "--extend can be given at most four times"
  negative_folds  | "--extend's FOLDS can't be below 0"
  fewer_folds     | "--extend's FOLDS can't be below the previous extension's"
  already_mended  | "--extend's FOLDS must be below the weeks that the leg had until then"
  no_longer       | "--extend's TOTAL must be above the weeks that the leg had until then"
  too_long        | "--extend's TOTAL can't be above a billion"
}

pub fn extend(leg: Layout, extension: Extension) -> Layout {
  spec folds_fit = (leg.splice?.folds else 0) <= extension.folds < leg.weeks
  spec total_fits = leg.weeks < extension.total <= 1_000_000_000
  claim succeeds == (extensions(leg).size < 4 and folds_fit and total_fits)
  claim if succeeds {
    result.weeks == extension.total
      and result.splice is some(splice)
      and splice.earlier.value == leg
      and splice.folds == extension.folds
  }

  Extension { folds, total } = extension
  if extensions(leg).size >= max_extensions { fail Refusal.too_many }
  if folds < 0 { fail Refusal.negative_folds }
  if leg.splice is some(previous) and folds < previous.folds { fail Refusal.fewer_folds }
  if folds >= leg.weeks { fail Refusal.already_mended }
  if total <= leg.weeks { fail Refusal.no_longer }
  weeks = Weeks.of(total) else fail Refusal.too_long
  Layout { weeks, splice: Splice(leg, folds) }
}
