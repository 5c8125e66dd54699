// Adds weeks to a leg that's already printed. It's undone at one joint, and new strips take the
// place of those between that joint and the foot.
import ./layout { Layout, Weeks }
import ./pieces { Strip }

const max_extensions = 4

// With this many weeks folded, the recovery became `total` weeks in all.
pub data Extension { folds: Int, total: Int }

pub Extension is Shown {
  fn text(self) -> Text { "{@folds}:{@total}" }
}

pub Extension is FromText {
  misfit = "must be two whole numbers around a colon, such as 5:8, up to a billion"

  fn read(text: Str) -> Extension? {
    (folds, some(total)) = text.cut(':') else return none
    Extension { folds: try folds.to_int(), total: try total.to_int() }
  }
}

// Where new strips join an earlier leg. The first of them has the joint's number, and `first_week`.
pub type Splice {
  pub readonly earlier: Frozen<Layout>,
  pub readonly folds: Int,
  pub readonly joint: Int,
  pub readonly first_week: Int,
}

// Every strip with a folded week's creases is kept.
fn Splice.new(earlier: Layout, folds: Int) -> Splice {
  require 0 <= folds < earlier.weeks

  kept = Strip.of_week(earlier, folds)
  Splice { earlier: Frozen.of(earlier), folds, joint: kept.number + 1, first_week: kept.next_week }
}

// Oldest first.
pub fn extensions(leg: Layout) -> List<Extension> {
  splice = leg.splice else return []
  extensions(splice.earlier.value) + [Extension { folds: splice.folds, total: leg.weeks }]
}

pub table Refusal | message: LogLine {
  too_many        | "--extend can be given at most four times"
  negative_folds  | "--extend's FOLDS can't be below 0"
  fewer_folds     | "--extend's FOLDS can't be below the previous extension's"
  already_mended  | "--extend's FOLDS must be below the weeks that the leg had until then"
  no_longer       | "--extend's TOTAL must be above the weeks that the leg had until then"
  too_long        | "--extend's TOTAL can't be above a billion"
}

pub fn extend(leg: Layout, extension: Extension) -> Layout {
  Extension { folds, total } = extension
  if extensions(leg).size >= max_extensions { fail Refusal.too_many }
  if folds < 0 { fail Refusal.negative_folds }
  if leg.splice is some(previous) and folds < previous.folds { fail Refusal.fewer_folds }
  if folds >= leg.weeks { fail Refusal.already_mended }
  if total <= leg.weeks { fail Refusal.no_longer }
  weeks = Weeks.of(total) else fail Refusal.too_long
  Layout { weeks, splice: Splice(leg, folds) }
}
