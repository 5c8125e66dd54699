// Makes legs for other tests.
import ./injury { Injury }
import ./layout { Layout, Weeks }
import ./splicing { Extension, Splice }

pub fn plain(weeks: Weeks) -> Layout { Layout { weeks } }

// Each pair is an extension's FOLDS and TOTAL.
pub fn spliced(weeks: Weeks, pairs: [(Int, Int)]) -> Layout {
  var leg = plain(weeks)
  for (folds, total) in pairs {
    leg = splicing.extend(leg, Extension { folds, total }) catch _ { panic("it was refused") }
  }

  leg
}

pub fn splice_of(leg: Layout) -> Splice { leg.splice else panic("the leg is plain") }

pub fn injury_with(leg: Layout, seed: Int?) -> Injury {
  Injury("Ann", "fell off a ladder", leg, seed)
}

pub data Checkup { folded: u32, added: u32 }
pub type Checkups = List<Checkup> where 1 <= it.size <= 4

// Any leg with one to four extensions.
pub data History { weeks: u32, checkups: Checkups }

pub fn History.leg(self, longest: Weeks = 1_000_000_000) -> Layout {
  original = 1 + Int(@weeks) % (longest - @checkups.size)
  var pairs = List<(Int, Int)>(), folds = 0, total = original
  for index, checkup in @checkups {
    still_to_come = @checkups.size - 1 - index
    folds += Int(checkup.folded) % (total - folds)
    total += 1 + Int(checkup.added) % (longest - still_to_come - total)
    pairs.push((folds, total))
  }

  spliced(original, pairs)
}
