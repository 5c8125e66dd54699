// All that a leg is made from.
import fnv
import random
import ./fracture { Fracture }
import ./guessing
import ./layout { Layout }

pub data Injury { patient: Text, cause: Text, culprit: Text, leg: Layout, seed: Int }

// Without a seed, the same patient and cause always make the same leg.
pub fn Injury.new(
  patient: Str,
  cause: Str,
  take leg: Layout,
  seed: Int?,
  avoid: Str? = none,
) -> Injury {
  chosen_seed = seed else Int(fnv.hash_32("{patient}\n{cause}"))
  culprit = if avoid is some(given) { "{given}" } else { guessing.culprit_in(cause) }
  Injury { patient, cause, culprit, leg, seed: chosen_seed }
}

// What the scraps read after the last fold.
pub fn Injury.lettering(self) -> Text { "Avoid {@culprit}" }

// Each part has its own random numbers, so it comes out the same on whichever sheet it's drawn.
pub type Part = fracture | pajamas | sock | reports | rota | site(week: Int)

pub fn Injury.dice(self, part: Part) -> random.Rng {
  random.stream(@seed, match part {
    :fracture => 0
    :pajamas => 1
    :sock => 2
    :reports => 3
    :rota => 4
    :site(week) => 4 + week
  })
}

pub fn Injury.fracture(self) -> Fracture {
  var rng = @dice(:fracture)
  Fracture(edit rng)
}
