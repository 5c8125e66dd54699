// All that a leg is made from.
import fnv
import random
import ./fracture { Fracture }
import ./layout { Layout, Weeks }

pub data Injury { patient: Text, cause: Text, leg: Layout, seed: Int }

// Without a seed, the same patient and cause always make the same leg.
pub fn Injury.new(patient: Str, cause: Str, weeks: Weeks, seed: Int?) -> Injury {
  chosen_seed = seed else Int(fnv.hash_32("{patient}\n{cause}"))
  Injury { patient, cause, leg: Layout { weeks }, seed: chosen_seed }
}

// Each part has its own random numbers, so it comes out the same on whichever sheet it's drawn.
pub type Part = fracture | pajamas | sock

pub fn Injury.dice(self, part: Part) -> random.Rng {
  random.stream(@seed, match part {
    :fracture => 0
    :pajamas => 1
    :sock => 2
  })
}

pub fn Injury.fracture(self) -> Fracture {
  var rng = @dice(:fracture)
  Fracture(edit rng)
}
