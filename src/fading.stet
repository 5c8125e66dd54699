// Mixes what's drawn with the white of the paper, to save ink.
import markup

// How strongly something is printed, in percent.
pub type Strength = Int where 1 <= it <= 100

pub const full_strength = 100

// At this strength the label is still darker than mid-gray, and the lines are darker than that.
const least_legible = 70

// How strongly to print what has to show on any sheet: the lines, their key and the label.
pub fn legible(strength: Strength) -> Strength {
  claim result >= 70
  claim if strength >= 70 { result == strength } else { result == 70 }

  max(strength, least_legible)
}

// A red, green or blue value, mixed with white.
pub fn paler(value: u8, strength: Strength) -> u8 {
  claim (100 * Int(result) - (25500 - (255 - Int(value)) * strength)).abs() < 100

  u8(255 - (255 - Int(value)) * strength / 100)
}

// The parts have to lie on bare paper, which shows through them. Unlike new colors, this also pales
// an emoji, which brings its own.
pub fn faded(strength: Strength, take parts: List<Html>) -> List<Html> {
  claim if strength == 100 { result == old parts }

  if strength == full_strength { return parts }
  ["<g opacity='0.{strength.zero_pad(2)}'>{parts}</g>\n"]
}
