// Mixes a drawing's colors with white, to save ink. It rewrites the colors of the finished SVG, as
// browsers round an opacity too coarsely to show them within one.
import codec
import unicode

// How strongly something is printed, in percent.
pub type Strength = Int where 1 <= it <= 100

pub const full_strength = 100

// At this strength words are still darker than mid-gray, and the lines are darker than that.
const least_legible = 70

// How strongly to print what has to show on any sheet: the lines, instructions and footer.
pub fn legible(strength: Strength) -> Strength {
  claim if strength >= 70 { result == strength } else { result == 70 }

  max(strength, least_legible)
}

// A red, green or blue value, mixed with white and rounded to the nearest.
fn paler(value: u8, strength: Strength) -> u8 {
  claim (100 * Int(result) - (25500 - (255 - Int(value)) * strength)).abs() <= 50

  u8(255 - ((255 - Int(value)) * strength + 50) / 100)
}

// The red, green and blue of a cut or a fold.
fn line_gray(strength: Strength) -> u8 {
  // However pale the sheet, a line is at least 70% black.
  claim result <= 77

  paler(0, legible(strength))
}

// Takes a color's hex digits. Only cuts and folds are pure black.
fn paler_color(digits: Str, strength: Strength) -> Text {
  if digits == "fff" { return digits }
  if digits == "000" { return Int(line_gray(strength)).hex(2).repeat(3) }
  values = codec.from_hex(digits) else panic("any other color has six hex digits")
  codec.hex(values.map(value => paler(value, strength)))
}

// The first and the last code of each range.
const emoji_ranges = unicode.property_ranges("Emoji") else panic("Unicode has that property")

// Besides Unicode's emoji, a font may color the other symbols and pictographs in their blocks. A
// digit, # or * is an emoji only with a keycap or U+FE0F after it.
fn may_be_emoji(letter: Char) -> Bool {
  code = Int(letter)
  if code < 128 { return false }
  code is 0x20e3 | 0x2300..=0x2bff | 0xfe0f | 0x1f000..=0x1faff
    or emoji_ranges.chunks(2).any(range => range[0] <= code <= range[1])
}

// Takes an SVG file, or a part that cuts no tag in two. What's between the tags isn't changed, and
// nor is a tag whose class is `indelible`.
pub fn faded(take svg: Text, strength: Strength) -> Text {
  claim if strength == 100 { result == old svg }

  if strength == full_strength { return svg }
  var pale = ""
  for index, source in svg.split('<') {
    if index > 0 { pale.push('<') }
    (tag, some(text)) = source.cut('>') else {
      pale.add(source)
      continue
    }

    if tag.contains(" class='indelible'") {
      pale.add(tag)
    } else if tag.starts_with("text ") and text.chars.any(may_be_emoji) {
      // An emoji ignores its fill, so the viewer has to mix this row's colors.
      pale.add("{tag} style='filter: invert(1) brightness({strength}%) invert(1)'")
    } else {
      add_paler_tag(edit pale, tag, strength)
    }

    pale.push('>')
    pale.add(text)
  }

  pale
}

fn add_paler_tag(edit svg: Text, tag: Str, strength: Strength) {
  for index, part in tag.split_text("='#") {
    if index == 0 {
      svg.add(part)
    } else {
      (digits, some(rest)) = part.cut('\'') else panic("an attribute ends with a quote")
      svg.add("='#{paler_color(digits, strength)}'{rest}")
    }
  }
}
