// Mixes a drawing's colors with white, to save ink. It rewrites the colors of the finished SVG, as
// browsers round an opacity too coarsely to show them within one. So whatever has to show on a pale
// sheet is marked as it's drawn, with one of the three markers below.
//
//   What                  Its marker        How far it pales
//   a joint's number      `indelible_text`  not at all
//   a cut or a fold       `line_color`      to `legible`
//   a sheet's notes       `as_notes`        to `legible`
//   all other pictures                      to the strength that was asked for
import codec
import markup
import unicode

// How strongly something is printed, in percent.
pub type Strength = Int where 1 <= it <= 100

pub const full_strength = 100

// At this strength words are still darker than mid-gray, and the lines are darker than that.
const least_legible = 70

// How strongly to print what has to show on any sheet: the cuts, the folds and the notes.
fn legible(strength: Strength) -> Strength {
  claim if strength >= 70 { result == strength } else { result == 70 }

  max(strength, least_legible)
}

// Pure black marks a cut or a fold, so nothing else may have this color.
const line_digits = "000"
pub const line_color = "#{line_digits}"

const notes_class = "notes"
const indelible_class = "indelible"

// The notes are all that is on a sheet but on no piece. They have to be the last thing on it.
pub fn as_notes(parts: [Html]) -> Html { "<g class='{notes_class}'>{parts}</g>" }

// A row of text at (0, 0) that keeps its color at any strength.
pub fn indelible_text(size: Int, text: Str, color: Str) -> Html {
  "<text x='0' y='0' font-size='{size}' fill='{color}' class='{indelible_class}'>{text}</text>"
}

// How those two markers are found in the finished SVG. A name can't pass for either, since its "<"
// is escaped, and so it's never part of a tag.
const notes_tag = "<g class='{notes_class}'>"
const indelible_attribute = " class='{indelible_class}'"

// Takes a whole sheet. A preview has no notes, and goes to `faded`.
pub fn faded_sheet(take svg: Text, strength: Strength) -> Text {
  if strength == full_strength { return svg }
  notes = svg.find_bytes(notes_tag) else panic("every sheet has notes")
  faded(svg[..notes], strength) + faded(svg[notes..], legible(strength))
}

// A red, green or blue value, mixed with white and rounded to the nearest.
fn paler(value: u8, strength: Strength) -> u8 {
  claim (100 * Int(result) - (25500 - (255 - Int(value)) * strength)).abs() <= 50

  u8(255 - ((255 - Int(value)) * strength + 50) / 100)
}

// The red, green and blue of a cut or a fold.
fn line_gray(strength: Strength) -> u8 {
  // However pale the sheet, a line is at least 70% black.
  claim result <= 77

  paler(0, legible(strength))
}

// Takes a color's hex digits.
fn paler_color(digits: Str, strength: Strength) -> Text {
  if digits == "fff" { return digits }
  if digits == line_digits { return Int(line_gray(strength)).hex(2).repeat(3) }
  values = codec.from_hex(digits) else panic("any other color has six hex digits")
  codec.hex(values.map(value => paler(value, strength)))
}

// The first and the last code of each range.
const emoji_ranges = unicode.property_ranges("Emoji") else panic("Unicode has that property")

// Besides Unicode's emoji, a font may color the other symbols and pictographs in their blocks. A
// digit, # or * is an emoji only with a keycap or U+FE0F after it.
fn may_be_emoji(letter: Char) -> Bool {
  code = Int(letter)
  if code < 128 { return false }
  code is 0x20e3 | 0x2300..=0x2bff | 0xfe0f | 0x1f000..=0x1faff
    or emoji_ranges.chunks(2).any(range => range[0] <= code <= range[1])
}

// Takes an SVG file, or a part that cuts no tag in two. What's between the tags isn't changed.
pub fn faded(take svg: Text, strength: Strength) -> Text {
  claim if strength == 100 { result == old svg }

  if strength == full_strength { return svg }
  var pale = ""
  for index, source in svg.split('<') {
    if index > 0 { pale.push('<') }
    (tag, some(text)) = source.cut('>') else {
      pale.add(source)
      continue
    }

    if tag.contains(indelible_attribute) {
      pale.add(tag)
    } else if tag.starts_with("text ") and text.chars.any(may_be_emoji) {
      // An emoji ignores its fill, so the viewer has to mix this row's colors.
      pale.add("{tag} style='filter: invert(1) brightness({strength}%) invert(1)'")
    } else {
      add_paler_tag(edit pale, tag, strength)
    }

    pale.push('>')
    pale.add(text)
  }

  pale
}

fn add_paler_tag(edit svg: Text, tag: Str, strength: Strength) {
  for index, part in tag.split_text("='#") {
    if index == 0 {
      svg.add(part)
    } else {
      (digits, some(rest)) = part.cut('\'') else panic("an attribute ends with a quote")
      svg.add("='#{paler_color(digits, strength)}'{rest}")
    }
  }
}
