// Typewriter text. Every letter is 0.6 of the font's size wide, so text can be fitted to its space
// without measuring a font.
import markup
import unicode
import unicode/wrapping
import ./drawing { Area }
import ./palette

const letter_width = 0.6
const row_height = 1.15

// Below this size, it's better to break a word than to shrink it any more.
const smallest_whole_word = 22.0

pub fn label(x: Int, y: Int, size: Int, text: Str, color: Str = palette.ink) -> Html {
  "<text x='{x}' y='{y}' font-size='{size}' fill='{color}'>{text}</text>"
}

data Block { size: F64, rows: List<Text> }

fn columns(text: Str) -> F64 { F64(unicode.display_width(text)) }

fn Block.width(self) -> F64 {
  (@rows.map(row => columns(row)).max() else 0.0) * letter_width * @size
}

fn Block.height(self) -> F64 { F64(@rows.size) * row_height * @size }

// Where this row's baseline is, if the block is centered from top to bottom in the area.
fn Block.baseline(self, area: Area, row: Int) -> F64 {
  F64(area.y) + (F64(area.height) - @height()) / 2.0 + (F64(row) * row_height + 0.86) * @size
}

fn broken(row: Str, room: F64) -> List<Text> {
  var rows: List<Text> = [""], used = 0.0
  for letter in unicode.graphemes(row) {
    if used + columns(letter) > room {
      rows.push("")
      used = 0.0
    }

    rows[rows.size - 1].add(letter)
    used += columns(letter)
  }

  rows
}

// Wraps the text, and shrinks it until all of it fits.
fn fit(text: Str, area: Area, largest: Int) -> Block {
  require area.width > 0, area.height > 0

  spaced = unicode.words(text).join(" ")
  var size = F64(largest)
  loop {
    room = F64(area.width) / (letter_width * size)
    var rows = wrapping.at_spaces(spaced, room, columns)
    if size < smallest_whole_word { rows = rows.flat_map(row => broken(row, room)) }
    block = Block { size, rows }
    if block.width() <= F64(area.width) and block.height() <= F64(area.height) { return block }
    size *= 0.96
  }
}

// Flush left in the area, at the largest size that fits.
pub fn paragraph(text: Str, area: Area, largest: Int, color: Str = palette.ink) -> Html {
  block = fit(text, area, largest)
  var rows = List<Html>()
  for index, row in block.rows {
    rows.push("<tspan x='{area.x}' y='{block.baseline(area, index).to_fixed(1)}'>{row}</tspan> ")
  }

  "<text font-size='{block.size.to_fixed(2)}' fill='{color}'>{rows}</text>"
}

// Centered, and stretched until its widest row reaches both sides of the area, whatever the font.
pub fn headline(text: Str, area: Area, largest: Int) -> List<Html> {
  block = fit(text, area, largest)
  widest = block.width()
  var rows = List<Html>()
  for index, row in block.rows {
    width = F64(area.width) * columns(row) * letter_width * block.size / widest
    x = F64(area.x) + (F64(area.width) - width) / 2.0
    rows.push("""
      <text x='{x.to_fixed(1)}' y='{block.baseline(area, index).to_fixed(1)}' font-size='{block.size.to_fixed(2)}'
        textLength='{width.to_fixed(1)}' lengthAdjust='spacingAndGlyphs' fill='{palette.ink}'>{row}</text>
      """)
  }

  rows
}
