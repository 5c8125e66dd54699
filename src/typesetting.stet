// Typewriter text. Every letter is 0.6 of the font's size wide, so text can be fitted to its space
// without measuring a font. Letters that the typewriter lacks come from fonts of other widths, so
// each fitted row tells the viewer how long to make it.
import markup
import unicode
import unicode/wrapping
import ./drawing { Area, cropped }
import ./palette

const letter_width = 0.6
const row_height = 1.15

// Below this size, it's better to break a word than to shrink it any more.
const smallest_whole_word = 22.0

pub fn text_at(x: Int, y: Int, size: Int, text: Str, color: Str = palette.ink) -> Html {
  "<text x='{x}' y='{y}' font-size='{size}' fill='{color}'>{text}</text>"
}

pub type Direction = left_to_right | right_to_left

// The blocks that Unicode keeps for scripts such as Hebrew, Arabic, Thaana and Adlam.
fn is_right_to_left(letter: Char) -> Bool {
  Int(letter) is 0x590..=0x8ff | 0xfb1d..=0xfdff | 0xfe70..=0xfeff | 0x10800..=0x10fff
    | 0x1e800..=0x1efff
}

// The way of the text's first letter. All of its rows run so, whatever each of them begins with.
pub fn Direction.of(text: Str) -> Direction {
  first = text.chars.first_where(unicode.is_letter) else return :left_to_right
  if is_right_to_left(first) { :right_to_left } else { :left_to_right }
}

data Block { size: F64, rows: List<Text> }

fn columns(text: Str) -> F64 { F64(unicode.display_width(text)) }

fn Block.row_width(self, row: Str) -> F64 { columns(row) * letter_width * @size }

fn Block.width(self) -> F64 { @rows.map(row => @row_width(row)).max() else 0.0 }

fn Block.height(self) -> F64 { F64(@rows.size) * row_height * @size }

// Where this row's baseline is, if the block is centered from top to bottom in the area.
fn Block.baseline(self, area: Area, row: Int) -> F64 {
  F64(area.y) + (F64(area.height) - @height()) / 2.0 + (F64(row) * row_height + 0.86) * @size
}

fn broken(row: Str, room: F64) -> List<Text> {
  var rows: List<Text> = [""], used = 0.0
  for letter in unicode.graphemes(row) {
    if used + columns(letter) > room {
      rows.push("")
      used = 0.0
    }

    rows[rows.size - 1].add(letter)
    used += columns(letter)
  }

  rows
}

// Wraps the text, and shrinks it until all of it fits.
fn fit(text: Str, area: Area, largest: Int) -> Block {
  require area.width > 0, area.height > 0

  spaced = unicode.words(text).join(" ")
  var size = F64(largest)
  loop {
    room = F64(area.width) / (letter_width * size)
    var rows = wrapping.at_spaces(spaced, room, columns)
    if size < smallest_whole_word { rows = rows.flat_map(row => broken(row, room)) }
    block = Block { size, rows }
    if block.width() <= F64(area.width) and block.height() <= F64(area.height) { return block }
    size *= 0.96
  }
}

// The text lies from x for exactly this width, whatever the font, and whichever way it runs.
fn measured(
  text: Str,
  x: F64,
  baseline: F64,
  size: F64,
  width: F64,
  direction: Direction = :left_to_right,
) -> Html {
  // A row that runs to the left has its end at x. Any other is written without these attributes.
  (way, anchor): (Str?, Str?) = if direction == :right_to_left {
    ("rtl", "end")
  } else {
    (none, none)
  }

  """
    <text x='{x.to_fixed(1)}' y='{baseline.to_fixed(1)}' font-size='{size.to_fixed(2)}'
      textLength='{width.to_fixed(1)}' lengthAdjust='spacingAndGlyphs' fill='{palette.ink}' direction='{way}' text-anchor='{anchor}'>{text}</text>
    """
}

fn Block.draw_row(self, area: Area, row: Int, x: F64, width: F64, direction: Direction) -> Html {
  "{measured(@rows[row], x, @baseline(area, row), @size, width, direction)}\n"
}

// Flush left in the area, at the largest size that fits.
pub fn paragraph(
  text: Str,
  area: Area,
  largest: Int,
  direction: Direction = :left_to_right,
) -> Html {
  block = fit(text, area, largest)
  Html.join(List.filled_by(block.rows.size, row => {
    block.draw_row(area, row, F64(area.x), block.row_width(block.rows[row]), direction)
  }))
}

// Centered, and stretched until its widest row reaches both sides of the area.
pub fn headline(text: Str, area: Area, largest: Int) -> List<Html> {
  block = fit(text, area, largest)
  widest = block.width()
  List.filled_by(block.rows.size, row => {
    width = F64(area.width) * block.row_width(block.rows[row]) / widest
    block.draw_row(area, row, F64(area.x) + (F64(area.width) - width) / 2.0, width, :left_to_right)
  })
}

// One row, flush left in the area. The name shrinks to fit, and the details after it never do.
// They're separate texts, so a name that's written from right to left can't reorder the details.
pub fn label_row(name: Str, details: Str, area: Area, largest: Int) -> List<Html> {
  (left, size) = (F64(area.x), F64(largest))
  baseline = Block { size, rows: [details] }.baseline(area, 0)
  details_width = columns(details) * letter_width * size
  room = F64(area.width) - details_width

  spaced = unicode.words(name).join(" ")
  full_width = columns(spaced) * letter_width * size
  scale = if full_width > room { room / full_width } else { 1.0 }
  width = full_width * scale

  // Accents can be piled up to any height, so the name is cropped to its part of the area.
  window = Area { ..area, width: width.ceil().to_int() else panic("a name's width is finite") }
  [
    cropped(window, [measured(spaced, left, baseline, size * scale, width, Direction.of(name))]),
    measured(details, left + width, baseline, size, details_width),
  ]
}
