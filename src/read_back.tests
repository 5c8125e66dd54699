// Reads a sheet or a preview back from its SVG text, for tests of legs that are too long to save.
// It knows nothing of the layout.
import ./drawing { Point }

// `origin` is where the element's (0, 0) lies on the paper.
pub data Element { tag: Text, text: Text, origin: Point, is_cropped: Bool }

// Elements are in the order that they're painted in.
pub data Piece { kind: Text, elements: List<Element> }

// A sheet has pieces, and its notes are all that is on none of them. A preview has neither.
pub data Page {
  width: Int,
  height: Int,
  pieces: List<Piece> = [],
  notes: List<Element> = [],
  preview: List<Element> = [],
}

fn numbers(text: Str) -> List<Int> {
  text.replace("L", " ").words().map(word => word.to_int() else panic("{word} isn't a number"))
}

fn between(text: Str, opening: Str, closing: Str) -> Text {
  (_, some(rest)) = text.cut_text(opening) else return ""
  "{rest.cut_text(closing).0}"
}

pub fn Element.attribute(self, name: Str) -> Text { between(@tag, " {name}='", "'") }

pub fn Element.is_line(self) -> Bool { ["cut", "valley", "mountain"].has(@attribute("class")) }

pub fn Element.is_text(self) -> Bool { @tag.starts_with("text ") }

// Whether this element of a piece is what a tab or a lap says.
pub fn Element.is_joint_number(self) -> Bool {
  @text == "foot" or @text.strip_prefix("joint ")?.to_int() is not none
}

// Where a path's corners lie on the paper, up to its first horizontal run.
pub fn Element.corners(self) -> List<Point> {
  pairs = numbers(@attribute("d").trim_prefix("M").cut('H').0)
  List.filled_by(pairs.size / 2, index => {
    Point { x: @origin.x + pairs[2 * index], y: @origin.y + pairs[2 * index + 1] }
  })
}

// Each cut and fold. The piece's outline is the first.
pub fn Piece.marks(self) -> List<Element> { @elements.filter(element => element.is_line()) }

// The corners of each of those.
pub fn Piece.lines(self) -> List<List<Point>> { @marks().map(line => line.corners()) }

// The joint numbers that are printed between these two distances from the paper's left edge. They
// run up the page, and reach 3 mm to the left of their baseline.
fn Piece.joint_numbers(self, from: Int, to: Int) -> List<Int> {
  @elements
    .filter(element => from + 30 <= element.origin.x < to)
    .filter_map(element => (try element.text.strip_prefix("joint ")).to_int())
}

pub fn Piece.lap_numbers(self) -> List<Int> {
  (outline, slit) = (@lines()[0], @lines()[1])
  @joint_numbers(outline.map(point => point.x).min() else 0, slit[0].x)
}

// A tab begins at the last corner that's level with the strip's top edge.
pub fn Piece.tab_numbers(self) -> List<Int> {
  outline = @lines()[0]
  top = @elements[0].origin.y
  shoulder = outline.filter(point => point.y == top).map(point => point.x).max() else 0
  @joint_numbers(shoulder, outline.map(point => point.x).max() else 0)
}

// Where a text begins on the paper, in whole units.
pub fn Element.anchor(self) -> Point {
  offset = numbers("{@attribute("x").cut('.').0} {@attribute("y").cut('.').0}")
  Point { x: @origin.x + offset[0], y: @origin.y + offset[1] }
}

pub fn Element.number(self, name: Str) -> F64 {
  @attribute(name).to_float() else panic("<{@tag}> has no {name}")
}

// A rectangle on the paper.
pub data Bounds { left: F64, top: F64, right: F64, bottom: F64 }

pub fn Bounds.is_clear_of(self, other: Bounds) -> Bool {
  @right < other.left or other.right < @left or @bottom < other.top or other.bottom < @top
}

pub fn Bounds.is_inside(self, other: Bounds) -> Bool {
  other.left <= @left and @right <= other.right and other.top <= @top and @bottom <= other.bottom
}

// The room that a rectangle takes, a line with its white track, or a row of typewriter text with
// its tails.
pub fn Element.bounds(self) -> Bounds {
  if @is_line() {
    xs = @corners().map(point => F64(point.x)).sorted()
    ys = @corners().map(point => F64(point.y)).sorted()
    (right, bottom) = (xs[xs.size - 1] + 4.0, ys[ys.size - 1] + 4.0)
    return Bounds { left: xs[0] - 4.0, top: ys[0] - 4.0, right, bottom }
  }

  (left, y) = (F64(@origin.x) + @number("x"), F64(@origin.y) + @number("y"))
  if not @is_text() {
    return Bounds { left, top: y, right: left + @number("width"), bottom: y + @number("height") }
  }

  size = @number("font-size")
  width = @attribute("textLength").to_float() else (0.6 * size * F64(@text.char_count()))
  Bounds { left, top: y - size, right: left + width, bottom: y + 0.3 * size }
}

// A tag that hasn't been closed yet, with what it passes on to those inside it.
data Group { origin: Point, is_cropped: Bool, is_in_piece: Bool }

fn Group.inner(self, tag: Str) -> Group {
  offset = numbers(between(tag, "translate(", ")")) + [0, 0]
  Group {
    origin: Point { x: @origin.x + offset[0], y: @origin.y + offset[1] },
    is_cropped: @is_cropped or tag.starts_with("svg ") or tag.contains(" clip-path="),
    is_in_piece: @is_in_piece or ["strip", "foot", "lump"].has(between(tag, " class='", "'")),
  }
}

pub fn read(svg: Str) -> Page {
  view = numbers(between(svg, "viewBox='", "'"))
  var page = Page { width: view[2], height: view[3] }
  var open: List<Group> = [
    Group { origin: Point { x: 0, y: 0 }, is_cropped: false, is_in_piece: false },
  ]

  for source in svg.split('<').list()[2..] {
    (tag, some(text)) = source.cut('>') else panic("a tag has no end")
    if tag.starts_with("/") {
      _ = open.pop()
      continue
    }

    outer = open[open.size - 1]
    group = outer.inner(tag)
    if not tag.ends_with("/") { open.push(group) }
    if group.is_in_piece and not outer.is_in_piece {
      page.pieces.push(Piece { kind: between(tag, " class='", "'"), elements: [] })
    }

    if ["g", "svg", "style", "title"].has(tag.cut(' ').0) { continue }
    element = Element { tag, text, origin: group.origin, is_cropped: group.is_cropped }
    if group.is_in_piece {
      page.pieces[page.pieces.size - 1].elements.push(element)
    } else {
      page.notes.push(element)
    }
  }

  if page.pieces.is_empty() { swap(edit page.notes, edit page.preview) }
  page
}

pub fn Page.elements(self) -> List<Element> { @notes + @artwork() }

// All but the notes.
pub fn Page.artwork(self) -> List<Element> { @preview + @pieces.flat_map(piece => piece.elements) }

// The knee's card, if this page has it: three rectangles, its heading, and the words after that.
pub fn Page.card(self) -> List<Element> {
  elements = @elements()
  heading = elements.find_where(element => element.text == "ONE LEG, BROKEN") else return []
  rows = elements[heading..].find_where(element => not element.is_text()) else panic("it's last")
  copy elements[heading - 3..heading + rows]
}

// The top of a sheet's label, below which is its footer.
fn Page.footer_top(self) -> Int { @height / 2 + 886 }

// With a space between each row and the next.
pub fn words_of(elements: [Element]) -> Text {
  elements.filter(element => element.is_text()).map(element => element.text).join(" ")
}

// The words of the notes above the footer.
pub fn Page.instructions(self) -> Text {
  words_of(@notes.filter(element => element.is_text() and element.anchor().y < @footer_top()))
}

// The last row of text that names a seed, in the notes.
pub fn Page.label(self) -> List<Element> {
  texts = @notes.filter(element => element.is_text())
  seed = texts.last_where(element => element.text.contains("seed")) else return []
  texts.filter(element => element.anchor().y == seed.anchor().y)
}

// The notes are inside the printer's margins, and nothing else on the page touches the label.
pub fn expect_label_is_clear(page: Page) {
  row = page.label()
  notes = page.notes.filter(element => element.is_line() or element.is_text())
  for bounds in notes.map(element => element.bounds()) {
    expect 80.0 <= bounds.left and bounds.right <= F64(page.width - 80)
    expect 80.0 <= bounds.top and bounds.bottom <= F64(page.height - 80)
  }

  lines = page.pieces.flat_map(piece => piece.marks())
  others = lines + notes.filter(element => not row.has(element))
  for index, part in row {
    expect others.all(other => part.bounds().is_clear_of(other.bounds()))

    // Each part begins where the last one ended, but for rounding.
    if index > 0 {
      expect (part.bounds().left - row[index - 1].bounds().right).abs() < 0.2
    }
  }
}
