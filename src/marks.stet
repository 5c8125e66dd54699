// How cuts and folds are printed. They differ by pattern and never by color, and each is black on a
// white track, so it shows on any background. On a paler sheet it's at least dark gray.
import markup
import ./drawing { Point, moved, through }
import ./fading { Strength, faded, full_strength, legible, paler }
import ./lettering { label }
import ./pieces { Line, LineKind }

table dashes(kind: LineKind) -> Str {
  :cut      => "none"
  :valley   => "22 16"
  :mountain => "34 12 4 12 4 12"
}

table meaning(kind: LineKind) -> Str {
  :cut      => "cut"
  :valley   => "valley fold"
  :mountain => "mountain fold"
}

// A line's red, green and blue.
fn gray_level(strength: Strength) -> u8 {
  // However pale the sheet, a line is at least 70% black.
  claim result <= 77

  paler(0, legible(strength))
}

// A line isn't `faded`, since the picture would show through it and its track.
pub fn along_path(kind: LineKind, path: Str, strength: Strength) -> Html {
  gray = Int(gray_level(strength)).hex(2)
  color = if strength == full_strength { "#000" } else { "#{gray}{gray}{gray}" }
  width = if kind == :cut { 4 } else { 3 }
  """
    <g fill='none' stroke-linejoin='round'><path d='{path}' stroke='#fff' stroke-width='{width + 4}'/>
    <path class='{kind.name}' d='{path}' stroke='{color}' stroke-width='{width}' stroke-dasharray='{dashes(kind)}'/></g>

    """
}

pub fn draw(line: Line, strength: Strength) -> Html {
  along_path(line.kind, through(line.points), strength)
}

// A sample of each line with its meaning, in a row 13 cm long.
pub fn key(strength: Strength) -> List<Html> {
  [(LineKind.cut, 0), (LineKind.valley, 330), (LineKind.mountain, 800)].map(((kind, x)) => {
    sample = Line { kind, points: [Point { x: 0, y: -8 }, Point { x: 214, y: -8 }] }
    caption = faded(legible(strength), [label(230, 0, 28, meaning(kind))])
    moved(x, 0, [draw(sample, strength)] + caption)
  })
}
