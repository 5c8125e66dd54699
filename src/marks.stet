// How cuts and folds are printed. They differ by pattern and never by color, and each is black on a
// white track, so it shows on any background.
import markup
import ./drawing { Point, moved, through }
import ./fading { line_color }
import ./pieces { Line, LineKind }
import ./typesetting { text_at }

table dashes(kind: LineKind) -> Str {
  :cut      => "none"
  :valley   => "22 16"
  :mountain => "34 12 4 12 4 12"
}

table meaning(kind: LineKind) -> Str {
  :cut      => "cut"
  :valley   => "valley fold"
  :mountain => "mountain fold"
}

pub fn draw(line: Line) -> Html {
  (kind, path) = (line.kind, through(line.points))
  width = if kind == :cut { 4 } else { 3 }
  """
    <g fill='none' stroke-linejoin='round'><path d='{path}' stroke='#fff' stroke-width='{width + 4}'/>
    <path class='{kind.name}' d='{path}' stroke='{line_color}' stroke-width='{width}' stroke-dasharray='{dashes(kind)}'/></g>

    """
}

// A sample of each line with its meaning, in a row 13 cm long.
pub fn key() -> List<Html> {
  [(LineKind.cut, 0), (LineKind.valley, 330), (LineKind.mountain, 800)].map(((kind, x)) => {
    sample = Line { kind, points: [Point { x: 0, y: -8 }, Point { x: 214, y: -8 }] }
    moved(x, 0, [draw(sample), text_at(230, 0, 28, meaning(kind))])
  })
}
