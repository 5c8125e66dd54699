// Flat shapes, as SVG. One unit is a tenth of a millimeter.
import markup

pub data Point { x: Int, y: Int }

pub data Area { x: Int, y: Int, width: Int, height: Int }

// Path data for straight lines through these points.
pub fn through(points: [Point]) -> Text {
  "M" + points.map(point => "{point.x} {point.y}").join("L")
}

pub fn rectangle(x: Int, y: Int, width: Int, height: Int, color: Str, rounding: Int = 0) -> Html {
  "<rect x='{x}' y='{y}' width='{width}' height='{height}' rx='{rounding}' fill='{color}'/>"
}

pub fn moved(x: Int, y: Int, parts: [Html]) -> Html {
  "<g transform='translate({x} {y})'>{parts}</g>\n"
}

// A whole SVG file, which prints at its true size on a page of its own.
pub fn document(title: Str, width: Int, height: Int, parts: [Html]) -> Text {
  (width_mm, height_mm) = ("{F64(width) / 10.0}mm", "{F64(height) / 10.0}mm")
  body: Html = "<title>{title}</title>\n{rectangle(0, 0, width, height, "#fff")}\n{parts}"

  // An Html can't hold a style inside an svg, so this frame is plain text. Only numbers go into it.
  """
    <svg xmlns='http://www.w3.org/2000/svg' viewBox='0 0 {width} {height}'
      width='{width_mm}' height='{height_mm}'
      font-family='Courier New, Liberation Mono, Courier, monospace' font-weight='bold'>
    <style>@page \{ size: {width_mm} {height_mm}; margin: 0 }</style>
    {body.xml()}</svg>

    """
}

pub fn points(pairs: [(Int, Int)]) -> List<Point> { pairs.map(((x, y)) => Point { x, y }) }

// A smooth curve from the first point to the last, which leans toward those between. It's made by
// cutting the corners off, three times over.
pub fn curve(pairs: [(Int, Int)]) -> List<Point> {
  var bends = points(pairs)
  for _ in 0..3 {
    var finer: List<Point> = [bends[0]]
    for index in 1..bends.size {
      (a, b) = (bends[index - 1], bends[index])
      finer.push(Point { x: (3 * a.x + b.x) / 4, y: (3 * a.y + b.y) / 4 })
      finer.push(Point { x: (a.x + 3 * b.x) / 4, y: (a.y + 3 * b.y) / 4 })
    }

    finer.push(bends[bends.size - 1])
    bends = finer
  }

  bends
}

pub fn ellipse(x: Int, y: Int, x_radius: Int, y_radius: Int, color: Str) -> Html {
  "<ellipse cx='{x}' cy='{y}' rx='{x_radius}' ry='{y_radius}' fill='{color}'/>"
}

pub fn shape(path: Str, color: Str) -> Html { "<path d='{path}' fill='{color}'/>" }

pub fn stroke(path: Str, width: Int, color: Str) -> Html {
  "<path d='{path}' fill='none' stroke='{color}' stroke-width='{width}' stroke-linecap='round' stroke-linejoin='round'/>"
}

// Shows only what's inside the area, and moves nothing.
pub fn cropped(area: Area, parts: [Html]) -> Html {
  Area { x, y, width, height } = area
  "<svg x='{x}' y='{y}' width='{width}' height='{height}' viewBox='{x} {y} {width} {height}'>{parts}</svg>\n"
}
