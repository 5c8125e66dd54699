// Flat shapes, as SVG. One unit is a tenth of a millimeter.
import markup

pub data Point { x: Int, y: Int }

pub data Area { x: Int, y: Int, width: Int, height: Int }

// Path data for straight lines through these points.
pub fn through(points: [Point]) -> Text {
  "M" + points.map(point => "{point.x} {point.y}").join("L")
}

pub fn rectangle(x: Int, y: Int, width: Int, height: Int, color: Str, rounding: Int = 0) -> Html {
  "<rect x='{x}' y='{y}' width='{width}' height='{height}' rx='{rounding}' fill='{color}'/>"
}

pub fn moved(x: Int, y: Int, parts: [Html]) -> Html {
  "<g transform='translate({x} {y})'>{parts}</g>\n"
}

// A whole SVG file, which prints at its true size on a page of its own.
pub fn document(title: Str, width: Int, height: Int, parts: [Html]) -> Text {
  (width_mm, height_mm) = ("{F64(width) / 10.0}mm", "{F64(height) / 10.0}mm")
  body: Html = "<title>{title}</title>\n{rectangle(0, 0, width, height, "#fff")}\n{parts}"

  // An Html can't hold a style inside an svg, so this frame is plain text. Only numbers go into it.
  """
    <svg xmlns='http://www.w3.org/2000/svg' viewBox='0 0 {width} {height}'
      width='{width_mm}' height='{height_mm}'
      font-family='Courier New, Liberation Mono, Courier, monospace' font-weight='bold'>
    <style>@page \{ size: {width_mm} {height_mm}; margin: 0 }</style>
    {body.xml()}</svg>

    """
}
