// Typewriter text. Every letter is 0.6 of the font's size wide, so text can be fitted to its space
// without measuring a font.
import markup
import ./palette

pub fn label(x: Int, y: Int, size: Int, text: Str, color: Str = palette.ink) -> Html {
  "<text x='{x}' y='{y}' font-size='{size}' fill='{color}'>{text}</text>"
}
