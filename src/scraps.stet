// The advice, lettered on one ribbon. A scrap is a slice of that ribbon, cut through the letters.
import markup
import ./drawing { Area, cropped, moved, rectangle }
import ./layout { Scrap, lettering_width }
import ./lettering { headline }
import ./palette

// The ribbon runs along the calf, clear of the lower bone that slides over the scraps.
pub const top = 575
pub const bottom = 785

// The letters go nearly to the ends, so that even the last scrap is needed.
const margin = 22

fn ribbon(advice: Str) -> List<Html> {
  height = bottom - top
  letters = Area {
    x: margin,
    y: top + 14,
    width: lettering_width - 2 * margin,
    height: height - 28,
  }

  backing: List<Html> = [
    rectangle(0, top + 10, lettering_width, height - 10, palette.deep_muscle, 16),
    rectangle(0, top, lettering_width, height - 10, palette.yellow, 16),
  ]

  backing + headline(advice, Area { ..letters, y: letters.y - 5 }, 150)
}

// Draws the scrap with its left edge at x.
pub fn draw(advice: Str, scrap: Scrap, x: Int) -> Html {
  slice = cropped(
    Area { x: scrap.from, y: top, width: scrap.width(), height: bottom - top },
    ribbon(advice),
  )
  moved(x - scrap.from, 0, ["<g class='scrap'>{slice}</g>"])
}
