test paler_color {
  "eeb287", 80 => "f1c19f"
  "de8078", 80 => "e59993"
  "fff", 1     => "fff"
  "000", 80    => "333333"
  "000", 1     => "4c4c4c"
}

test "only colors change, and not words or links that look like them" {
  expect faded("<g clip-path='url(#bed)'><text fill='#3b3048'>fill='#3b3048'</text></g>\n", 50)
    == "<g clip-path='url(#bed)'><text fill='#9d97a3'>fill='#3b3048'</text></g>\n"
}

test "a row with an emoji is paled by the viewer, and not twice" {
  emoji = each("🪜", "⚽", "1\u{fe0f}\u{20e3}", "\u{20e3}")
  filter = "filter: invert(1) brightness(5%) invert(1)"
  expect faded("<text fill='#3b3048'>A {emoji}</text>", 5)
    == "<text fill='#3b3048' style='{filter}'>A {emoji}</text>"
}

test "all that Unicode calls an emoji is paled by the viewer, but for ASCII's digits and signs" {
  ranges = unicode.property_ranges("Emoji") else panic("there's no such property")
  for range in ranges.chunks(2) {
    for code in range[0]..=range[1] {
      emoji = Char.of(u32(code)) else panic("{code} isn't a character")
      expect faded("<text fill='#3b3048'>{emoji}</text>", 5).contains("filter") == (code > 127)
    }
  }
}
