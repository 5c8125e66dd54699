// The knee's card, and how any name or cause is shown. test/words.py has Chromium draw them.
import server/scenarios
import ./commands { ann, expect_output, given, ladders, page_in }
import ./legs { plain }
import ./main { with_tool }
import ./preview
import ./read_back { Element }
import ./samples { Sample, picked_sheets, read_sheet }
import ./sheets { sheet }

// The left and right of the card or ribbon that a text is written on, which is the last rectangle
// under its first letter.
fn background(text: Element, earlier: [Element]) -> (F64, F64) {
  (x, y) = (text.number("x"), text.number("y"))
  card = earlier.last_where(element => {
    element.tag.starts_with("rect ")
      and element.origin == text.origin
      and 0.0 <= x - element.number("x") <= element.number("width")
      and 0.0 <= y - element.number("y") <= element.number("height")
  }) else panic("{text.text} is on no card")

  (card.number("x"), card.number("x") + card.number("width"))
}

fn runs_right_to_left(row: Element) -> Bool { row.attribute("direction") == "rtl" }

// The seed.

test "the knee's card has the seed, on the first sheet and in a preview" with scenarios {
  (mode, saved, file) = each(
    ("", "4 sheets in leg", "leg/sheet-1-of-4.svg"),
    ("--preview 6", "leg/preview-6.svg", "leg/preview-6.svg"),
  )

  with_tool(() => {
    expect_output("{ann} 6 --seed 7 {mode}", "Saved {saved}.\n{ladders}")
    expect page_in(file).card().any(element => element.text == "seed 7")
  })
}

test "any knee's card has its whole seed, in a clear space" (sample: Sample, words: Text) {
  (weeks, seed) = each((sample.weeks, sample.seed), (1_000_000_000, Int.min_value()))
  injury = Injury("A{words}", "B{words}", plain(weeks), seed)
  for svg in [sheet(injury, sample.paper, 1), preview.draw(injury, weeks)] {
    card = read_back.read(svg).card()
    row = card.first_where(element => element.text == "seed {seed}") else panic("it has no seed")

    // "1 to go." is printed at size 24.
    expect row.number("font-size") >= 24.0
    face = card.first_where(element => element.attribute("fill") == "#fff") else panic("no card")
    expect row.bounds().is_inside(face.bounds())
    others = card.filter(element => element.is_text() and element != row)
    expect others.all(other => other.bounds().is_clear_of(row.bounds()))
  }
}

// Text in any script.

// Beyond ASCII there's no telling which font a viewer will use, or how wide its letters are. So
// such a text has to state its own length.
test "any text stays on its card or ribbon, in whatever font it's shown" (words: Text, pick: u8) {
  // In 62 weeks, every report that names the culprit comes up.
  text = "ᐊᓂ{words}"
  injury = Injury(text, text, plain(62), Int(pick), text)
  for number in picked_sheets(injury, pick) {
    for piece in read_sheet(injury, :a4, number).pieces {
      for index, element in piece.elements {
        if element.text.is_ascii() { continue }
        (left, right) = background(element, piece.elements[..index])
        x = element.number("x")
        expect left < x and x + element.number("textLength") < right
        expect element.attribute("lengthAdjust") == "spacingAndGlyphs"
      }
    }
  }
}

test "a Hebrew name and cause run from right to left, and the lettering doesn't" with scenarios {
  with_tool(() => {
    expect_output(
      "'דן Cohen הבן' 'נפלתי מסולם!' 6 --avoid ladders",
      "Saved 4 sheets in leg.\n" + given("ladders"),
    )
    elements = page_in("leg/sheet-1-of-4.svg").elements()
    turned = elements.filter(element => element.attribute("direction") == "rtl")
    expect turned.map(row => row.text) == ["דן Cohen הבן", "דן Cohen הבן", "נפלתי מסולם!"]
  })
}

test "all of a name's or a cause's rows run the way of its first letter, and no other row turns" (
  words: Text,
  times: u8,
  pick: u8,
) {
  (name, cause) = each(("דן", "fell"), ("Ann", "3 سلالم"), ("(𞤀)", "٣ cats"))
  rest = " {words} Cohen הבן".repeat(Int(times) % 8)
  injury = Injury(name + rest, cause + rest, plain(62), Int(pick), "סולמות")
  for number in picked_sheets(injury, pick) {
    page = read_sheet(injury, :a4, number)
    var expected = if name == "Ann" { List<Element>() } else { [page.label()[0]] }
    var heading = ""
    for row in page.card() {
      if row.attribute("textLength") == "" {
        heading = row.text
      } else if heading == if name == "Ann" { "How it happened" } else { "Property of" } {
        expected.push(row)
      }
    }

    expect page.elements().filter(runs_right_to_left) == expected
  }
}
