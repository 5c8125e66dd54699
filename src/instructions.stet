// What to do with the sheets, printed on the first and the last of them.
import markup
import ./cards
import ./drawing { Area, moved, rectangle, shape, stroke }
import ./injury { Injury }
import ./palette
import ./splicing { Splice }
import ./typesetting { paragraph, text_at }

// Each diagram is 560 wide and 170 high. They have no black lines, so nobody cuts them out.
fn snipping() -> List<Html> {
  [
    rectangle(0, 20, 300, 130, palette.skin),
    stroke("M150 55V115", 7, palette.ink),
    stroke("M345 50L470 112M345 120L470 58", 11, palette.steel),
    stroke("M470 112a22 22 0 1 0 1-2M470 58a22 22 0 1 1 1 2", 9, palette.overalls),
  ]
}

// A tab faces its slit, and the arrow between them says which way it goes.
fn tab_and_slit(arrow: Str) -> List<Html> {
  [
    rectangle(0, 20, 170, 130, palette.skin),
    shape("M168 58L174 34L220 66V104L174 136L168 112Z", palette.skin),
    stroke(arrow, 8, palette.ink),
    rectangle(335, 20, 200, 130, palette.muscle),
    stroke("M370 56V114", 7, palette.ink),
  ]
}

fn joining() -> List<Html> { tab_and_slit("M240 85H310M292 68L312 85L292 102") }

fn undoing() -> List<Html> { tab_and_slit("M312 85H242M260 68L240 85L260 102") }

// The knee, a kept strip and the foot, with room between them from 225 to 395.
fn kept_pieces() -> List<Html> {
  [
    rectangle(0, 65, 55, 105, palette.overalls),
    rectangle(55, 80, 70, 75, palette.skin),
    rectangle(130, 80, 90, 75, palette.muscle),
    rectangle(400, 80, 50, 75, palette.skin),
    shape("M445 78H495V25Q520-15 548 25V135Q548 158 522 158H445Z", palette.overalls),
  ]
}

fn discarding() -> List<Html> {
  others: List<Html> = [
    rectangle(245, 80, 130, 75, palette.gap),
    stroke("M275 85L345 150M345 85L275 150", 9, palette.ink),
    shape("M370 35Q415-10 460 35V50Q415 62 370 50Z", palette.mortar),
  ]

  kept_pieces() + others
}

fn refitting() -> List<Html> {
  others: List<Html> = [
    shape("M225 80H305V96L309 82L385 100V135L309 153L305 139V155H225Z", palette.yellow),
    text_at(312, 125, 26, "foot"),
    stroke("M465 45H395M413 28L393 45L413 62", 8, palette.ink),
  ]

  kept_pieces() + others
}

// The paper is seen edge on.
fn pleating() -> List<Html> {
  [
    stroke("M5 145H130M210 65H540", 11, palette.skin),
    stroke("M130 145H340L210 65", 11, palette.clot),
    stroke("M185 62Q130 66 128 120M112 102L128 122L146 104", 7, palette.ink),
    text_at(160, 42, 26, "mountain"),
    text_at(360, 153, 26, "valley"),
  ]
}

fn tucking() -> List<Html> {
  [
    rectangle(0, 20, 200, 130, palette.skin),
    rectangle(150, 20, 300, 130, palette.muscle),
    shape("M149 20H198L149 68ZM149 150H198L149 102Z", palette.skin),
    stroke("M320 85H240M258 68L238 85L258 102", 8, palette.white),
  ]
}

fn locking() -> List<Html> {
  [
    rectangle(0, 10, 560, 150, palette.muscle),
    shape("M0 55H560V135H0Z", palette.bone),
    stroke("M270 55L298 72L262 92L296 114L272 135", 5, palette.muscle),
    shape("M195 68Q280-12 365 68V92Q280 112 195 92Z", palette.mortar),
    stroke("M195 64V96M365 64V96", 7, palette.ink),
  ]
}

fn step(title: Str, diagram: [Html], text: Str) -> List<Html> {
  [
    text_at(0, 36, 40, title),
    moved(0, 55, diagram),
    paragraph(text, Area { x: 0, y: 235, width: 590, height: 270 }, 27),
  ]
}

// A row of steps, 26 cm wide and 5 cm high.
pub fn getting_started() -> List<Html> {
  [
    moved(0, 0, step("1. Cut", snipping(), """
      Print every sheet on one side, all at the same scale. Cut every solid black line, including the
      slanted snips at the edges, and the lower bone with its pennants. To start a slit, bend the
      paper gently across it and snip.
      """)),
    moved(665, 0, step("2. Join", joining(), """
      Match the joint numbers. Curl in the ears of each tab, push it down through the slit from the
      printed side, and flatten the ears behind. The pictures meet at the slit. Lay the leg somewhere
      flat. Keep the lump safe.
      """)),
    moved(1330, 0, step("3. Fold once a week", pleating(), """
      Begin at the knee. Crease the mountain at the end of the week, so that it points up at you.
      Carry it toward the knee, to where that week begins, and press the valley flat underneath. Do
      not work ahead. The bone will know.
      """)),
    moved(1995, 0, step("4. Tuck", tucking(), """
      Slide the corners of the mountain under the two snipped flaps at the start of the week. If the
      week has no flaps, stack it on the week before, under the same ones. The last sheet says how it
      all ends.
      """)),
  ]
}

// It goes above `extending`, and is 26 cm wide and 16 mm high. All that it asks about shows while
// the folded weeks stay folded.
pub fn checking(injury: Injury, splice: Splice) -> List<Html> {
  card = "{cards.sentence(injury)} and {cards.seed(injury)}"
  [
    text_at(0, 36, 40, "First, check your leg"),
    text_at(0, 85, 27, "The knee's card should show {card}."),
    text_at(0, 116, 27, "The leg should now end with week {splice.earlier.weeks}."),
    text_at(0, 147, 27, "If any of these differs, undo nothing, and correct the command."),
    paragraph(
      """
        An older card has no seed. In that case, compare the seed with the label of an old sheet, or
        compare the teeth of the new lower bone with the teeth on the knee. They have to match.
        """,
      Area { x: 1330, y: 58, width: 1255, height: 100 },
      27,
    ),
  ]
}

// It takes the place of `getting_started` on an extension's first sheet.
pub fn extending(splice: Splice) -> List<Html> {
  [
    moved(0, 0, step("1. Undo joint {splice.joint}", undoing(), """
      The joint is at the start of week {splice.first_week}, the first new week. Leave every folded
      week folded. Lift the loose end of the leg, curl in the ears of the tab behind it, and draw the
      tab back out of its slit. Do not cut it.
      """)),
    moved(665, 0, step("2. Keep", discarding(), """
      Keep the knee and all that is still joined to it, the foot and the lump. Take the foot off its
      strip in the same way. Throw away the strips that were between. They were too hopeful.
      """)),
    moved(1330, 0, step("3. Cut and join", joining(), """
      Print these sheets at the same scale as the old ones. Cut every solid black line. Put the kept
      tab through the slit of the strip above, and flatten its ears behind. Match the joint numbers
      from there.
      """)),
    moved(1995, 0, step("4. The foot", refitting(), """
      The foot goes on last, whatever its number. It takes the tab that says "foot". Then fold once a
      week, as before. The lump still locks the bone at the end.
      """)),
  ]
}

pub fn finishing() -> List<Html> {
  step("5. The last week", locking(), """
    Fold the mountain on each side of the lower bone, but leave the bone itself flat. It slides
    over the gap until the teeth meet. Push one head of the lump down the slit in each bone. Read the
    lettering, and do as it says.
    """)
}
