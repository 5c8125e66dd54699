// What to do with the sheets, printed on the first and the last of them.
import markup
import ./drawing { Area, moved, rectangle, shape, stroke }
import ./lettering { label, paragraph }
import ./palette

// Each diagram is 560 wide and 170 high. They have no black lines, so nobody cuts them out.
fn snipping() -> List<Html> {
  [
    rectangle(0, 20, 300, 130, palette.skin),
    stroke("M150 55V115", 7, palette.ink),
    stroke("M345 50L470 112M345 120L470 58", 11, palette.steel),
    stroke("M470 112a22 22 0 1 0 1-2M470 58a22 22 0 1 1 1 2", 9, palette.overalls),
  ]
}

fn joining() -> List<Html> {
  [
    rectangle(0, 20, 170, 130, palette.skin),
    shape("M168 58L174 34L220 66V104L174 136L168 112Z", palette.skin),
    stroke("M240 85H310M292 68L312 85L292 102", 8, palette.ink),
    rectangle(335, 20, 200, 130, palette.muscle),
    stroke("M370 56V114", 7, palette.ink),
  ]
}

// The paper is seen edge on.
fn pleating() -> List<Html> {
  [
    stroke("M5 145H130M210 65H540", 11, palette.skin),
    stroke("M130 145H340L210 65", 11, palette.clot),
    stroke("M185 62Q130 66 128 120M112 102L128 122L146 104", 7, palette.ink),
    label(160, 42, 26, "mountain"),
    label(360, 153, 26, "valley"),
  ]
}

fn tucking() -> List<Html> {
  [
    rectangle(0, 20, 200, 130, palette.skin),
    rectangle(150, 20, 300, 130, palette.muscle),
    shape("M149 20H198L149 68ZM149 150H198L149 102Z", palette.skin),
    stroke("M320 85H240M258 68L238 85L258 102", 8, palette.white),
  ]
}

fn locking() -> List<Html> {
  [
    rectangle(0, 10, 560, 150, palette.muscle),
    shape("M0 55H560V135H0Z", palette.bone),
    stroke("M270 55L298 72L262 92L296 114L272 135", 5, palette.muscle),
    shape("M195 68Q280-12 365 68V92Q280 112 195 92Z", palette.mortar),
    stroke("M195 64V96M365 64V96", 7, palette.ink),
  ]
}

fn step(title: Str, diagram: [Html], text: Str) -> List<Html> {
  [
    label(0, 36, 40, title),
    moved(0, 55, diagram),
    paragraph(text, Area { x: 0, y: 235, width: 590, height: 270 }, 27),
  ]
}

// A row of steps, 26 cm wide and 5 cm high.
pub fn getting_started() -> List<Html> {
  [
    moved(0, 0, step("1. Cut", snipping(), """
      Print every sheet on one side, all at the same scale. Cut every solid black line, including the
      slanted snips at the edges, and the lower bone with its pennants. To start a slit, bend the
      paper gently across it and snip.
      """)),
    moved(665, 0, step("2. Join", joining(), """
      Match the joint numbers. Curl in the ears of each tab, push it down through the slit from the
      printed side, and flatten the ears behind. The pictures meet at the slit. Lay the leg somewhere
      flat. Keep the lump safe.
      """)),
    moved(1330, 0, step("3. Fold once a week", pleating(), """
      Begin at the knee. Crease the mountain at the end of the week, so that it points up at you.
      Carry it toward the knee, to where that week begins, and press the valley flat underneath. Do
      not work ahead. The bone will know.
      """)),
    moved(1995, 0, step("4. Tuck", tucking(), """
      Slide the corners of the mountain under the two snipped flaps at the start of the week. If the
      week has no flaps, stack it on the week before, under the same ones. The last sheet says how it
      all ends.
      """)),
  ]
}

pub fn finishing() -> List<Html> {
  step("5. The last week", locking(), """
    Fold the mountain on each side of the lower bone, but leave the bone itself flat. It slides
    over the gap until the teeth meet. Push one head of the lump down the slit in each bone. Read the
    lettering, and do as it says.
    """)
}
