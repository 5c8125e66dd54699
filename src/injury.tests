import ./drawing { points }
import ./legs { injury_with, plain }

// Someone may print a lost sheet with a later version of the program, and its half of the break has
// to fit the half that they still have. So these teeth must never change.
test "a command's break is the one that it has always had" {
  expect injury_with(plain(6), none).fracture().edge_at(0) == points([
    (25, 220),
    (-17, 264),
    (17, 297),
    (-62, 340),
    (37, 383),
    (-19, 421),
    (22, 459),
    (-63, 494),
    (26, 540),
  ])
}
