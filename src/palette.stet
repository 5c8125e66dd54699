// Pure black is `fading.line_color`. It isn't here, so no picture can be taken for a cut or a fold.

pub const ink = "#3b3048"
pub const faint_ink = "#77707f"

pub const skin = "#eeb287"
pub const fat = "#fcdfa4"
pub const muscle = "#de8078"
pub const deep_muscle = "#cf6a69"

pub const bone = "#fdf6e0"
pub const bone_shade = "#e8d7ab"
pub const mortar = "#cdb680"
pub const callus = "#b5e6dc"
pub const callus_shade = "#5fb0ab"

pub const yellow = "#ffd84d"
pub const tabletop = "#dfe8e6"
pub const white = "#fff"

// Pairs of a strong color and a pale one, for the pajamas and the sock.
pub const cloths: List<(Text, Text)> = [
  ("#3f6fa8", "#cfe2f4"),
  ("#2f7d6b", "#d3ecd6"),
  ("#7a559c", "#e6d9f0"),
  ("#c8502f", "#fbe3c2"),
  ("#39527a", "#f5cf5f"),
]

pub const gap = "#f5bfae"
pub const clot = "#b3223f"
pub const clot_shade = "#7f1730"

pub const overalls = "#33518c"
pub const vest = "#ff8a2b"
pub const steel = "#8592a6"
pub const wood = "#9a6238"
pub const faces: List<Text> = ["#fbd9bb", "#e3a877", "#b57848", "#86552f"]
