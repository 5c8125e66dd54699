// Pure black is kept for cuts and folds, so nothing in the pictures can be taken for one.

pub const ink = "#3b3048"
pub const faint_ink = "#77707f"
