// The sheet that a printed strip is on, for other modules' tests.
pub fn sheet_of_strip(leg: Layout, strip_number: Int) -> Int {
  (strip_number - first_printed_strip(leg) + 3) / 2
}
