test "no two kinds of line look alike, and only a cut is unbroken" {
  (kind, other) = (each(LineKind.all), each(LineKind.all))
  expect (dashes(kind) == dashes(other)) == (kind == other)
  expect (dashes(kind) == "none") == (kind == :cut)
}
