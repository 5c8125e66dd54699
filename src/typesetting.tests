const card = Area { x: 0, y: 0, width: 400, height: 200 }

test "short text keeps its size, and wraps at spaces" {
  expect fit("Patient has now seen all of the ceiling.", card, 30)
    == Block { size: 30.0, rows: ["Patient has now seen", "all of the ceiling."] }
}

test "a very long word is broken rather than made invisible" {
  block = fit("x".repeat(100), card, 60)
  expect block.size > 20.0 and block.rows.size == 4
}

test "any text fits, and no letter is lost" (text: Text, times: u8) {
  long = text.repeat(Int(times) % 20)
  block = fit(long, card, 60)
  expect block.rows.all(row => columns(row) * 0.6 * block.size <= 400.0)
  expect F64(block.rows.size) * block.size <= 200.0
  expect block.rows.join("").replace(" ", "") == unicode.words(long).join("")
}
