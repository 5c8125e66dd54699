fn all_sheets(weeks: layout.Weeks) -> List<Text> {
  injury = Injury("Ann", "fell off a ladder", weeks, 1)
  List.filled_by(sheet_count(injury.leg), index => sheet(injury, :a4, index + 1))
}

test "every piece, bone and scrap is printed, once each" {
  weeks = each(1..12)
  printed = all_sheets(weeks).join("")
  expect printed.count("class='strip'") == weeks / 2 + 2
  expect printed.count("class='foot'") == 1 and printed.count("class='lump'") == 1
  expect printed.count("class='bone'") == 2
  expect printed.count("class='scrap'") == min(weeks + 1, 8)
  expect printed.count("class='pennants'") == 1
}

test "each week has its report, once" {
  printed = all_sheets(12).join("")
  for left in 1..12 { expect printed.count(">{left} to go.<") == 1 }
  expect printed.count("The last one.") == 1
}

test "the first and last sheets say what to do, and every sheet has the key" {
  printed = all_sheets(6)
  expect printed[0].contains("1. Cut") and printed[3].contains("5. The last week")
  expect printed.all(text => text.contains("valley fold") and text.contains("mountain fold"))
}

test "black is used only for cuts and folds" {
  printed = all_sheets(each(1, 6, 20)).join("")
  marks = ["cut", "valley", "mountain"].sum(kind => printed.count("class='{kind}'"))
  expect printed.count("'#000'") == marks
  expect printed.count("stroke-dasharray") == marks
}
