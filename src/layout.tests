test "a single week has half of the lettering on each side" {
  leg = Layout { weeks: 1 }
  expect leg.scrap_after(0) == Scrap { x: 1800, from: 0, to: 420 }
  expect leg.pleat(1) == Pleat { start: 2220, valley: 3120, mountain: 4020 }
  expect leg.scrap_after(1) == Scrap { x: 4020, from: 420, to: 840 }
}

test "a long recovery has eight equal scraps, and one of them is just before the last week" {
  leg = Layout { weeks: each(7, 8, 13, 52, 1000) }
  widths = List.filled_by(leg.weeks + 1, week => leg.scrap_after(week).width())
  expect widths.filter(width => width != 0) == List.filled(8, 105)
  expect widths[leg.weeks - 1] == 105
}

test "pleats and scraps take turns, with nothing between them" {
  leg = Layout { weeks: each(1..60) }
  for week in 1..=leg.weeks {
    before = leg.scrap_after(week - 1)
    pleat = leg.pleat(week)
    expect before.x + before.width() == pleat.start
    expect leg.scrap_after(week).x == pleat.mountain
    expect leg.folded_length(week) - leg.folded_length(week - 1) == pleat.mountain - pleat.start
  }
}
