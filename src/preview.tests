test "what shows has no gap or overlap, and is all but the folded weeks" {
  leg = Layout { weeks: each(1..20) }
  folds = each(0..=leg.weeks)
  var reached = 0
  for number in 0..strip_count(leg) {
    for span in showing(leg, folds, Strip(leg, number)) {
      expect span.from - span.shift == reached
      reached = span.to - span.shift
      for week in 1..=folds {
        expect span.to <= leg.pleat(week).start or span.from >= leg.pleat(week).mountain
      }
    }
  }

  expect reached == foot_x(leg) - leg.folded_length(folds)
}

test "the lump appears only after the last fold" {
  folds = each(0..=3)
  expect draw(Injury("Ann", "ladders", 3, 1), folds).contains("id='lump'") == (folds == 3)
}
