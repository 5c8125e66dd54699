import ./legs { History, injury_with, plain }
import ./pieces { strip_count }

test "what shows has no gap or overlap, and is all but the folded weeks" {
  leg = Layout { weeks: each(1..20) }
  folds = each(0..=leg.weeks)
  var reached = 0
  for number in 0..strip_count(leg) {
    for span in showing(leg, folds, Strip(leg, number)) {
      expect span.from - span.shift == reached
      reached = span.to - span.shift
      for week in 1..=folds {
        expect span.to <= leg.pleat(week).start or span.from >= leg.pleat(week).mountain
      }
    }
  }

  expect reached == foot_x(leg) - leg.folded_length(folds)
}

test "the strips in view are just those with a part that shows" {
  leg = Layout { weeks: each(1..60) }
  every_strip = List.filled_by(strip_count(leg), number => Strip(leg, number))
  for folds in 0..=leg.weeks {
    expect strips_in_view(leg, folds)
      == every_strip.filter(strip => not showing(leg, folds, strip).is_empty())
  }
}

test "the lump appears only after the last fold" {
  folds = each(0..=3)
  expect draw(Injury("Ann", "ladders", plain(3), 1), folds).contains("id='lump'") == (folds == 3)
}

fn whole_number(text: Str) -> Int { text.to_int() else panic("{text} isn't a number") }

// The left and right of each part of a strip that a preview shows, in the order they're drawn.
fn windows(svg: Str) -> List<(Int, Int)> {
  svg.split_text("<g transform='translate(").filter_map(group => {
    (shift, some(inside)) = group.cut_text(" 0)'>") else return none
    tag = inside.cut('>').0
    ["<svg x=", x, " y=", "-170", " width=", width, ..] = tag.split('\'').list() else return none
    left = whole_number(shift) + whole_number(x)
    (left, left + whole_number(width))
  })
}

fn expect_unbroken(injury: Injury, folds: Int) {
  var reached = 0
  for (left, right) in windows(draw(injury, folds)) {
    expect left == reached
    reached = right
  }

  expect reached == foot_x(injury.leg) - injury.leg.folded_length(folds)
}

test "near the end of any recovery, the preview is drawn in time, from thigh to ankle" (
  weeks: layout.Weeks,
  pick: u8,
) {
  expect_unbroken(Injury("Ann", "ladders", plain(weeks), 1), max(weeks - Int(pick) % 4, 0))
}

test "a spliced leg's preview runs unbroken from thigh to ankle" (history: History, pick: u8) {
  leg = history.leg(each(9, 1_000_000_000))
  expect_unbroken(injury_with(leg, 1), max(leg.weeks - Int(pick) % 8, 0))
}
