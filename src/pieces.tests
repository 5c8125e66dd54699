import random

fn lines_of(leg: Layout, number: Int) -> List<Line> {
  var rng = random.new(1)
  Strip(leg, number).lines(leg, Fracture(edit rng))
}

test "six weeks take five strips" {
  leg = Layout { weeks: 6 }
  expect List.filled_by(strip_count(leg), number => Strip(leg, number).first_week)
    == [0, 1, 3, 5, 6]
}

test "every crease is marked once, in its place, on the strip that has it" {
  leg = Layout { weeks: each(1..30) }
  var marked = List<(LineKind, Int)>(), expected = List<(LineKind, Int)>()
  for number in 0..strip_count(leg) {
    strip = Strip(leg, number)
    for fold in lines_of(leg, number).filter(mark => mark.kind != :cut and mark.points[0].y == 0) {
      expect 0 < fold.points[0].x < strip.to - strip.from
      marked.push((fold.kind, strip.from + fold.points[0].x))
    }
  }

  for week in 1..=leg.weeks {
    expected.push((:valley, leg.pleat(week).valley))
    expected.push((:mountain, leg.pleat(week).mountain))
  }

  expect marked == expected
}

test "every line stays on its strip" (weeks: layout.Weeks, pick: u32) {
  leg = Layout { weeks }
  strip = Strip(leg, Int(pick) % strip_count(leg))
  overhang = if strip.number == 0 { knee.overhang } else { 0 }
  for mark in lines_of(leg, strip.number) {
    expect mark.points.all(point => -lap_length <= point.x <= strip.to - strip.from + tab_length)
    expect mark.points.all(point => -overhang <= point.y <= strip_height + overhang)
  }
}

test "on any leg, a crease is marked from both edges, and never across the lower bone" (
  weeks: layout.Weeks,
  pick: u32,
) {
  leg = Layout { weeks }
  for week in [1, 1 + Int(pick) % weeks, weeks] {
    strip = Strip(leg, if week == weeks { strip_count(leg) - 1 } else { (week + 1) / 2 })
    (valley, mountain) =
      (leg.pleat(week).valley - strip.from, leg.pleat(week).mountain - strip.from)
    creases = lines_of(leg, strip.number).filter(mark => mark.kind != :cut)
    expect creases.size == 3 * (strip.next_week - strip.first_week)
    expect creases.has(upright(:valley, valley, 0, 880))

    (above, below) = if week == weeks {
      (bone_top, bone_bottom)
    } else {
      (scraps.top, scraps.bottom)
    }

    expect creases.has(upright(:mountain, mountain, 0, above))
    expect creases.has(upright(:mountain, mountain, 880, below))
  }
}
