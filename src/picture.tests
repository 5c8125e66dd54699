import ./legs { History, injury_with, splice_of }

test "a kept strip's picture is as it was printed" (history: History, seed: Int, pick: u32) {
  leg = history.leg(each(12, 1_000_000_000))
  splice = splice_of(leg)
  earlier = splice.earlier.value
  for number in [0, Int(pick) % splice.joint, splice.joint - 1] {
    expect on_strip(injury_with(leg, seed), Strip(leg, number)).xml()
      == on_strip(injury_with(earlier, seed), Strip(earlier, number)).xml()
  }
}
