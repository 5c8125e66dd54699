test "the ankle doesn't narrow over the last of six folded weeks" {
  leg = layout.Layout { weeks: 6 }
  pleat = leg.pleat(6)

  // The folded pleat reaches as far past its mountain as it is deep.
  reach = pleat.mountain + (pleat.mountain - pleat.valley) - pieces.foot_x(leg)
  inside = lines()[0].points.filter(point => point.x < reach and 0 < point.y < strip_height)
  expect inside == []
}
