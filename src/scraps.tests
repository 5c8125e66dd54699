test "one to three pennants hang from the bone to the foot of the ribbon" {
  (weeks, count) = each((1, 1), (2, 2), (6, 3), (52, 3))
  edge = pennant_edge(Layout { weeks }, 0)
  expect edge.count(point => point.y == bottom) == count
  expect edge[0].y == bone_bottom and edge[edge.size - 1].y == bone_bottom
}
