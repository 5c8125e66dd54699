test "each neck goes through its slit, and each head is too wide to come back" {
  side = each(-1, 1)
  edge = outline().points
  neck = edge.filter(point => side * point.x == slit_distance)
  expect neck.size >= 2 and neck.all(point => lock_top < point.y < lock_bottom)

  head = edge.filter(point => side * point.x > slit_distance)
  expect head.any(point => point.y < lock_top - 20)
    and head.any(point => point.y > lock_bottom + 20)
}
