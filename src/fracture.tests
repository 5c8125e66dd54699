test "the edge zigzags across the whole bone, with teeth that scissors can cut" (seed: Int) {
  var rng = random.new(seed)
  edge = Fracture(edit rng).edge_at(0)
  expect edge[0].y == bone_top and edge[edge.size - 1].y == bone_bottom
  for index in 1..edge.size {
    expect edge[index].y - edge[index - 1].y >= 25
    expect edge[index].x.sign() * edge[index - 1].x.sign() == -1
  }
}

test "another seed makes another break" {
  var first = random.new(1), second = random.new(2)
  expect Fracture(edit first) != Fracture(edit second)
}
