import ./sculpture

test "the mesh is the size of a man's head, and lies on the sculpture" {
  mesh = head_mesh()
  heights = mesh.vertices.map(vertex => vertex.at.y)
  expect heights.any(y => y > 110.0) and heights.all(y => y < 115.0)
  expect mesh.vertices.all(vertex => sculpture.head(vertex.at).abs() < 1.5)
}

test "the skin has no holes above the collar" {
  mesh = head_mesh()
  var uses = Map<(u32, u32), Int>()
  for triangle in mesh.corners.chunks(3) {
    for i in 0..3 {
      (a, b) = (triangle[i], triangle[(i + 1) % 3])
      uses.get_or_insert((min(a, b), max(a, b)), 0) += 1
    }
  }

  expect uses.all((edge, count) => count % 2 == 0 or mesh.vertices[edge.0].at.y < -160.0)
}
