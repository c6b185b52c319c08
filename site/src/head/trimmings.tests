test "the brows, the lashes and the mouth lie just outside the skin" {
  lines = eyebrows() + [lashes(-1.0), lashes(1.0), mouth()]
  for line in lines { expect line.all(knot => 0.0 < sculpture.head(knot.at) < 2.0) }
}
