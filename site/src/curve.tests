test "a smooth curve passes through its points, and rounds the corner between them" {
  corner = points([(0, 0), (100, 0), (100, 100)])
  curve = smooth(corner, 4)
  expect curve.size == 9 and [curve[0], curve[4], curve[8]] == corner
  expect curve[3].y < 0 and curve[5].x > 100
}

test "the distance to a line is to its nearest part, which may be an end" {
  (from, to) = (vec2(0, 0), vec2(10, 0))
  expect distance_to_line(vec2(4, 3), from, to) == 3
  expect distance_to_line(vec2(13, 4), from, to) == 5
  expect distance_to_line(vec2(3, 4), from, from) == 5
}

test "even spacing keeps the ends, and shares out the length" {
  uneven = points([(0, 0), (3, 0), (3, 0), (20, 0), (20, 20)])
  expect evenly_spaced(uneven, 10) == points([(0, 0), (10, 0), (20, 0), (20, 10), (20, 20)])
  expect evenly_spaced(points([(5, 5)]), 10) == points([(5, 5), (5, 5)])
}
