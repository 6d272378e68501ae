test "the nearest point of a line may be along it, or at an end" {
  corner = [point(0.0, 0.0), point(10.0, 0.0), point(10.0, 10.0)]
  expect nearest_on_line(point(4.0, 3.0), corner) == point(4.0, 0.0)
  expect nearest_on_line(point(8.0, 6.0), corner) == point(10.0, 6.0)
  expect nearest_on_line(point(-5.0, -5.0), corner) == point(0.0, 0.0)
  expect nearest_on_line(point(4.0, 3.0), []) is none
}

test "a point is in reach of a line up to that very distance, and never of no line" {
  line = [point(0.0, 0.0), point(10.0, 0.0)]
  expect is_in_reach(point(4.0, 3.0), line, 3.0) and not is_in_reach(point(4.0, 3.1), line, 3.0)
  expect is_in_reach(point(13.0, 4.0), line, 5.0) and not is_in_reach(point(0.0, 0.0), [], 5.0)
}

test "it's in reach just when the line's nearest point is" (
  corners: [(u8, u8)],
  x: u8,
  y: u8,
  reach: u8,
) {
  (line, p) = (corners.map(it => point(F64(it.0), F64(it.1))), point(F64(x), F64(y)))
  expect is_in_reach(p, line, F64(reach))
    == (nearest_on_line(p, line) is some(near) and distance(near, p) <= F64(reach))
}

test "a rectangle goes around its points" {
  found = Rect.around([point(3.0, -1.0), point(-2.0, 7.0), point(1.0, 1.0)])
  expect found == Rect { left: -2.0, top: -1.0, right: 3.0, bottom: 7.0 }
  expect Rect.around([]) is none
}
