import ./geometry { point }

test "a path has every point in order, to a tenth, and a lone point shows as a dot" {
  corners = [point(1.04, -2.26), point(30.5, 4.0), point(1.04, -2.26)]
  expect path_through(corners) == "M 1,-2.3 L 1,-2.3 30.5,4 1,-2.3"
  expect path_through([point(5.0, 6.0)]) == "M 5,6 L 5,6"
  expect path_through([]) == ""
}
