const yard = Grid { origin: point(100.0, 0.0), cell_size: 10.0, columns: 4, rows: 3 }

test "a point is in its cell, and one off the grid is in the nearest" {
  expect yard.cell_at(point(125.0, 19.0)) == 6
  expect yard.center(6) == point(125.0, 15.0)
  expect yard.cell_at(point(-500.0, 500.0)) == 8
}

test "a column's cells go from the top down, and a place off the grid is in the nearest column" {
  expect yard.cells_in(3).list() == [3, 7, 11] and yard.column_of(7) == 3
  expect [-500.0, 125.0, 500.0].map(x => yard.column_at(x)) == [0, 2, 3]
}

test "regions join side to side, but not at corners or round the edge of the grid" {
  picture = "#..#" + "##.#" + "..#."
  expect yard.regions(cell => picture[cell] == '#') == [[0, 4, 5], [3, 7], [10]]
}
