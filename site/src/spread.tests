import ./geometry { point }

const yard = Grid { origin: point(0.0, 0.0), cell_size: 10.0, columns: 5, rows: 3 }

test "distance is measured on the paper" {
  found = distances(yard, [yard.cell(0, 0)])
  expect found[..5] == [0.0, 10.0, 20.0, 30.0, 40.0]
  expect found[yard.cell(2, 2)] == 28.0
}

test "a source with a head start wins more of the cells" {
  found = spread(yard, [0, 4], cell => if cell == 4 { 30.0 } else { 0.0 }, _ => 1)
  expect found.source[..5] == [0, 4, 4, 4, 4]
  expect found.distance[4] == -30.0
}

test "the way goes round cells with a high toll" {
  wall = [yard.cell(2, 0), yard.cell(2, 1)]
  found = spread(yard, [0], _ => 0.0, cell => if wall.has(cell) { 100 } else { 1 })
  expect found.distance[4] == 56.0
}
