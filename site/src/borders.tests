import ./geometry { point }
import ./sketches { encloses, oval, shape_of }

test "the border follows the pen, and goes round each separate piece" {
  pair = shape_of([oval(0.0, 0.0, 300.0, 300.0), oval(800.0, 0.0, 100.0, 100.0)])
  borders = borders_of(pair)
  expect borders.size == 2
  expect borders[0].all(p => p.length().is_near(300.0, 2.0))
  expect encloses(borders, point(800.0, 90.0)) and not encloses(borders, point(500.0, 0.0))
}
