import ./geometry { point }
import ./sketches { oval, shape_of, through }

test "a box is as thick in the middle as half its height" {
  box = shape_of([through([(0, 0), (900, 0), (900, 400), (0, 400), (0, 0)])])
  expect box.thickness[box.grid.cell_at(point(450.0, 200.0))].is_near(200.0, 8.0)
  expect box.thickness[box.grid.cell_at(point(450.0, 50.0))].is_near(50.0, 8.0)
  expect not box.covers(point(450.0, 420.0))
}

test "dots, lines and shallow curves have no body" {
  expect Silhouette.of([], none) is none
  expect Silhouette.of([through([(5, 5)])], none) is none
  expect Silhouette.of([through([(0, 0), (900, 300)]), through([(0, 300), (900, 0)])], none) is none
  expect Silhouette.of([oval(0.0, 0.0, 400.0, 300.0, share: 0.45)], none) is none
}

// The claim on `lattice_over` begins at this size.
test "nothing that's under 27 across has a body" {
  side = each(0..27)
  expect Silhouette.of([through([(0, 0), (side, 0), (side, side), (0, side), (0, 0)])], none)
    is none
}
