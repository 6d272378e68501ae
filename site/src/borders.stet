// The closed lines that go round a shape. They follow the pen wherever it passed, so that a color
// which fills them meets the outline exactly.
import ./geometry { Point }
import ./grid { sides }
import ./silhouette { Silhouette }

pub fn borders_of(shape: Silhouette) -> List<List<Point>> { borders_where(shape, _ => true) }

// These go round just some of the shape's cells, such as those of one part.
pub fn borders_where(shape: Silhouette, is_wanted: fn(Int) -> Bool) -> List<List<Point>> {
  is_in = List.filled_by(shape.grid.count(), cell => shape.is_solid(cell) and is_wanted(cell))
  var is_top_traced = List.filled(shape.grid.count(), false)
  var borders = List<List<Point>>()
  for cell in 0..shape.grid.count() {
    if is_in[cell] and not is_in[cell - shape.grid.columns] and not is_top_traced[cell] {
      borders.push(trace_border(shape, cell, is_in, edit is_top_traced))
    }
  }

  borders
}

// Walks clockwise along the cells' sides, from the top side of `start` and back to it.
fn trace_border(
  shape: Silhouette,
  start: Int,
  is_in: [Bool],
  edit is_top_traced: List<Bool>,
) -> List<Point> {
  offsets = sides.map(((across, down)) => shape.grid.cell(across, down))
  var border = List<Point>(), cell = start, side = 0
  loop {
    if side == 0 { is_top_traced[cell] = true }
    outside = cell + offsets[side]
    middle = shape.grid.center(cell).mix(shape.grid.center(outside), 0.5)
    border.push(if shape.is_solid(outside) { middle } else { shape.ink[cell] else middle })

    forward = offsets[(side + 1) % 4]
    if is_in[outside + forward] {
      cell = outside + forward
      side = (side + 3) % 4
    } else if is_in[cell + forward] {
      cell += forward
    } else {
      side = (side + 1) % 4
    }

    if cell == start and side == 0 { break }
  }

  border.dedup()
  border
}
