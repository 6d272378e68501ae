// Where a finger lands on a shape. A child's aim is rough, so a near miss counts.
import ./closing { slip_cells }
import ./geometry { Point, distance, point }
import ./silhouette { Silhouette }

pub fn touches(tap: Point, shape: Silhouette) -> Bool {
  for down in -slip_cells..=slip_cells {
    for across in -slip_cells..=slip_cells {
      // The cells round the edge of the grid are empty, so a point beyond it touches nothing.
      if shape.covers(tap + point(F64(across), F64(down)) * shape.grid.cell_size) { return true }
    }
  }

  false
}

// The point of the shape that a tap means. A near miss is moved onto the line, since it might be a
// plain miss once the drawing has changed size.
pub fn point_meant_by(tap: Point, shape: Silhouette) -> Point? {
  if not touches(tap, shape) { return none }
  cell = shape.grid.cell_at(tap)
  if shape.is_solid(cell) and shape.ink[cell] is none { return tap }
  shape.ink.filter_map(p => p).min_by(p => distance(p, tap))
}
