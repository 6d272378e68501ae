// Whether a drawing has a family, and if it hasn't, whether that's because it's too thin.
import ./closing { slip_cells }
import ./drawing { Drawing, Stroke }
import ./geometry { Point, Rect, distance }
import ./grid { Grid }
import ./silhouette { Silhouette }
import ./touch { touches }

// A drawing has a family if its outline has a body, and its head is on that.
pub fn has_family(drawing: Drawing) -> Bool {
  head = drawing.head?.point() else return false
  Silhouette.of(drawing.outline(), head) is some(shape) and touches(head, shape)
}

// Whether an outline has no body even though it's closed: one of its lines comes back to its start,
// or they shut in most of its length. A sliver where two lines overlap doesn't count.
pub fn is_too_thin(outline: [Stroke]) -> Bool {
  shape = Silhouette.of_any(outline, none) else return false
  (grid, piece) = (shape.grid, Set.of(shape.largest_piece()))
  has_loop = shape.lines.any(line => piece.has(grid.cell_at(line[0])) and is_loop(line, grid))
  inside = grid.cells_where(cell => piece.has(cell) and shape.ink[cell] is none)
  span = Rect.around(inside.map(cell => grid.center(cell)))?.longest_side() else 0.0
  not shape.has_body() and (has_loop or span > shape.bounds.longest_side() / 2.0)
}

fn is_loop(line: [Point], grid: Grid) -> Bool {
  gap = distance(line[0], line[line.size - 1])
  gap <= F64(slip_cells) * grid.cell_size
    and line.any(p => distance(p, line[0]) > gap + grid.cell_size)
}
