// Which of the pen's lines make up one thing.
import ./drawing { Stroke }
import ./geometry { Point }
import ./silhouette { Silhouette }
import ./spread { distances }

// Pieces that are this close together nearly touch.
pub const nearly = 60.0

// The lines of the shape that was tapped, with whatever is inside it or nearly touches it, and so
// on from there.
pub fn joined_to(tap: Point, lines: [Stroke]) -> List<Stroke> {
  shape = Silhouette.of_any(lines) else return []
  grid = shape.grid
  start = grid.cell_at(shape.point_meant_by(tap) else return [])

  // Each piece reaches halfway, and a cell more, so that a coarse grid can't part two of them.
  away = distances(grid, grid.cells_where(cell => shape.is_solid(cell)))
  groups = grid.regions(cell => away[cell] <= nearly / 2.0 + grid.cell_size)
  tapped = Set.of(groups.first_where(cells => cells.has(start)) else panic("the start is solid"))
  lines.filter(line => tapped.has(grid.cell_at(line.dots[0].point())))
}
