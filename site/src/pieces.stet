// Which of the pen's lines make up one thing.
import ./core { Core }
import ./drawing { Stroke, bounds_of }
import ./geometry { Point, points_along }
import ./grid { Grid }
import ./silhouette { Silhouette }
import ./spread { distances }
import ./touch { point_meant_by, touches }

// Lines that are this close together nearly touch, and are one piece.
pub const nearly = 60.0

// A head with no body of its own may be this far from one.
const longest_neck = 100.0

// The lines of the piece that was tapped, and whatever is inside it. If that has no head and body
// of its own, it may be just part of an animal, so it's joined up across wider gaps.
pub fn joined_to(tap: Point, lines: [Stroke]) -> List<Stroke> {
  if tapped_piece(tap, lines) is some(piece) { return piece }
  shape = Silhouette.of_any(lines, tap) else return []
  start = point_meant_by(tap, shape) else return []
  solid = shape.grid.cells_where(cell => shape.is_solid(cell))
  piece_at = pieces_of(shape.grid, solid, longest_neck)
  tapped = piece_at[shape.grid.cell_at(start)]
  lines.filter(line => piece_at[shape.grid.cell_at(line.dots[0].point())] == tapped)
}

// Each piece is filled in by itself, or a gap between a tail and a line of sky might be closed.
fn tapped_piece(tap: Point, lines: [Stroke]) -> List<Stroke>? {
  grid = Grid.over(try bounds_of(lines))
  inked = lines.flat_map(line => points_along(line.points(), grid.cell_size))
  piece_at = pieces_of(grid, inked.map(p => grid.cell_at(p)), nearly)
  var pieces = Map<Int, List<Stroke>>()
  for line in lines {
    pieces.get_or_insert(piece_at[grid.cell_at(line.dots[0].point())], []).push(line)
  }

  // The tap may be on an eye, so the largest piece round it is the one that's meant.
  shapes = pieces.values()
    .filter(piece => bounds_of(piece)?.padded(nearly).has(tap) == true)
    .filter_map(piece => Silhouette.of(piece, tap))
    .filter(shape => touches(tap, shape))
  shape = try shapes.max_by(it => it.bounds.longest_side())
  core = try Core.find(shape, tap)
  if core.body.has(core.head.center) or not shape.covers(core.body.center) { return none }

  held = lines.map(line => line.dots[0].point()).filter(p => shape.covers(p))
  numbers = Set.of(held.map(p => piece_at[grid.cell_at(p)]))
  lines.filter(line => numbers.has(piece_at[grid.cell_at(line.dots[0].point())]))
}

// Groups some cells into pieces, and gives each cell its piece's number. The space between has 0.
fn pieces_of(grid: Grid, cells: [Int], widest_gap: F64) -> List<Int> {
  // Each piece reaches halfway, and a cell more, so that a coarse grid can't part two of them.
  away = distances(grid, cells)
  var numbers = List.filled(grid.count(), 0)
  for i, region in grid.regions(cell => away[cell] <= widest_gap / 2.0 + grid.cell_size) {
    for cell in region { numbers[cell] = i + 1 }
  }

  numbers
}
