// The solid shape that the outline encloses, and how thick it is in each place.
import ./closing { Closed, closed, slip_cells }
import ./drawing { Drawing, Stroke }
import ./geometry { Point, Rect, distance, is_in_reach, point, points_along }
import ./grid { Grid, sides }

// A shape that's nowhere this thick, in cells, is only lines. A loop that stands apart from the
// largest piece has to be thicker, since it may be the eye of an animal that's not finished.
const thinnest_body = 3.5
const thinnest_apart = 6.0

// However small a drawing is, its body has to be this thick on the paper.
const smallest_radius = 18.0

pub data Silhouette {
  grid: Grid,
  bounds: Rect,
  // The pen's strokes.
  lines: List<List<Point>>,
  // Where the pen, or a bridge over a gap, passed through each cell.
  ink: List<Point?>,
  // The radius of the largest circle round each cell that fits inside. It's 0 outside.
  thickness: List<F64>,
}

// It's none if the outline encloses nothing that could be a body.
pub fn Silhouette.of(outline: [Stroke], head: Point?) -> Silhouette? {
  shape = try Silhouette.of_any(outline, head)
  if shape.has_body() { shape } else { none }
}

fn Silhouette.has_body(self) -> Bool {
  least = max(thinnest_body * @grid.cell_size, smallest_radius)
  @thickest() >= thinnest_apart * @grid.cell_size
    or @largest_piece().any(cell => @thickness[cell] >= least)
}

fn Silhouette.largest_piece(self) -> List<Int> {
  @grid.regions(cell => @is_solid(cell)).max_by(cells => cells.size) else panic("there's a line")
}

// Whether an outline has no body even though it's closed: one of its lines comes back to its start,
// or they shut in most of its length. A sliver where two lines overlap doesn't count.
pub fn is_too_thin(outline: [Stroke]) -> Bool {
  shape = Silhouette.of_any(outline, none) else return false
  (grid, piece) = (shape.grid, Set.of(shape.largest_piece()))
  has_loop = shape.lines.any(line => {
    gap = distance(line[0], line[line.size - 1])
    piece.has(grid.cell_at(line[0]))
      and gap <= F64(slip_cells) * grid.cell_size
      and line.any(p => distance(p, line[0]) > gap + grid.cell_size)
  })

  inside = grid.cells_where(cell => piece.has(cell) and shape.ink[cell] is none)
  span = Rect.around(inside.map(cell => grid.center(cell)))?.longest_side() else 0.0
  not shape.has_body() and (has_loop or span > shape.bounds.longest_side() / 2.0)
}

// This one may be only lines. It's none if there aren't any.
pub fn Silhouette.of_any(outline: [Stroke], head: Point?) -> Silhouette? {
  Closed { lines, bounds, raster, .. } = try closed(outline, head)
  thickness = raster.thickness()
  Silhouette { grid: raster.grid, bounds, lines, ink: raster.ink, thickness }
}

// A drawing has a family if its outline has a body, and its head is on that.
pub fn has_family(drawing: Drawing) -> Bool {
  head = drawing.head?.point() else return false
  Silhouette.of(drawing.outline(), head) is some(shape) and shape.is_touched_by(head)
}

pub fn Silhouette.thickest(self) -> F64 { @thickness.max() else 0.0 }

pub fn Silhouette.is_solid(self, cell: Int) -> Bool { @thickness[cell] > 0.0 }

pub fn Silhouette.covers(self, p: Point) -> Bool { @is_solid(@grid.cell_at(p)) }

// Whether a cell is on a line that has nothing inside it, as a stick leg is.
pub fn Silhouette.is_bare_line(self, cell: Int) -> Bool {
  @is_solid(cell) and not @has_flesh_near(cell)
}

fn Silhouette.has_flesh_near(self, cell: Int) -> Bool {
  for down in -2..=2 {
    for across in -2..=2 {
      near = @grid.neighbor(cell, across, down) else continue
      if @is_solid(near) and @ink[near] is none { return true }
    }
  }

  false
}

// The stretches of the pen's strokes that are bare lines.
pub fn Silhouette.sticks(self) -> List<List<Point>> {
  var sticks = List<List<Point>>()
  for line in @lines {
    var stick = List<Point>()
    for p in points_along(line, @grid.cell_size) {
      if @has_flesh_near(@grid.cell_at(p)) { sticks.push(stick.take()) } else { stick.push(p) }
    }

    sticks.push(stick)
  }

  sticks.filter(stick => not stick.is_empty())
}

pub fn Silhouette.is_touched_by(self, tap: Point) -> Bool {
  for down in -slip_cells..=slip_cells {
    for across in -slip_cells..=slip_cells {
      // The cells round the edge of the grid are empty, so a point beyond it touches nothing.
      p = tap + point(F64(across), F64(down)) * @grid.cell_size
      if @is_solid(@grid.cell_at(p)) { return true }
    }
  }

  false
}

// Whether a point is inside the shape, or no further than `reach` from one of its lines.
pub fn Silhouette.is_within(self, reach: F64, p: Point) -> Bool {
  @covers(p) or @lines.any(line => is_in_reach(p, line, reach))
}

// The point of the shape that a tap means. A near miss is moved onto the line, since it might be a
// plain miss once the drawing has changed size.
pub fn Silhouette.point_meant_by(self, tap: Point) -> Point? {
  if not @is_touched_by(tap) { return none }
  cell = @grid.cell_at(tap)
  if @is_solid(cell) and @ink[cell] is none { return tap }
  @ink.filter_map(p => p).min_by(p => distance(p, tap))
}

// The closed lines that go round the wanted cells. They follow the pen wherever it passed, so that
// a color which fills them meets the outline exactly.
pub fn Silhouette.borders(self, is_wanted: fn(Int) -> Bool) -> List<List<Point>> {
  is_in = List.filled_by(@grid.count(), cell => @is_solid(cell) and is_wanted(cell))
  var is_top_traced = List.filled(@grid.count(), false)
  var borders = List<List<Point>>()
  for cell in 0..@grid.count() {
    if is_in[cell] and not is_in[cell - @grid.columns] and not is_top_traced[cell] {
      borders.push(@trace_border(cell, is_in, edit is_top_traced))
    }
  }

  borders
}

// Walks clockwise along the cells' sides, from the top side of `start` and back to it.
fn Silhouette.trace_border(
  self,
  start: Int,
  is_in: [Bool],
  edit is_top_traced: List<Bool>,
) -> List<Point> {
  offsets = sides.map(((across, down)) => @grid.cell(across, down))
  var border = List<Point>(), cell = start, side = 0
  loop {
    if side == 0 { is_top_traced[cell] = true }
    outside = cell + offsets[side]
    middle = @grid.center(cell).mix(@grid.center(outside), 0.5)
    border.push(if @is_solid(outside) { middle } else { @ink[cell] else middle })

    forward = offsets[(side + 1) % 4]
    if is_in[outside + forward] {
      cell = outside + forward
      side = (side + 3) % 4
    } else if is_in[cell + forward] {
      cell += forward
    } else {
      side = (side + 1) % 4
    }

    if cell == start and side == 0 { break }
  }

  border.dedup()
  border
}
