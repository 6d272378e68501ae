// The solid shape that the closed outline encloses, and how thick it is in each place.
import ./closing { Closed, closed }
import ./drawing { Stroke }
import ./geometry { Point, Rect, is_in_reach, points_along }
import ./grid { Grid }

// A shape that's nowhere this thick, in cells, is only lines. A loop that stands apart from the
// largest piece has to be thicker, since it may be the eye of an animal that's not finished.
const thinnest_body = 3.5
const thinnest_apart = 6.0

// However small a drawing is, its body has to be this thick on the paper.
const smallest_radius = 18.0

pub data Silhouette {
  grid: Grid,
  bounds: Rect,
  // The pen's strokes.
  lines: List<List<Point>>,
  // Where the pen, or a bridge over a gap, passed through each cell.
  ink: List<Point?>,
  // The radius of the largest circle round each cell that fits inside. It's 0 outside.
  thickness: List<F64>,
}

// It's none if the outline encloses nothing that could be a body.
pub fn Silhouette.of(outline: [Stroke], head: Point?) -> Silhouette? {
  shape = try Silhouette.of_any(outline, head)
  if shape.has_body() { shape } else { none }
}

pub fn Silhouette.has_body(self) -> Bool {
  least = max(thinnest_body * @grid.cell_size, smallest_radius)
  @thickest() >= thinnest_apart * @grid.cell_size
    or @largest_piece().any(cell => @thickness[cell] >= least)
}

pub fn Silhouette.largest_piece(self) -> List<Int> {
  @grid.regions(cell => @is_solid(cell)).max_by(cells => cells.size) else panic("there's a line")
}

// This one may be only lines. It's none if there aren't any.
pub fn Silhouette.of_any(outline: [Stroke], head: Point?) -> Silhouette? {
  Closed { lines, bounds, raster, .. } = try closed(outline, head)
  thickness = raster.thickness()
  Silhouette { grid: raster.grid, bounds, lines, ink: raster.ink, thickness }
}

pub fn Silhouette.thickest(self) -> F64 { @thickness.max() else 0.0 }

pub fn Silhouette.is_solid(self, cell: Int) -> Bool { @thickness[cell] > 0.0 }

pub fn Silhouette.covers(self, p: Point) -> Bool { @is_solid(@grid.cell_at(p)) }

// Whether a cell is on a line that has nothing inside it, as a stick leg is.
pub fn Silhouette.is_bare_line(self, cell: Int) -> Bool {
  @is_solid(cell) and not @has_flesh_near(cell)
}

fn Silhouette.has_flesh_near(self, cell: Int) -> Bool {
  for down in -2..=2 {
    for across in -2..=2 {
      near = @grid.neighbor(cell, across, down) else continue
      if @is_solid(near) and @ink[near] is none { return true }
    }
  }

  false
}

// The pieces of the pen's strokes that are bare lines.
pub fn Silhouette.sticks(self) -> List<List<Point>> {
  var sticks = List<List<Point>>()
  for line in @lines {
    var stick = List<Point>()
    for p in points_along(line, @grid.cell_size) {
      if @has_flesh_near(@grid.cell_at(p)) { sticks.push(stick.take()) } else { stick.push(p) }
    }

    sticks.push(stick)
  }

  sticks.filter(stick => not stick.is_empty())
}

// Whether a point is inside the shape, or no further than `reach` from one of its lines.
pub fn Silhouette.is_within(self, reach: F64, p: Point) -> Bool {
  @covers(p) or @lines.any(line => is_in_reach(p, line, reach))
}
