// A grid of small square cells over the drawing. A cell is named by its number, counting by rows,
// and a list with an item for each cell is a picture of something, such as thickness.
import ./geometry { Point, Rect, point, points_along }

const cells_along_longest_side = 180.0
const smallest_cell = 3.0

// The empty cells round the edge, which let a flood reach every side of the drawing.
const margin = 3

pub data Grid { origin: Point, cell_size: F64, columns: Size, rows: Size }

pub fn Grid.over(bounds: Rect) -> Grid {
  cell_size = max(bounds.longest_side() / cells_along_longest_side, smallest_cell)
  Grid {
    origin: point(bounds.left, bounds.top) - F64(margin) * cell_size,
    cell_size,
    columns: (bounds.width() / cell_size).to_int_clamped(0) + 1 + 2 * margin,
    rows: (bounds.height() / cell_size).to_int_clamped(0) + 1 + 2 * margin,
  }
}

pub fn Grid.count(self) -> Int { @columns * @rows }

pub fn Grid.cell(self, column: Int, row: Int) -> Int { row * @columns + column }

pub fn Grid.column_of(self, cell: Int) -> Int { cell % @columns }

// The cell that a point is in, or the nearest one if it's off the grid.
pub fn Grid.cell_at(self, p: Point) -> Int {
  inside = (p - @origin) / @cell_size
  @cell(inside.x.to_int_clamped(0, @columns - 1), inside.y.to_int_clamped(0, @rows - 1))
}

// The column that's at `x` on the paper, or the nearest one.
pub fn Grid.column_at(self, x: F64) -> Int { @column_of(@cell_at(point(x, @origin.y))) }

// A column's cells, from the top down. They're given one by one, since a search often stops early.
pub fn Grid.cells_in(self, column: Int) -> ColumnCells {
  ColumnCells { cell: column, step: @columns, end: @count() }
}

pub type ColumnCells { cell: Int, step: Int, end: Int }

pub ColumnCells is Iterator {
  fn next(edit self) -> Int? {
    if @cell >= @end { return none }
    @cell += @step
    @cell - @step
  }
}

pub fn Grid.center(self, cell: Int) -> Point {
  @origin + (point(F64(cell % @columns), F64(cell / @columns)) + 0.5) * @cell_size
}

pub fn Grid.cells_where(self, is_wanted: fn(Int) -> Bool) -> List<Int> {
  var cells = List<Int>()
  for cell in 0..@count() {
    if is_wanted(cell) { cells.push(cell) }
  }

  cells
}

// Points along a straight line, close enough together that their cells touch.
pub fn Grid.points_along(self, from: Point, to: Point) -> List<Point> {
  points_along([from, to], @cell_size / 1.5)
}

// The cells that a straight line passes through, and a point of it for each. A diagonal step takes
// in the corner too, so that even a stick leg's cells are joined side to side.
pub fn Grid.cells_along(self, from: Point, to: Point) -> List<(Int, Point)> {
  var cells = List<(Int, Point)>(), last = from
  for p in @points_along(from, to) {
    cells.push((@cell_at(point(p.x, last.y)), p))
    cells.push((@cell_at(p), p))
    last = p
  }

  cells
}

// The groups of wanted cells that are joined side to side, in the order of their first cells.
pub fn Grid.regions(self, is_wanted: fn(Int) -> Bool) -> List<List<Int>> {
  var is_left = List.filled_by(@count(), cell => is_wanted(cell))
  var regions = List<List<Int>>()
  for cell in 0..@count() {
    if is_left[cell] { regions.push(@take_region(cell, edit is_left)) }
  }

  regions
}

// The cells that are left and are joined to `start`. They're no longer left afterward.
pub fn Grid.take_region(self, start: Int, edit is_left: List<Bool>) -> List<Int> {
  var region: List<Int> = [start]
  is_left[start] = false
  var done = 0
  while done < region.size {
    for (across, down) in sides {
      next = @neighbor(region[done], across, down) else continue
      if is_left[next] {
        is_left[next] = false
        region.push(next)
      }
    }

    done += 1
  }

  region
}

// These go clockwise from the top.
pub const sides: List<(Int, Int)> = [(0, -1), (1, 0), (0, 1), (-1, 0)]

pub fn Grid.neighbor(self, cell: Int, across: Int, down: Int) -> Int? {
  (column, row) = (cell % @columns + across, cell / @columns + down)
  if 0 <= column < @columns and 0 <= row < @rows { @cell(column, row) } else { none }
}
