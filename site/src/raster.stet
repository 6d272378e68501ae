// Lines on a grid: the cells that they pass through, and the space that they shut in.
import ./gaps { Bridge }
import ./geometry { Point }
import ./grid { Grid }
import ./spread { distances }

// `ink` is where the pen, or a bridge over a gap, first passed through each cell.
pub data Raster { grid: Grid, ink: List<Point?> }

pub fn Raster.of(lines: [List<Point>], grid: Grid) -> Raster {
  var raster = Raster { grid, ink: List.filled(grid.count(), none) }
  for line in lines {
    for i, p in line { raster.draw(line[max(i - 1, 0)], p) }
  }

  raster
}

pub fn Raster.add_bridges(edit self, bridges: [Bridge]) {
  for bridge in bridges { @draw(bridge.from, bridge.to) }
}

fn Raster.draw(edit self, from: Point, to: Point) {
  for (cell, p) in @grid.cells_along(from, to) {
    if @ink[cell] is none { @ink[cell] = p }
  }
}

// How far each cell is from the paper outside the lines.
pub fn Raster.thickness(self) -> List<F64> {
  // The first cell is in the margin, so the first region is the outside.
  distances(@grid, @grid.regions(cell => @ink[cell] is none)[0])
}
