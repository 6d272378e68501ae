// From the pen's strokes to a closed outline. gaps.stet finds the bridges that might close it, and
// hollows.stet picks the wide ones that the animal needs.
import ./drawing { Stroke }
import ./gaps { Bridge, find_bridges }
import ./geometry { Point, Rect }
import ./grid { Grid }
import ./hollows { needed_bridges }
import ./raster { Raster }

// A gap of up to this many cells is always closed, and a tap may miss by as much.
pub const slip_cells = 4

// `bridges` are those that were found for these lines, and `raster` has both drawn on it.
pub data Closed { lines: List<List<Point>>, bounds: Rect, raster: Raster, bridges: List<Bridge> }

// A wide gap in the head is closed only once it's known where that is. It's none if there are no
// strokes.
pub fn closed(outline: [Stroke], head: Point?) -> Closed? {
  closed_with(settled_bridges(outline, head), outline, head)
}

// The bridges that the animal had before any additions. They stay, since a new line could make a
// gap look like the space between two legs, and then the body would leak away.
fn settled_bridges(outline: [Stroke], head: Point?) -> List<Bridge> {
  if not outline.any(stroke => stroke.is_addition) { return [] }
  closed_with([], outline.filter(stroke => not stroke.is_addition), head)?.bridges else []
}

fn closed_with(settled: [Bridge], outline: [Stroke], head: Point?) -> Closed? {
  lines = outline.map(stroke => stroke.points())
  bounds = try Rect.around(lines.flatten())
  var raster = Raster.of(lines, Grid.over(bounds))

  found = find_bridges(lines, F64(slip_cells) * raster.grid.cell_size)
  raster.add_bridges(found.sure + settled)
  needed = needed_bridges(found.possible, raster, head)
  raster.add_bridges(needed)
  Closed { lines, bounds, raster, bridges: found.sure + needed }
}
