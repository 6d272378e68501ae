// Measures the adult's back, in the form that seat.stet searches: a height for each column.
import ./anatomy { Anatomy }
import ./animal { Animal }
import ./baby_size { baby_scale }
import ./geometry { Point, point }
import ./seat { Height, Stretch }

// The back as a baby of this scale finds it. None gets less room above it than a usual one.
pub fn back_for(animal: Animal, scale: F64) -> List<Height?> {
  back_of(animal.anatomy, max(scale, baby_scale))
}

// The back, where it has room above it for a baby of this scale.
fn back_of(anatomy: Anatomy, scale: F64) -> List<Height?> {
  headroom = scale * 2.0 * anatomy.body.radius
  List.filled_by(anatomy.shape.grid.columns, column => back_height(anatomy, column, headroom))
}

// Goes down a column to the body. Spikes on the way are part of a bumpy back, but if a head, a neck
// or a tail leaves no room above the body there, it's no back at all.
fn back_height(anatomy: Anatomy, column: Int, headroom: F64) -> Height? {
  grid = anatomy.shape.grid
  var top: Point? = none, ceiling: F64? = none
  for cell in grid.cells_in(column) {
    if not anatomy.shape.is_solid(cell) {
      top = none
      continue
    }

    edge = top else anatomy.shape.ink[cell] else grid.center(cell)
    top = edge
    match anatomy.parts[anatomy.part_of[cell]].kind {
      :body if ceiling is some(y) and edge.y - y < headroom => return none
      :body => return (anatomy.shape.bounds.bottom - edge.y).round().to_int_clamped(0)
      :crest => {}
      else => ceiling = grid.center(cell).y
    }
  }

  none
}

// Where a stretch lies on the paper, with a point for each of its columns.
pub fn points_of(stretch: Stretch, back: [Height?], anatomy: Anatomy) -> List<Point> {
  List.filled_by(stretch.length(), i => {
    column = stretch.from + i
    height = back[column] else panic("a seat has no gap")
    point(anatomy.shape.grid.center(column).x, anatomy.shape.bounds.bottom - F64(height))
  })
}
