// Measures the adult's back, and seats the baby on it.
import ./anatomy { Anatomy }
import ./animal { Animal }
import ./geometry { Point, mean, point }
import ./pose { Pose }
import ./seat { Height, Stretch, flattest, longest_stretch }

pub const baby_scale = 0.4

// A baby is made smaller to fit a short back, but no smaller than this.
const tiniest_baby = 0.2

// It takes up no more than this share of the back, so that it can keep off the slopes at the ends.
const most_of_back = 0.75

const steepest_degrees = 25.0

// `seat` runs along the top of the back, from left to right.
pub data Ride { seat: List<Point>, pose: Pose }

// It's none if no stretch of back is long enough, even for the tiniest baby.
pub fn Ride.on(animal: Animal) -> Ride? {
  grid = animal.anatomy.shape.grid
  back = back_of(animal.anatomy)
  full_length = max(animal.body_bounds(animal.baby).width() / grid.cell_size, 1.0)
  scale = (most_of_back * F64(longest_stretch(back)) / full_length).clamp(tiniest_baby, baby_scale)
  length = (scale * full_length).ceil().to_int_clamped(1)
  middle = grid.cell_at(animal.body_bounds(animal.adult).center()) % grid.columns
  seat = points_of((try flattest(back, length, middle)).stretch, back, animal.anatomy)

  half = seat.size.ceil_div(2)
  across = mean(seat.last_items(half)) - mean(seat.first_items(half))
  pose = Pose {
    anchor: animal.belly(animal.baby),
    position: mean(seat),
    scale,
    degrees: across.y.atan2(across.x).to_degrees().clamp(-steepest_degrees, steepest_degrees),
  }

  Ride { seat, pose }
}

fn points_of(stretch: Stretch, back: [Height?], anatomy: Anatomy) -> List<Point> {
  List.filled_by(stretch.length(), i => {
    column = stretch.from + i
    height = back[column] else panic("a seat has no gap")
    point(anatomy.shape.grid.center(column).x, anatomy.shape.bounds.bottom - F64(height))
  })
}

fn back_of(anatomy: Anatomy) -> List<Height?> {
  List.filled_by(anatomy.shape.grid.columns, column => back_height(anatomy, column))
}

// Goes down a column to the body. Spikes on the way are part of a bumpy back, but if a head, a neck
// or a tail rests on the body there, it's no back at all.
fn back_height(anatomy: Anatomy, column: Int) -> Height? {
  grid = anatomy.shape.grid
  var top: Point? = none, is_covered = false
  for row in 0..grid.rows {
    cell = grid.cell(column, row)
    if not anatomy.shape.is_solid(cell) {
      top = none
      is_covered = false
      continue
    }

    edge = top else anatomy.shape.ink[cell] else grid.center(cell)
    top = edge
    match anatomy.parts[anatomy.part_of[cell]].kind {
      :body if is_covered => return none
      :body => return (anatomy.shape.bounds.bottom - edge.y).round().to_int_clamped(0)
      :crest => {}
      else => is_covered = true
    }
  }

  none
}
