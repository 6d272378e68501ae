// Seats the usual baby on the adult's back.
import ./animal { Animal }
import ./baby_size { baby_scale }
import ./back { back_for, points_of }
import ./fit { body_length, has_room, holds, is_best_seat, size_to_fit }
import ./geometry { Point, mean, slope_of }
import ./pose { Pose }
import ./seat { Height, Stretch, flattest, longest_stretch }

const steepest_degrees = 25.0

// `seat` runs along the top of the back from left to right, with a point for each of its columns.
pub data Ride { columns: Stretch, seat: List<Point>, pose: Pose }

// Whether a baby's belly is at a place. A slender one's may be higher or lower, to lie on the seat.
pub spec fn is_at(animal: Animal, belly: Point, place: Point) -> Bool {
  if animal.anatomy.is_slender { identical(belly.x, place.x) } else { identical(belly, place) }
}

pub spec fn is_at_middle(animal: Animal, ride: Ride) -> Bool {
  identical(ride.pose.anchor, animal.belly(animal.baby))
    and is_at(animal, ride.pose.position, mean(ride.seat))
}

// It's none if no stretch of back is long enough, even for the tiniest baby.
pub fn Ride.on(animal: Animal) -> Ride? {
  spec back = back_for(animal, baby_scale)

  // The baby walks only if no stretch would hold it even at half its usual size.
  claim (result is none) == not has_room(animal, baby_scale / 2.0)

  // It's shown at between half and all of its usual size, on the flattest stretch that holds that.
  claim if result is some(ride) { baby_scale / 2.0 <= ride.pose.scale <= baby_scale }
  claim if result is some(ride) { is_best_seat(animal, ride.columns, ride.pose.scale) }

  // It's made smaller only if it would take up over three quarters of every stretch. 1.34 is four
  // thirds, with room for rounding.
  claim every from in 0..back.size {
    every to in from..=back.size {
      if holds(back, from, to, body_length(animal), 1.34 * baby_scale) {
        result?.pose.scale == baby_scale
      }
    }
  }

  // Its belly is put at the middle of its seat.
  claim if result is some(ride) {
    identical(ride.seat, points_of(ride.columns, back, animal.anatomy))
      and is_at_middle(animal, ride)
  }

  grid = animal.anatomy.shape.grid
  back = back_for(animal, baby_scale)
  (scale, length) = size_to_fit(body_length(animal), longest_stretch(back))
  middle = grid.column_at(animal.body_bounds(animal.adult).center().x)
  astride(animal, back, (try flattest(back, length, middle)).stretch, scale)
}

pub fn astride(animal: Animal, back: [Height?], columns: Stretch, scale: F64) -> Ride {
  seat = points_of(columns, back, animal.anatomy)
  lean = slope_of(seat) - slope_of(animal.underside(animal.baby))
  pose = Pose {
    anchor: animal.belly(animal.baby),
    position: mean(seat),
    scale,
    degrees: lean.to_degrees().clamp(-steepest_degrees, steepest_degrees),
  }

  Ride { columns, seat, pose: settled(animal, pose, seat) }
}

// A slender baby has no depth to sink in with, so it's moved until it just touches the seat.
pub fn settled(animal: Animal, take pose: Pose, seat: [Point]) -> Pose {
  claim identical(result, Pose { ..old pose, position: result.position })
  claim is_at(animal, result.position, old pose.position)

  if animal.anatomy.is_slender {
    depths = animal.underside(animal.baby).map(p => depth_below(seat, pose.place(p)))
    pose.position.y -= depths.max() else panic("an animal has an underside")
  }

  pose
}

fn depth_below(seat: [Point], p: Point) -> F64 {
  p.y - (seat.min_by(it => (it.x - p.x).abs())?.y else panic("a seat has a column"))
}
