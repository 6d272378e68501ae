// Measures the adult's back, and seats the baby on it.
import ./anatomy { Anatomy }
import ./animal { Animal }
import ./baby_size { BabySize, percent_of }
import ./geometry { Point, mean, point, slope_of }
import ./pose { Pose }
import ./seat { Height, Stretch, flattest, is_level_within, is_unbroken, longest_stretch, reseated }

pub const baby_scale = 0.4

// A baby is made smaller to fit a short back, but no smaller than this.
const tiniest_baby = 0.2

// It takes up no more than this share of the back, so that it can keep off the slopes at the ends.
const most_of_back = 0.75

const steepest_degrees = 25.0

// `seat` runs along the top of the back from left to right, with a point for each of its columns.
pub data Ride { columns: Stretch, seat: List<Point>, pose: Pose }

// The length of the baby's body in columns of the grid, before it's made small.
type BodyLength = F64 where 1.0 <= it <= 1e6

// Whether a stretch of back has no gap, and is as long as the baby's body is at this scale.
spec fn holds(back: [Height?], from: Int, to: Int, body: F64, scale: F64) -> Bool {
  is_unbroken(back, from, to) and F64(to - from) >= scale * body
}

// The back as a baby of this scale finds it. None gets less room above it than a usual one.
fn back_for(animal: Animal, scale: F64) -> List<Height?> {
  back_of(animal.anatomy, max(scale, baby_scale))
}

// Whether some stretch of back would hold the baby at this scale.
spec fn has_room(animal: Animal, scale: F64) -> Bool {
  back = back_for(animal, scale)
  any from in 0..back.size {
    any to in from..=back.size { holds(back, from, to, body_length(animal), scale) }
  }
}

// Whether these columns hold the baby at this scale, and no others that would are flatter.
spec fn is_best_seat(animal: Animal, columns: Stretch, scale: F64) -> Bool {
  back = back_for(animal, scale)
  holds(back, columns.from, columns.to, body_length(animal), scale) and every from in 0..back.size {
    every to in from..=back.size {
      every rise: Int {
        if holds(back, from, to, body_length(animal), scale)
            and is_level_within(back, from, to, rise) {
          is_level_within(back, columns.from, columns.to, rise)
        }
      }
    }
  }
}

// Whether a baby's belly is at a place. A slender one's may be higher or lower, to lie on the seat.
spec fn is_at(animal: Animal, belly: Point, place: Point) -> Bool {
  if animal.anatomy.is_slender { identical(belly.x, place.x) } else { identical(belly, place) }
}

spec fn is_at_middle(animal: Animal, ride: Ride) -> Bool {
  identical(ride.pose.anchor, animal.belly(animal.baby))
    and is_at(animal, ride.pose.position, mean(ride.seat))
}

// It's none if no stretch of back is long enough, even for the tiniest baby.
pub fn Ride.on(animal: Animal) -> Ride? {
  spec heights = back_of(animal.anatomy, baby_scale)
  spec body = body_length(animal)

  // The baby walks only if no stretch would hold it even at half its usual size.
  claim (result is none) == not any from in 0..heights.size {
    any to in from..=heights.size { holds(heights, from, to, body, baby_scale / 2.0) }
  }

  // It's shown at between half and all of its usual size, and at that size its seat holds it.
  claim if result is some(ride) {
    baby_scale / 2.0 <= ride.pose.scale <= baby_scale
      and holds(heights, ride.columns.from, ride.columns.to, body, ride.pose.scale)
  }

  // It's made smaller only if it would take up over three quarters of every stretch.
  claim every from in 0..heights.size {
    every to in from..=heights.size {
      if holds(heights, from, to, body, 1.34 * baby_scale) { result?.pose.scale == baby_scale }
    }
  }

  // No other stretch that would hold it is flatter.
  claim if result is some(ride) {
    every from in 0..heights.size {
      every to in from..=heights.size {
        every rise: Int {
          if holds(heights, from, to, body, ride.pose.scale)
              and is_level_within(heights, from, to, rise) {
            is_level_within(heights, ride.columns.from, ride.columns.to, rise)
          }
        }
      }
    }
  }

  // Its belly is put at the middle of that stretch.
  claim if result is some(ride) {
    identical(ride.seat, points_of(ride.columns, heights, animal.anatomy))
      and is_at_middle(animal, ride)
  }

  grid = animal.anatomy.shape.grid
  back = back_of(animal.anatomy, baby_scale)
  (scale, length) = size_to_fit(body_length(animal), longest_stretch(back))
  middle = grid.column_at(animal.body_bounds(animal.adult).center().x)
  astride(animal, back, (try flattest(back, length, middle)).stretch, scale)
}

// The usual ride, for a baby of this size. A Big one grows only as far as some stretch holds it.
pub fn Ride.sized(animal: Animal, size: BabySize) -> Ride? {
  claim if size == :usual { identical(result, Ride.on(animal)) }

  // Its size never costs the baby its seat, or puts it on one that's too short or not the flattest.
  claim (result is none) == (Ride.on(animal) is none)
  claim if result is some(ride) { is_best_seat(animal, ride.columns, ride.pose.scale) }

  // A Tiny baby is a quarter smaller, and a Big one a quarter larger if any stretch holds that.
  claim if size == :tiny and result is some(ride) and Ride.on(animal) is some(before) {
    ride.pose.scale == before.pose.scale * 0.75
  }

  claim if size == :big and result is some(ride) and Ride.on(animal) is some(before) {
    before.pose.scale <= ride.pose.scale <= before.pose.scale * 1.25
      and if has_room(animal, before.pose.scale * 1.25) {
        ride.pose.scale == before.pose.scale * 1.25
      }
  }

  claim if result is some(ride) and Ride.on(animal) is some(before) {
    is_in_place(animal, ride, before)
  }

  usual = try Ride.on(animal)
  prove is_best_seat(animal, usual.columns, usual.pose.scale)
  prove is_in_place(animal, usual, usual)
  if size == :usual { return usual }

  wanted = percent_of(usual.pose.scale, size.percent)
  prove if size == :big { identical(wanted, usual.pose.scale * 1.25) }
  prove 0.1 <= wanted <= 1.0
  if size == :tiny {
    proof holds_smaller(animal, usual.columns, usual.pose.scale, wanted)
  }

  if usual.at_scale(animal, wanted) is some(ride) { return ride }
  prove size == :big
  for percent in reverse 101..size.percent {
    if usual.at_scale(animal, percent_of(usual.pose.scale, percent)) is some(ride) { return ride }
  }

  usual
}

// A seat that holds a baby would do for a smaller one.
proof fn holds_smaller(animal: Animal, columns: Stretch, scale: F64, smaller: F64) {
  require 0.1 <= smaller <= scale <= baby_scale
  require holds(back_for(animal, scale), columns.from, columns.to, body_length(animal), scale)
  claim has_room(animal, smaller)

  prove smaller * body_length(animal) <= scale * body_length(animal)
}

// A resized baby keeps its place and its lean if the columns that it covers there are a best seat.
// If it has moved, its belly is at the middle of its new seat.
spec fn is_in_place(animal: Animal, ride: Ride, before: Ride) -> Bool {
  scale = ride.pose.scale
  if not (0.1 <= scale <= 1.0) { return false }
  covered = before.columns.resized(columns_needed(body_length(animal), scale))
  identical(ride.seat, points_of(ride.columns, back_for(animal, scale), animal.anatomy))
    and if is_best_seat(animal, covered, scale) {
      ride.columns == covered
        and identical(ride.pose, Pose { ..before.pose, scale, position: ride.pose.position })
        and is_at(animal, ride.pose.position, before.pose.position)
    } else {
      is_at_middle(animal, ride)
    }
}

fn Ride.at_scale(self, animal: Animal, scale: F64) -> Ride? {
  require 0.1 <= scale <= 1.0 and 0 <= @columns.from < @columns.to
  claim (result is not none) == has_room(animal, scale)
  claim if result is some(ride) {
    ride.pose.scale == scale
      and is_best_seat(animal, ride.columns, scale)
      and is_in_place(animal, ride, self)
  }

  back = back_for(animal, scale)
  length = columns_needed(body_length(animal), scale)
  ride = astride(animal, back, try reseated(back, @columns, length), scale)

  // If it can stay, it's resized about its belly, and doesn't lean any differently.
  if ride.columns == @columns.resized(length) {
    Ride { ..ride, pose: settled(animal, Pose { ..@pose, scale }, ride.seat) }
  } else {
    ride
  }
}

fn astride(animal: Animal, back: [Height?], columns: Stretch, scale: F64) -> Ride {
  seat = points_of(columns, back, animal.anatomy)
  lean = slope_of(seat) - slope_of(animal.underside(animal.baby))
  pose = Pose {
    anchor: animal.belly(animal.baby),
    position: mean(seat),
    scale,
    degrees: lean.to_degrees().clamp(-steepest_degrees, steepest_degrees),
  }

  Ride { columns, seat, pose: settled(animal, pose, seat) }
}

// A slender baby has no depth to sink in with, so it's moved until it just touches the seat.
fn settled(animal: Animal, take pose: Pose, seat: [Point]) -> Pose {
  claim identical(result, Pose { ..old pose, position: result.position })
  claim is_at(animal, result.position, old pose.position)

  if animal.anatomy.is_slender {
    depths = animal.underside(animal.baby).map(p => depth_below(seat, pose.place(p)))
    pose.position.y -= depths.max() else panic("an animal has an underside")
  }

  pose
}

fn depth_below(seat: [Point], p: Point) -> F64 {
  p.y - (seat.min_by(it => (it.x - p.x).abs())?.y else panic("a seat has a column"))
}

fn body_length(animal: Animal) -> BodyLength {
  max(animal.body_bounds(animal.baby).width() / animal.anatomy.shape.grid.cell_size, 1.0)
}

// The baby's scale on a back whose longest stretch is `room`, and the columns that it then needs.
fn size_to_fit(body: BodyLength, room: Size) -> (F64, Size) {
  claim tiniest_baby <= result.0 <= baby_scale
  claim 1 <= result.1 <= 1_000_001 and F64(result.1 - 1) < result.0 * body <= F64(result.1)
  claim (result.1 <= room) == (F64(room) >= tiniest_baby * body)
  claim if F64(room) >= 1.34 * baby_scale * body { result.0 == baby_scale }

  scale = (most_of_back * F64(room) / body).clamp(tiniest_baby, baby_scale)
  prove scale == tiniest_baby or scale * body <= F64(room)
  prove tiniest_baby * body <= scale * body
  (scale, whole_columns(scale * body))
}

fn columns_needed(body: BodyLength, scale: F64) -> Size {
  require 0.1 <= scale <= 1.0
  claim 1 <= result <= 1_000_001 and F64(result - 1) < scale * body <= F64(result)

  whole_columns(scale * body)
}

// Rounds up. It's written without `ceil`, which the prover follows less closely.
fn whole_columns(length: F64) -> Size {
  require 0.1 <= length <= 1e6
  claim 1 <= result <= 1_000_001 and F64(result - 1) < length <= F64(result)

  below = length.to_int_clamped(0)
  if F64(below) < length { below + 1 } else { below }
}

fn points_of(stretch: Stretch, back: [Height?], anatomy: Anatomy) -> List<Point> {
  List.filled_by(stretch.length(), i => {
    column = stretch.from + i
    height = back[column] else panic("a seat has no gap")
    point(anatomy.shape.grid.center(column).x, anatomy.shape.bounds.bottom - F64(height))
  })
}

// The back, where it has room above it for a baby of this scale.
fn back_of(anatomy: Anatomy, scale: F64) -> List<Height?> {
  headroom = scale * 2.0 * anatomy.body.radius
  List.filled_by(anatomy.shape.grid.columns, column => back_height(anatomy, column, headroom))
}

// Goes down a column to the body. Spikes on the way are part of a bumpy back, but if a head, a neck
// or a tail leaves no room above the body there, it's no back at all.
fn back_height(anatomy: Anatomy, column: Int, headroom: F64) -> Height? {
  grid = anatomy.shape.grid
  var top: Point? = none, ceiling: F64? = none
  for cell in grid.cells_in(column) {
    if not anatomy.shape.is_solid(cell) {
      top = none
      continue
    }

    edge = top else anatomy.shape.ink[cell] else grid.center(cell)
    top = edge
    match anatomy.parts[anatomy.part_of[cell]].kind {
      :body if ceiling is some(y) and edge.y - y < headroom => return none
      :body => return (anatomy.shape.bounds.bottom - edge.y).round().to_int_clamped(0)
      :crest => {}
      else => ceiling = grid.center(cell).y
    }
  }

  none
}
