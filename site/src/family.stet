// The whole family: who is in it, and where each of them stands.
import ./animal { Animal }
import ./baby_size { BabySize, baby_scale, percent_of }
import ./drawing { Stroke }
import ./geometry { Point, Rect, mix, point }
import ./net { Net }
import ./pose { Pose }
import ./resize { sized_ride }
import ./ride { Ride }

pub const most_young = 5

pub type YoungCount = Int where 1 <= it <= most_young

// A youngster that had the adult's proportions would be this large.
const grown_scale = 0.76

// The space between two relatives, as a share of the adult's size.
const gap = 0.05

// `bounds` goes round it before it's posed.
pub data Youngster { youth: F64, net: Net, bounds: Rect, pose: Pose }

pub fn Youngster.placed_bounds(self) -> Rect { @pose.place_rect(@bounds) }

// The adult stays where it was drawn. `young` goes from the eldest to the baby.
pub data Family { young: List<Youngster>, ride: Ride?, bounds: Rect }

// The adult's scale is 1.
spec fn is_baby_smallest(young: [Youngster]) -> Bool {
  last = young.size - 1
  last >= 0
    and young[last].pose.scale < 1.0
    and every i in 0..last { young[last].pose.scale < young[i].pose.scale }
}

// Arranges the family to suit a picture that is `aspect` times as wide as it's high.
pub fn Family.of(
  animal: Animal,
  count: YoungCount,
  aspect: F64,
  size: BabySize = :usual,
) -> Family {
  claim result.young.size == count

  // Whichever way they stand, the last of them has any seat that there is, at the size that fits.
  claim identical(result.ride, sized_ride(animal, size))
  claim if result.ride is some(ride) { identical(result.young[count - 1].pose, ride.pose) }

  claim is_baby_smallest(result.young)

  var young = List.filled_by(count, i => youngster(animal, youth_of(i, count), size))
  ride = sized_ride(animal, size)
  proof rider_is_small(animal, size)
  if ride is some(found) { young[count - 1].pose = found.pose }
  prove young[count - 1].pose.scale < dividing_scale(size)
  prove every i in 0..count - 1 { young[i].pose.scale > dividing_scale(size) }

  walkers = if ride is none { count } else { count - 1 }

  var best = arranged(animal, young, ride, in_file(animal, young[..walkers]))

  // A single file looks best, so rows are used only if they let the animals be a good deal larger.
  var height_to_beat = best.picture_height(aspect) / 1.25
  for rows in 1..=walkers {
    family =
      arranged(animal, young, ride, in_rows(animal, young[..walkers], walkers.ceil_div(rows)))
    if family.picture_height(aspect) < height_to_beat {
      height_to_beat = family.picture_height(aspect)
      best = family
    }
  }

  best
}

pub fn Family.description(self) -> Text { "A grown-up animal with {@young.size} young" }

// Goes round everyone, and their marks that stick out. Paint doesn't show outside the lines.
pub fn Family.bounds_with_marks(self, animal: Animal, strokes: [Stroke]) -> Rect {
  marks = strokes.filter(stroke => stroke.ink.tip is :crayon | :eye).map(stroke => stroke.points())
  pins = marks.flat_map(mark => animal.lattice.pin_line(mark))
  on_young = @young.flat_map(one => {
    pins.map(pin => one.pose.place(animal.lattice.point(one.net.carry(pin))))
  })

  @bounds.joined(Rect.around(marks.flatten() + on_young) else @bounds)
}

// The next youngest is at most four fifths of the way to being a baby, as it is among five young.
// The hundredth is room for rounding.
const most_elder_youth = F64(most_young - 1) / F64(most_young) + 0.01

// A scale that's between the baby's and its elders'. The baby's is at most 0.4, 0.5 or 0.3, and the
// next youngest's is over 0.04 more, so this is 0.03 above the baby's.
spec fn dividing_scale(size: BabySize) -> F64 {
  match size {
    :usual => 0.43
    :big => 0.53
    :tiny => 0.33
  }
}

proof fn rider_is_small(animal: Animal, size: BabySize) {
  claim if sized_ride(animal, size) is some(ride) { ride.pose.scale < dividing_scale(size) }

  usual = Ride.on(animal) else return
  prove 0.2 <= usual.pose.scale <= 0.4
  prove usual.pose.scale * 1.25 <= 0.501 and usual.pose.scale * 0.75 <= 0.301
}

fn youth_of(index: Int, count: YoungCount) -> F64 {
  require 0 <= index < count
  claim if index == count - 1 {
    0.999 <= result <= 1.001
  } else {
    0.0 <= result <= most_elder_youth
  }

  F64(index + 1) / F64(count)
}

fn youngster(animal: Animal, youth: F64, size: BabySize) -> Youngster {
  claim identical(result.pose.scale, scale_at(youth, size))

  net = animal.net_at(youth)
  bounds = animal.bounds(net)
  feet = point(bounds.center().x, bounds.bottom)
  Youngster {
    youth,
    net,
    bounds,
    pose: Pose { ..Pose.unmoved(feet), scale: scale_at(youth, size) },
  }
}

// The young step down evenly to the baby.
fn scale_at(youth: F64, size: BabySize) -> F64 {
  claim if 0.0 <= youth <= most_elder_youth { result > dividing_scale(size) }
  claim if 0.999 <= youth <= 1.001 { result < dividing_scale(size) }

  mix(grown_scale, percent_of(baby_scale, size.percent), youth)
}

fn Family.picture_height(self, aspect: F64) -> F64 {
  max(@bounds.height(), @bounds.width() / aspect)
}

// Stands the first of the young with their feet at `places`.
fn arranged(animal: Animal, take young: List<Youngster>, ride: Ride?, places: [Point]) -> Family {
  claim result.young.size == old young.size and identical(result.ride, ride)
  claim every i in places.size..result.young.size { identical(result.young[i], (old young)[i]) }
  claim if is_baby_smallest(old young) { is_baby_smallest(result.young) }

  for i, place in places { young[i].pose.position = place }
  var bounds = animal.anatomy.shape.bounds
  for one in young { bounds = bounds.joined(one.placed_bounds()) }
  Family { young, ride, bounds }
}

// They follow behind the adult, on the same ground.
fn in_file(animal: Animal, walkers: [Youngster]) -> List<Point> {
  adult = animal.anatomy.shape.bounds
  backward = -animal.anatomy.facing()
  rear = point(adult.center().x + backward * adult.width() / 2.0, adult.bottom)
  line_up(walkers, rear, backward, gap * adult.longest_side())
}

// They stand in rows in front of the adult, with each row centered under it.
fn in_rows(animal: Animal, walkers: [Youngster], per_row: Int) -> List<Point> {
  claim result.size == walkers.size

  adult = animal.anatomy.shape.bounds
  backward = -animal.anatomy.facing()
  space = gap * adult.longest_side()
  var places = List<Point>(), ground = adult.bottom
  for row in walkers.chunks(per_row) {
    width = row.sum(one => one.placed_bounds().width() + space) + space
    ground += space + (row.map(one => one.placed_bounds().height()).max() else 0.0)
    places += line_up(
      row,
      point(adult.center().x - backward * width / 2.0, ground),
      backward,
      space,
    )
  }

  places
}

fn line_up(walkers: [Youngster], start: Point, direction: F64, space: F64) -> List<Point> {
  claim result.size == walkers.size

  var places = List<Point>(), used = 0.0
  for one in walkers {
    width = one.placed_bounds().width()
    places.push(start + point(direction * (used + space + width / 2.0), 0.0))
    used += space + width
  }

  places
}
