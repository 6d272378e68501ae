// Whatever a child scribbles, the page has to make a family of it, or wait for more.
import ./arrival { arriving }
import ./drawing { Drawing, Stroke }
import ./examples { Example }
import ./family { Family }
import ./lattice { magnification }
import ./likeness { carry_strokes, pin_strokes }
import ./net { Spot }
import ./silhouette { Silhouette }
import ./sketches { anatomy_of, oval, through }
import ./stride { Stride }

type Doodle = blob(x: u8, y: u8, across: u8, down: u8) | zigzag(corners: [(u8, u8); 4])

fn Doodle.stroke(self) -> Stroke {
  match self {
    :blob(x, y, across, down) =>
      oval(F64(x) * 6.0, F64(y) * 4.0, F64(across) * 2.0 + 20.0, F64(down) * 2.0 + 20.0)
    :zigzag(corners) => through(corners.map(((x, y)) => (Int(x) * 6, Int(y) * 4)))
  }
}

// The head is tapped somewhere along the outline.
fn animal_from(doodles: [Doodle], tap: u8) -> Animal? {
  strokes = doodles.map(doodle => doodle.stroke())
  dots = strokes.flat_map(stroke => stroke.dots)
  drawing = Drawing { strokes, head: dots[Int(tap) * dots.size / 256] }
  if Silhouette.of(strokes) is none { return none }
  Animal.of(anatomy_of(drawing))
}

test "any scribble with a body gets a family, whose baby has a larger head" (
  doodles: [Doodle; 3],
  tap: u8,
) {
  set_time_limit(5m)
  animal = animal_from(doodles, tap) else return
  family = Family.of(animal, 2, 1.5)
  expect family.bounds.width().is_finite() and family.bounds.height().is_finite()
  expect arriving(animal, family, 1, 1.5).pose.position.is_finite()
  expect magnification(animal.baby, [animal.lattice.pin(animal.anatomy.head.center)]) > 1.1
}

test "a head that's only the corner of a zigzag grows too" {
  doodles = [
    Doodle.blob(93, 0, 170, 176),
    :zigzag([(30, 166), (109, 0), (67, 95), (30, 60)]),
    :blob(36, 11, 0, 224),
  ]
  animal = animal_from(doodles, 124) else panic("there's no body")
  expect magnification(animal.baby, [animal.lattice.pin(animal.anatomy.head.center)]) > 1.4
}

test "so does a head that's tiny beside the whole drawing" {
  doodles = [
    Doodle.blob(97, 0, 2, 233),
    :blob(248, 0, 125, 1),
    :zigzag([(1, 169), (125, 81), (26, 123), (29, 144)]),
  ]
  animal = animal_from(doodles, 53) else panic("there's no body")
  expect magnification(animal.baby, [animal.lattice.pin(animal.anatomy.head.center)]) > 1.2
}

fn side(from: Spot, to: Spot, p: Spot) -> Int {
  ((to.x - from.x) * (p.y - from.y) - (to.y - from.y) * (p.x - from.x)).clamp(-1, 1)
}

fn count_crossings(first: [Spot], second: [Spot]) -> Int {
  var count = 0
  for i in 1..first.size {
    for j in 1..second.size {
      (a, b, c, d) = (first[i - 1], first[i], second[j - 1], second[j])
      if (side(a, b, c) > 0) != (side(a, b, d) > 0) and (side(c, d, a) > 0) != (side(c, d, b) > 0) {
        count += 1
      }
    }
  }

  count
}

// How many times each stroke crosses each earlier one.
fn crossings(strokes: [Stroke], animal: Animal, net: Net) -> List<Int> {
  lines = carry_strokes(pin_strokes(strokes, animal.lattice), net)
  List
    .filled_by(
      lines.size,
      i => lines[..i].map(earlier => count_crossings(lines[i].spots, earlier.spots)),
    )
    .flatten()
}

test "lines cross on the young just where they do on the adult, even in mid-stride" {
  drawing = each(Example.all).drawing()
  animal = Animal.of(anatomy_of(drawing))

  // These long straight lines go over the head, the legs and the air between them.
  stripes = [
    through([(11, 1003), (1990, 977)], tip: :crayon),
    through([(603, 21), (1207, 1240)], tip: :crayon),
    through([(1911, 103), (307, 1109)], tip: :crayon),
  ]
  strokes = drawing.outline().first_items(1).list() + stripes.list()
  on_adult = crossings(strokes, animal, animal.adult)
  expect on_adult.sum() >= 7

  striding = Stride.of(animal).for_young(animal.adult, animal.baby, 1.0).forth
  for net in [animal.net_at(0.5), animal.baby, striding] {
    expect crossings(strokes, animal, net) == on_adult
  }
}
