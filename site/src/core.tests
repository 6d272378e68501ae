// Animals whose thickest part isn't their whole body.
import ./animal { Animal }
import ./beasts { Dial, drawing_of, turned }
import ./geometry { point }
import ./ride { Ride }
import ./sketches { animal_of, oval }

// How many times as long a stick leg is on the baby, before that's made small.
fn leg_ratio(leg: [Point], animal: Animal) -> F64 {
  ends = leg.map(p => animal.lattice.carry(animal.baby, p))
  distance(ends[0], ends[1]) / distance(leg[0], leg[1])
}

// With no `depth`, its body is a single line.
data Bighead {
  faces_left: Bool,
  depth: Dial?,
  length: Dial,
  slope: Dial,
  head_width: Dial,
  head_height: Dial,
  leg_spread: Dial,
}

test "however slim a body is, the tapped head is the head, the legs shrink and the back is the seat" (
  bighead: Bighead,
  tap_angle: Dial,
  tap_reach: Dial,
) {
  set_time_limit(2m)
  forward = if bighead.faces_left { -1.0 } else { 1.0 }
  across = turned(bighead.length, 300.0, 550.0)
  down = bighead.depth.map(depth => turned(depth, 15.0, 150.0)) else 0.0
  slope = turned(bighead.slope, -0.15, 0.15)
  body = oval(0.0, 0.0, across, down).points().map(p => p + point(0.0, slope * p.x))
  legs: List<List<Point>> = [-0.7, -0.35, 0.25, 0.6].map(place => {
    x = forward * across * place
    root = point(x, down * (1.0 - place * place).sqrt() + slope * x)
    [root, point(x * turned(bighead.leg_spread, 1.0, 1.3), down + 380.0)]
  })

  // The head is an oval, whose rim touches the front of the body.
  (wide, tall) = (turned(bighead.head_width, 220.0, 340.0), 250.0)
  up = turned(bighead.head_height, 10.0, 55.0).to_radians()
  center = point(forward * (across + wide * up.cos()), slope * forward * across - tall * up.sin())
  head = oval(center.x, center.y, wide, tall).points()
  animal = animal_of(
    drawing_of(legs + [body, head], center.mix(head[3 * tap_angle], turned(tap_reach, 0.0, 1.0)))
  )

  expect animal.anatomy.kind_at(center) == :head
  expect animal.anatomy.kind_at(point(0.0, 0.0)) == :body
  expect legs.all(leg => animal.anatomy.kind_at(leg[1]) == :leg and leg_ratio(leg, animal) < 0.9)
  ride = Ride.on(animal) else panic("there's no seat")

  // Where the back meets the head is known only to a cell of the grid.
  expect (ride.seat.map(p => p.x.abs()).max() else 0.0)
    < across + animal.anatomy.shape.grid.cell_size
}

test "a mouse or a whale is a round body with a long tail, but a snake is a head with a long body" {
  ball = oval(0.0, 0.0, 240.0, 200.0).points()
  tap = point(150.0, 0.0)
  legs: List<List<Point>> = [-80.0, 80.0].map(x => [point(x, 188.0), point(x, 260.0)])
  mouse = animal_of(
    drawing_of(legs + [ball, [point(-240.0, 0.0), point(-900.0, each(-100.0, 260.0))]], tap)
  )
  whale = animal_of(drawing_of([ball, oval(-440.0, 0.0, 220.0, 50.0).points()], tap))
  snake = animal_of(drawing_of([ball, oval(-840.0, 0.0, 620.0, 50.0).points()], tap))
  expect [mouse, whale, snake].map(it => it.anatomy.kind_at(point(-500.0, 0.0)))
    == [:tail, :tail, :body]
}

test "an ant's legs are legs, whichever of its lumps they're on" {
  legs: List<List<Point>> = [
    [point(500.0, 790.0), point(500.0, 1050.0)],
    [point(990.0, 750.0), point(990.0, 1050.0)],
  ]
  lumps = [
    oval(500.0, 600.0, 250.0, 190.0), oval(990.0, 600.0, 250.0, 150.0),
    oval(1380.0, 560.0, 150.0, 140.0),
  ]
  ant = animal_of(drawing_of(legs + lumps.map(lump => lump.points()), point(1380.0, 560.0)))
  expect legs.map(leg => ant.anatomy.kind_at(leg[1])) == [:leg, :leg]
}

data Lump { length: Dial, depth: Dial, level: Dial }

test "a body of several like lumps is all body, and every leg on it shrinks" (
  lumps: [Lump; 3],
  has_third: Bool,
  faces_left: Bool,
) {
  set_time_limit(2m)
  backward = if faces_left { 1.0 } else { -1.0 }
  var lines: List<List<Point>> = [oval(0.0, 0.0, 140.0, 140.0).points()]
  var legs = List<List<Point>>(), centers = List<Point>(), used = 140.0
  for lump in lumps.first_items(if has_third { 3 } else { 2 }) {
    (across, down) = (turned(lump.length, 190.0, 300.0), turned(lump.depth, 130.0, 190.0))
    center = point(backward * (used + across - 10.0), turned(lump.level, 0.0, 60.0))
    lines.push(oval(center.x, center.y, across, down).points())
    for place in [-0.28, 0.28] {
      root = center + point(across * place, down * 0.96)
      legs.push([root, point(root.x, 520.0)])
    }

    centers.push(center)
    used += 2.0 * across - 10.0
  }

  animal = animal_of(drawing_of(lines + legs, point(0.0, 0.0)))
  expect centers.all(center => animal.anatomy.kind_at(center) == :body)
  expect legs.all(leg => animal.anatomy.kind_at(leg[1]) == :leg and leg_ratio(leg, animal) < 0.9)
}

test "a stick animal's front leg is found under the overhang of a wide head" {
  legs: List<List<Point>> = [210.0, -180.0].map(x => [point(x, -0.15 * x), point(x, 380.0)])
  (head, tap) = (oval(-495.0, -160.0, 340.0, 250.0).points(), point(-495.0, -160.0))
  animal = animal_of(drawing_of(legs + [head, [point(-300.0, 45.0), point(300.0, -45.0)]], tap))
  expect animal.anatomy.kind_at(legs[1][1]) == :leg and leg_ratio(legs[1], animal) < 0.9
}
