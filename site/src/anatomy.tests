import ./beasts { Dial, drawing_of, turned }
import ./drawing { Dot, Drawing }
import ./examples { Example }
import ./sketches { anatomy_of, oval, through }

fn limbs(anatomy: Anatomy) -> Text {
  anatomy.parts[2..]
    .map(part => part.kind)
    .sorted_by(kind => Int(kind))
    .map(kind => "{kind.name}")
    .join(" ")
}

test "each example has the limbs that a person would see" {
  expect limbs(anatomy_of(Example.anteater.drawing())) == "snout ear leg leg leg leg tail"
  expect limbs(anatomy_of(Example.giraffe.drawing())) == "neck snout ear ear leg leg leg leg tail"
  expect limbs(anatomy_of(Example.elephant.drawing())) == "snout leg leg leg leg tail"
  expect limbs(anatomy_of(Example.dinosaur.drawing())) == "neck snout leg leg tail"
  expect limbs(anatomy_of(Example.cat.drawing())) == "ear ear leg leg leg leg tail"
}

test "the anteater's parts are where they were drawn" {
  anteater = anatomy_of(Example.anteater.drawing())
  places = [(1000.0, 600.0), (1600.0, 600.0), (1850.0, 700.0), (730.0, 980.0), (300.0, 600.0)]
  expect places.map(((x, y)) => anteater.kind_at(point(x, y)))
    == [:body, :head, :snout, :leg, :tail]
  expect anteater.facing() == 1.0
  expect anatomy_of(Example.elephant.drawing()).facing() == -1.0
}

test "a tap on the snout, the ear or the cheek finds the same head" {
  (x, y) = each((1900, 740), (1530, 430), (1600, 660))
  anteater = anatomy_of(Drawing { ..Example.anteater.drawing(), head: Dot { x, y } })
  expect anteater.kind_at(point(1570.0, 590.0)) == :head
  expect anteater.kind_at(point(1100.0, 600.0)) == :body
}

test "a tap on empty paper finds no head" {
  shape = Silhouette.of(Example.anteater.drawing().outline(), none) else panic("there's no body")
  expect Anatomy.find(shape, point(1750.0, 950.0)) is none
}

test "a head that's larger than the body, or not joined to it, is still the head" {
  body = oval(1000.0, 800.0, 200.0, 150.0)
  head = oval(1000.0, each(400.0, 300.0), 280.0, 260.0)
  teddy = anatomy_of(Drawing { strokes: [body, head], head: Dot { x: 1100, y: 350 } })
  expect teddy.kind_at(point(900.0, 300.0)) == :head
    and teddy.kind_at(point(1000.0, 820.0)) == :body
}

test "a ball has a head on the side that was tapped" {
  ball =
    anatomy_of(Drawing { strokes: [oval(0.0, 0.0, 400.0, 400.0)], head: Dot { x: -250, y: 0 } })
  expect ball.kind_at(point(-300.0, 0.0)) == :head and ball.kind_at(point(100.0, 0.0)) == :body
}

test "a fish's fin is neither a leg nor a tail" {
  fin = through([(-100, -215), (-120, -400), (100, -215)])
  tail = through([(-500, 0), (-750, -200), (-750, 200), (-500, 0)])
  fish = Drawing { strokes: [oval(0.0, 0.0, 500.0, 220.0), fin, tail], head: Dot { x: 380, y: 0 } }
  expect limbs(anatomy_of(fish)) == "tail crest"
}

test "a tap on a horn that's only a line finds the head under it" {
  horned = [
    oval(0.0, 0.0, 400.0, 250.0),
    oval(500.0, -250.0, 150.0, 150.0),
    through([(500, -400), (500, -520)]),
  ]
  unicorn = anatomy_of(Drawing { strokes: horned.list(), head: Dot { x: 500, y: -480 } })
  expect unicorn.head.radius.is_near(150.0, 15.0)
}

test "a head that's only lines is as large as a head should be" {
  sticks = [oval(0.0, 0.0, 400.0, 250.0), through([(350, -120), (700, -600), (850, -560)])]
  beast = anatomy_of(Drawing { strokes: sticks.list(), head: Dot { x: 750, y: -590 } })
  expect beast.kind_at(point(830.0, -565.0)) == :head
    and beast.kind_at(point(500.0, -325.0)) == :neck
}

test "a ball that's tapped on its very edge has its head inside it" {
  ball =
    anatomy_of(Drawing { strokes: [oval(0.0, 0.0, 400.0, 400.0)], head: Dot { x: -400, y: 0 } })
  expect ball.head.center.x.is_near(-240.0, 15.0)
}

test "a front leg that's right under the head is a leg, and not a neck" {
  outline = [
    oval(0.0, 0.0, 400.0, 200.0),
    oval(500.0, 0.0, 170.0, 170.0),
    through([(340, 105), (330, 170), (420, 260), (430, 600)]),
  ]
  expect limbs(anatomy_of(Drawing { strokes: outline.list(), head: Dot { x: 520, y: 0 } })) == "leg"
}

// A tail of width 0 is a stick. `clearance` is how far above the hind feet it ends.
data HangingTail { joint: Dial, swing: Dial, width: Dial, clearance: Dial }

// Its feet are on ground that slopes as its body does.
data Horse {
  faces_left: Bool = false,
  slope: Dial = 10,
  length: Dial = 10,
  leg_length: Dial = 10,
  hind_place: Dial = 0,
  has_four_legs: Bool = true,
  tail: HangingTail? = none,
}

fn Horse.on_paper(self, p: Point) -> Point {
  point(if @faces_left { -p.x } else { p.x }, p.y + p.x * turned(@slope, -0.2, 0.2))
}

fn expect_true_names(horse: Horse) {
  (across, down) = (turned(horse.length, 330.0, 480.0), 180.0)
  leg_length = turned(horse.leg_length, 260.0, 420.0)
  ground = down + leg_length
  head = point(across + 70.0, -170.0)
  var lines: List<List<Point>> = [
    oval(0.0, 0.0, across, down).points(),
    oval(head.x, head.y, 140.0, 140.0).points(),
  ]

  // With no tail in its way, the hind leg may be under the rump.
  hind = turned(horse.hind_place, -0.55, if horse.tail is none { -0.9 } else { -0.65 })
  var places: List<F64> = [hind, 0.6]
  if horse.has_four_legs { places += [hind + 0.3, 0.3] }
  var ends = List<(Point, Kind)>()
  for place in places {
    foot = point(across * place, ground)
    lines.push([point(foot.x, down * (1.0 - place * place).sqrt()), foot])
    ends.push((foot, :leg))
  }

  if horse.tail is some(tail) {
    rim = [-15.0, 0.0]
      .map(above => (turned(tail.joint, 0.0, 30.0) + above).to_radians())
      .map(angle => point(-across * angle.cos(), down * angle.sin()))
    bend = rim[1] + point(-turned(tail.swing, 40.0, 110.0), 70.0)
    downhill = horse.on_paper(point(across * hind - bend.x, 0.0)).y
    tip = point(bend.x - 15.0, ground + downhill - leg_length * turned(tail.clearance, 0.45, 0.7))
    lines.push([rim[1], bend, tip])
    width = point(turned(tail.width, 0.0, 70.0), 0.0)
    if tail.width > 0 { lines.push([rim[0], bend - width, tip - width, tip]) }
    ends.push((tip, :tail))
  }

  anatomy = anatomy_of(
    drawing_of(lines.map(line => line.map(p => horse.on_paper(p))), horse.on_paper(head))
  )

  expect ends.map(((end, _)) => anatomy.kind_at(horse.on_paper(end))) == ends.map(end => end.1)
}

test "on any slope, what a horse stands on is a leg, and what hangs from its rump is a tail" (
  horse: Horse,
) {
  set_time_limit(2m)
  expect_true_names(horse)
}

test "a tail that hangs from a high rump is no crest" {
  tail = HangingTail { joint: 0, swing: 4, width: 0, clearance: 0 }
  expect_true_names(Horse { slope: 20, length: 20, leg_length: 0, tail })
}

test "a lifted hind leg is a leg under the belly, but at the very rump it's taken for a tail" {
  (x, kind) = each((-280, Kind.leg), (-370, Kind.tail))
  standing = [-180, 180].map(place => through([(place, 160), (place, 500)]))
  strokes = standing.list() + [
    oval(0.0, 0.0, 400.0, 180.0),
    oval(470.0, -170.0, 140.0, 140.0),
    through([(x, 60), (x, 330)]),
  ]
  dog = anatomy_of(Drawing { strokes, head: Dot { x: 470, y: -170 } })
  expect dog.kind_at(point(F64(x), 330.0)) == kind
}
