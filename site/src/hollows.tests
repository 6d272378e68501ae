// Which spaces get a coat: those behind a gap in the outline, and not the open air.
import test_tabs { css }
import ./anatomy { Anatomy }
import ./animal { Animal }
import ./baby_size { BabySize }
import ./beasts { Dial, heading, line_through, turned }
import ./borders { borders_of }
import ./drawing { Dot, Drawing, Stroke }
import ./examples { Example }
import ./geometry { mean, nearest_on_line, points_along }
import ./readings { adult, path_borders }
import ./resize { sized_ride }
import ./sketches {
  anatomy_of, count_of, dog_body, dog_head, dog_legs, encloses, oval, tapped_at, through,
}
import ./steps { draw, open_with, settle, tap_at }

const cat: List<Stroke> = [oval(900.0, 700.0, 380.0, 190.0), oval(1330.0, 480.0, 170.0, 170.0)]
  + [680, 800, 1000, 1120].map(x => through([(x, 865), (x, 1100)]))

fn dog_of(lines: [Stroke]) -> Anatomy { anatomy_of(tapped_at(lines, point(1430.0, 460.0))) }

fn has_coat(anatomy: Anatomy, x: F64, y: F64) -> Bool {
  encloses(borders_of(anatomy.shape), point(x, y))
}

test "the sky under a tail that curls over the back has no coat, and the baby sits on the back" {
  (tail, sky) = each(
    (through([(640, 560), (600, 380), (700, 260), (1000, 250)]), point(800.0, 400.0)),
    (through([(560, 620), (450, 450), (500, 280), (700, 200), (830, 240)]), point(650.0, 380.0)),
  )
  anatomy = anatomy_of(tapped_at(cat + [tail], point(1330.0, 480.0)))
  expect not has_coat(anatomy, sky.x, sky.y) and not has_coat(anatomy, 1000.0, 380.0)
  for size in BabySize.all {
    ride = sized_ride(Animal.of(anatomy), size) else panic("there's no seat")
    expect distance(ride.pose.position, point(900.0, 515.0)) < 30.0
  }
}

test "a hanging tail isn't joined to the hind leg" {
  tail = through([(550, 600), (380, 700), (340, 900), (450, 1060)])
  dog = dog_of([dog_body, dog_head, tail] + dog_legs)
  expect not has_coat(dog, 480.0, 880.0)
  expect (count_of(:leg, dog), count_of(:tail, dog)) == (4, 1)
}

test "nor is one that the pen adds after the head tap" with test_tabs {
  tab = open_with(Drawing { strokes: cat })
  tap_at(tab, 1330, 480)
  settle()
  tab.click("Pen")
  draw(tab, [(530, 740), (400, 850), (380, 1000), (460, 1080)])
  coat = path_borders(tab, "{adult} .coat")
  expect encloses(coat, point(900.0, 700.0)) and not encloses(coat, point(530.0, 940.0))
  tab.click("Parts")
  expect tab.texts(css(".legend li")).has("4 legs") and tab.texts(css(".legend li")).has("tail")
}

test "stick legs that slant aren't webbed" {
  hips_and_feet = each(
    [(650, 590), (740, 800), (1060, 1000), (1150, 1210)],
    [(700, 580), (700, 820), (1100, 980), (1100, 1220)],
  )
  legs = hips_and_feet.map(((hip, foot)) => through([(hip, 800), (foot, 1080)]))
  dog = dog_of([dog_body, dog_head] + legs)
  expect not has_coat(dog, 900.0, 950.0) and count_of(:leg, dog) == 4
}

const open_body =
  through([(550, 580), (550, 480), (1250, 480), (1250, 800), (550, 800), (550, 700)])

// It lacks the 40 degrees that face right.
const open_head = through(List.filled_by(33, i => {
  angle = F64(20 + 10 * i).to_radians()
  (1430 + (150.0 * angle.cos()).to_int_clamped(), 460 + (150.0 * angle.sin()).to_int_clamped())
}))

test "a body and a head that each have a gap get their coat" {
  dog = dog_of([open_body, open_head] + dog_legs)
  expect has_coat(dog, 900.0, 640.0) and has_coat(dog, 1430.0, 460.0)
  expect not has_coat(dog, 900.0, 950.0)
  expect dog.parts.map(part => part.kind) == [:body, :head, :leg, :leg, :leg, :leg]
}

test "a gap's own space is filled, and not the air beside it or behind a tail" {
  tail = through([(550, 520), (380, 700), (340, 900), (450, 1060)])
  dog = dog_of([open_body, open_head, tail] + dog_legs)
  expect has_coat(dog, 900.0, 640.0) and has_coat(dog, 1430.0, 460.0)
  expect not has_coat(dog, 480.0, 880.0)
}

test "a large closed head, fat legs or a bushy tail don't stand in for a body that has a gap" {
  head = oval(1500.0, 400.0, 280.0, 250.0)
  legs =
    [600, 760, 960, 1120].map(x => through([(x, 800), (x, 1150), (x + 90, 1150), (x + 90, 800)]))
  dog = dog_of([open_body, head, oval(450.0, 350.0, 120.0, 180.0)] + legs)
  expect has_coat(dog, 900.0, 640.0)
}

test "the Cat's legs aren't webbed when its body is rubbed out and drawn again" {
  drawing = Example.cat.drawing()
  body = oval(920.0, 690.0, 370.0, 190.0)
  redrawn = Drawing { ..drawing, strokes: drawing.strokes[1..].list() }.adding(body)
  expect count_of(:leg, anatomy_of(redrawn)) == 4
}

test "a stick animal's slanting legs and curled tail aren't taken for a body" {
  tail = each(
    through([(500, 600), (330, 700), (290, 880), (380, 1000)]),
    through([(500, 600), (400, 480), (430, 340), (570, 300), (690, 390)]),
  )
  legs = [(600, 540), (690, 750), (1100, 1040), (1190, 1250)].map(((hip, foot)) => through([
    (hip, 600),
    (foot, 1000),
  ]))
  stick = dog_of([dog_head, through([(500, 600), (1350, 600)]), tail] + legs)
  expect wrongly_coated(stick, [dog_head.points()]) == []
}

test "the Head tool finds a head that has a gap, after a tap on the wrong end" with test_tabs {
  tab = open_with(tapped_at([dog_body, open_head] + dog_legs, point(650.0, 640.0)))
  tab.click("Head")
  tap_at(tab, 1430, 460)
  expect encloses(path_borders(tab, "{adult} .coat"), point(1430.0, 460.0))
}

// A tail, a leg or a horn that's a single line. It turns by `curl` over its whole length.
data Sprout { place: Dial, slant: Dial, curl: Dial, length: Dial }

const limb_spacing = 80.0

fn is_clear_of(lines: [List<Point>], p: Point, by: F64) -> Bool {
  lines.all(line => nearest_on_line(p, line) is some(near) and distance(near, p) > by)
}

// It grows out of the first of `others`. It stops before it could seem to touch any of them, so it
// never shuts anything in.
fn grown(root: Point, degrees: F64, curl: F64, length: F64, others: [List<Point>]) -> List<Point> {
  var line: List<Point> = [root]
  for step in 0..30 {
    next = line[step] + heading(degrees + curl * F64(step) / 30.0) * (length / 30.0)
    by = min(distance(next, root) / 2.0, limb_spacing)
    if not is_clear_of(others[..1], next, by) or not is_clear_of(others[1..], next, limb_spacing) {
      break
    }

    line.push(next)
  }

  line
}

// The middles of the cells that have a coat and shouldn't, or that should and haven't. Those that
// are on a line may go either way.
fn wrongly_coated(anatomy: Anatomy, flesh: [List<Point>]) -> List<Point> {
  (shape, grid) = (anatomy.shape, anatomy.shape.grid)
  List
    .filled_by(grid.count() / 7, i => grid.center(7 * i))
    .filter(p => shape.covers(p) != flesh.any(rim => encloses([rim], p)))
    .filter(p => is_clear_of(shape.lines + flesh, p, 4.0 * grid.cell_size))
}

data Gap { place: Dial, width: Dial }

// A closed line, less a stretch that's from 40 to `widest` long.
fn with_gap(rim: [Point], gap: Gap?, widest: F64) -> List<Point> {
  Gap { place, width } = gap else return rim.list()
  turned_round = rim[3 * place..].list() + rim[..3 * place].list()
  var line = points_along(turned_round, 10.0)
  while distance(line[0], line[line.size - 1]) < turned(width, 40.0, widest) { _ = line.pop() }
  line
}

data Pet {
  faces_left: Bool,
  length: Dial,
  depth: Dial,
  head_size: Dial,
  body_gap: Gap?,
  head_gap: Gap?,
  has_eye: Bool,
  legs: [Sprout; 4],
  tail: Sprout,
}

// Its drawing, and the rims of its body and its head, which are its first two strokes.
fn drawn(pet: Pet) -> (Drawing, List<List<Point>>) {
  (across, down) = (turned(pet.length, 330.0, 480.0), turned(pet.depth, 150.0, 230.0))
  radius = turned(pet.head_size, 110.0, 260.0)
  center = point(across + radius * 0.9, -radius * 0.6)
  flesh = [oval(0.0, 0.0, across, down).points(), oval(center.x, center.y, radius, radius).points()]
  var limbs = List<List<Point>>()
  for i, leg in pet.legs {
    degrees = turned(leg.slant, 65.0, 115.0)
    hip = flesh[0][[21, 18, 12, 9][i]]
    length = turned(leg.length, 200.0, 450.0)
    limbs.push(grown(hip, degrees, turned(leg.curl, -20.0, 20.0), length, flesh + limbs))
  }

  // If the body has a gap, a curl that's about as large may be taken for it.
  longest_tail = if pet.body_gap is none { 1000.0 } else { 550.0 }
  limbs.push(
    grown(
      flesh[0][27 + pet.tail.place / 2],
      turned(pet.tail.slant, 170.0, 230.0),
      turned(pet.tail.curl, -200.0, 240.0),
      turned(pet.tail.length, 400.0, longest_tail),
      flesh + limbs,
    )
  )

  rims = [with_gap(flesh[0], pet.body_gap, down), with_gap(flesh[1], pet.head_gap, radius)]
  var lines = rims + limbs
  if pet.has_eye { lines.push(oval(center.x, center.y, 25.0, 25.0).points()) }
  facing = point(if pet.faces_left { -1.0 } else { 1.0 }, 1.0)
  strokes = lines.map(line => line_through(line.map(p => p * facing)))
  (Drawing { strokes, head: Dot.near(center * facing) }, flesh.map(rim => rim.map(p => p * facing)))
}

test "a body and a head have a coat, gaps or no gaps, and the air round their limbs has none" (
  pet: Pet,
) {
  set_time_limit(2m)
  (drawing, flesh) = drawn(pet)
  anatomy = anatomy_of(drawing)

  // Nobody drew the edge at a gap, so it may be a little further in or out.
  gaps = anatomy.shape.lines[..2].map(line => (line[0], line[line.size - 1]))
  wrong = wrongly_coated(anatomy, flesh).filter(p => {
    gaps.all(((from, to)) => distance(p, from.mix(to, 0.5)) > distance(from, to))
  })

  expect wrong.filter(p => not anatomy.shape.covers(p)) == []

  // A wide gap may lead to two limbs whose tips are closer, and that looks just like one fat limb.
  if distance(gaps[0].0, gaps[0].1) < limb_spacing { expect wrong == [] }
}

test "a line that sprouts from a whole animal gives it no more coat, before the tap or after" (
  example: Example,
  sprout: Sprout,
  is_addition: Bool,
) {
  set_time_limit(2m)
  drawing = example.drawing()
  shape = anatomy_of(drawing).shape
  rim = shape.lines[0]
  at = (sprout.place + 1) * rim.size / 22
  outward = rim[at] - mean(rim)
  line = grown(
    rim[at],
    outward.y.atan2(outward.x).to_degrees() + turned(sprout.slant, -40.0, 40.0),
    turned(sprout.curl, -240.0, 240.0),
    turned(sprout.length, 400.0, 1000.0),
    shape.lines,
  )

  strokes = drawing.strokes + [Stroke { ..line_through(line), is_addition }]
  expect wrongly_coated(anatomy_of(Drawing { ..drawing, strokes }), borders_of(shape)) == []
}
