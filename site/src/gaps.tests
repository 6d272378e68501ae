// Which spaces get a coat: those behind a gap in the outline, and not the open air.
import test_tabs { css }
import ./anatomy { Anatomy }
import ./animal { Animal }
import ./baby_size { BabySize }
import ./drawing { Drawing, Stroke }
import ./geometry { point }
import ./ride { Ride }
import ./sketches {
  anatomy_of, count_of, dog_body, dog_head, dog_legs, encloses, oval, tapped_at, through,
}
import ./steps { adult, draw, open_with, path_borders, settle, tap_at }

const cat: List<Stroke> = [oval(900.0, 700.0, 380.0, 190.0), oval(1330.0, 480.0, 170.0, 170.0)]
  + [680, 800, 1000, 1120].map(x => through([(x, 865), (x, 1100)]))

fn dog_of(lines: [Stroke]) -> Anatomy { anatomy_of(tapped_at(lines, point(1430.0, 460.0))) }

fn has_coat(anatomy: Anatomy, x: F64, y: F64) -> Bool {
  encloses(anatomy.shape.borders(_ => true), point(x, y))
}

test "the sky under a tail that curls over the back has no coat, and the baby sits on the back" {
  (tail, sky) = each(
    (through([(640, 560), (600, 380), (700, 260), (1000, 250)]), point(800.0, 400.0)),
    (through([(560, 620), (450, 450), (500, 280), (700, 200), (830, 240)]), point(650.0, 380.0)),
  )
  anatomy = anatomy_of(tapped_at(cat + [tail], point(1330.0, 480.0)))
  expect not has_coat(anatomy, sky.x, sky.y) and not has_coat(anatomy, 1000.0, 380.0)
  for size in BabySize.all {
    ride = Ride.sized(Animal.of(anatomy), size) else panic("there's no seat")
    expect distance(ride.pose.position, point(900.0, 515.0)) < 30.0
  }
}

test "a hanging tail isn't joined to the hind leg" {
  tail = through([(550, 600), (380, 700), (340, 900), (450, 1060)])
  dog = dog_of([dog_body, dog_head, tail] + dog_legs)
  expect not has_coat(dog, 480.0, 880.0)
  expect (count_of(:leg, dog), count_of(:tail, dog)) == (4, 1)
}

test "nor is one that the pen adds after the head tap" with test_tabs {
  tab = open_with(Drawing { strokes: cat })
  tap_at(tab, 1330, 480)
  settle()
  tab.click("Pen")
  draw(tab, [(530, 740), (400, 850), (380, 1000), (460, 1080)])
  coat = path_borders(tab, "{adult} .coat")
  expect encloses(coat, point(900.0, 700.0)) and not encloses(coat, point(530.0, 940.0))
  tab.click("Parts")
  expect tab.texts(css(".legend li")).has("4 legs") and tab.texts(css(".legend li")).has("tail")
}

test "stick legs that slant aren't webbed" {
  hips_and_feet = each(
    [(650, 590), (740, 800), (1060, 1000), (1150, 1210)],
    [(700, 580), (700, 820), (1100, 980), (1100, 1220)],
  )
  legs = hips_and_feet.map(((hip, foot)) => through([(hip, 800), (foot, 1080)]))
  dog = dog_of([dog_body, dog_head] + legs)
  expect not has_coat(dog, 900.0, 950.0) and count_of(:leg, dog) == 4
}

const open_body =
  through([(550, 580), (550, 480), (1250, 480), (1250, 800), (550, 800), (550, 700)])

// It lacks the 40 degrees that face right.
const open_head = through(List.filled_by(33, i => {
  angle = F64(20 + 10 * i).to_radians()
  (1430 + (150.0 * angle.cos()).to_int_clamped(), 460 + (150.0 * angle.sin()).to_int_clamped())
}))

test "a body and a head that each have a gap get their coat" {
  dog = dog_of([open_body, open_head] + dog_legs)
  expect has_coat(dog, 900.0, 640.0) and has_coat(dog, 1430.0, 460.0)
  expect not has_coat(dog, 900.0, 950.0)
  expect dog.parts.map(part => part.kind) == [:body, :head, :leg, :leg, :leg, :leg]
}
