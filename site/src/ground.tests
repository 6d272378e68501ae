import test_tabs { css }
import ./beasts { Beast, Dial, line_through, turned }
import ./drawing { Drawing }
import ./examples { Example }
import ./geometry { point }
import ./readings { everyone, family_on, saved_drawing, scenery_in }
import ./sketches {
  box_round, dog, ground, head_of, horse, horse_head, letter, moved, oval, sun, through,
}
import ./sorting { expect_sorted }
import ./steps { open_with, settle, tap_at }

const wavy = through([(200, 1150), (500, 1120), (900, 1145), (1300, 1115), (1800, 1140)])

test "a horse on the ground, under a sun and a name, has the family of the horse alone"
    with test_tabs {
  set_time_limit(2m)
  first = open_with(Drawing { strokes: [horse] })
  tap_at(first, 1410, 340)
  settle()
  alone = family_on(first)

  scenery = [each(ground, wavy), sun, letter]
  sketch = Drawing { strokes: scenery + [horse] }
  tab = open_with(sketch)
  tap_at(tab, 1410, 340)
  settle()
  expect family_on(tab) == alone and everyone.all(who => tab.count(css("{who} .stroke")) == 1)
  expect scenery_in(tab) == scenery.map(line => line.points())
  tab.click("Parts")
  expect tab.texts(css(".legend li")).has("4 legs") and tab.texts(css(".legend li")).has("tail")
  tab.click("Undo")
  expect saved_drawing(tab) == sketch and tab.count(css(".relative")) == 0
}

test "a head and legs that miss the body stay, and only the ground goes" with test_tabs {
  floor = through([(300, 1080), (1800, 1080)])
  tab = open_with(Drawing { strokes: dog().strokes + [floor] })
  tap_at(tab, 1430, 460)
  expect scenery_in(tab) == [floor.points()]
    and everyone.all(who => tab.count(css("{who} .stroke")) == 6)
  tab.click("Parts")
  expect tab.texts(css(".legend li")).has("4 legs")
}

const dome = oval(900.0, 900.0, 400.0, -350.0, share: 0.5)
const dome_head = oval(1380.0, 700.0, 130.0, 130.0)

test "a belly that closes the body isn't ground, however long it is and whatever is on the shell" {
  belly = each(through([(470, 900), (1330, 900)]), through([(100, 900), (1900, 900)]))
  pattern = each(
    List<Stroke>(),
    [700.0, 900.0, 1100.0].map(x => oval(x, 740.0, 70.0, 70.0)),
    [650, 800, 950, 1100].map(x => through([(x, 600), (x, 900)])),
  )
  beneath = each(List<Stroke>(), [through([(0, 940), (2000, 940)])])
  expect_sorted([dome, belly, dome_head] + pattern, beneath, point(1380.0, 700.0))
}

test "nor is a belly that's drawn in several goes" {
  stops: List<List<Int>> = [[470, 900, 1330], [200, 700, 1000, 1800], [480, 700, 920, 1140, 1400]]
  (xs, overlap) = (each(stops), each(-10, 50))
  belly =
    List.filled_by(xs.size - 1, i => through([(xs[i] - overlap, 900), (xs[i + 1] + overlap, 900)]))
  expect_sorted([dome, dome_head] + belly, [], point(1380.0, 700.0))
}

test "nor is a line whose ends both join the animal" {
  belly = through([(470, 900), (1330, 900)])
  expect_sorted(
    [dome, through([(560, 720), (1240, 720)]), belly, dome_head],
    [],
    point(1380.0, 700.0),
  )
}

test "a horse's ground may miss its feet, cross them, slope, wobble or be drawn in several goes" {
  grass = through(List.filled_by(41, i => (200 + 40 * i, 1160 - 70 * (i % 2))))
  grounds: List<List<Stroke>> = [
    [moved(ground, 0.0, -150.0)],
    [moved(ground, 0.0, 25.0)],
    [moved(ground, 0.0, 200.0)],
    [through([(1320, 1130), (450, 1130)])],
    [through([(100, 1260), (1900, 1020)])],
    [through([(0, 1400), (500, 1140), (1250, 1130), (1900, 1400)])],
    [grass],
    [ground]
      + List.filled_by(40, i => through([(37 * i, 1140 + 23 * i % 60), (37 * i + 250, 1150)])),
    [ground, wavy, moved(ground, 30.0, 40.0)],
    [through([(200, 1130), (1800, 1130), (220, 1160), (1780, 1180)])],
    [
      through([(200, 1130), (560, 1130)]),
      through([(580, 1135), (1270, 1125)]),
      through([(1260, 1130), (1800, 1130)]),
    ],
  ]
  expect_sorted([horse], each(grounds), horse_head.point())
}

test "what else stands on the ground, or hangs under it, goes with it" {
  tree = [through([(1850, 1130), (1850, 700)]), oval(1850.0, 580.0, 120.0, 120.0)]
  cat = Example.cat.drawing().outline().map(line => moved(line, -700.0, 575.0, scale: 0.5))
  name = [moved(letter, -980.0, 1060.0), oval(900.0, 1230.0, 50.0, 60.0)]
  expect_sorted(
    [horse],
    [through([(-600, 1130), (2000, 1130)])] + tree + cat + name,
    horse_head.point(),
  )
}

test "a letter that nearly touches a hoof stays with the horse, but the ground between them goes" {
  expect_sorted([horse, oval(1000.0, 1230.0, 50.0, 60.0)], [ground], horse_head.point())
}

test "a stick body isn't ground, and it can stand on one" {
  neck = each(0, 400)
  animal = [
    oval(1300.0, F64(550 - neck), 150.0, 150.0),
    through([(1300, 700 - neck), (1300, 700)]),
    through([(500, 700), (1340, 700)]),
  ] + [520, 680, 1050, 1200].map(x => through([(x, 700), (x, 950)]))
  beneath =
    each(List<Stroke>(), [through([(200, 950), (1800, 950)])], [through([(400, 950), (1350, 950)])])
  expect_sorted(animal, beneath, point(1300.0, F64(550 - neck)))
}

test "nor is a flat body under a head, a tail along the floor, or a flat foot" {
  head = oval(1200.0, 500.0, 150.0, 150.0)
  rest: List<List<Stroke>> = [
    [oval(900.0, 760.0, 550.0, 120.0)],
    [oval(900.0, 760.0, 550.0, -120.0, share: 0.5), oval(900.0, 760.0, 550.0, 120.0, share: 0.5)],
    [oval(900.0, 700.0, 300.0, 200.0), through([(700, 850), (400, 900), (100, 880)])],
    [through([(1200, 650), (1200, 900)]), through([(1120, 900), (1300, 900)])],
  ]
  expect_sorted([head] + each(rest), [], point(1200.0, 500.0))
}

test "a tail or a snout that droops to the ground doesn't make that part of the body" {
  legs = [920, 1080].map(x => through([(x, 788), (x, 860)]))
  mouse = legs + [oval(1000.0, 600.0, 240.0, 200.0), through([(760, 600), (100, 860)])]
  expect_sorted(mouse, [through([(0, 860), (1600, 860)])], point(1150.0, 600.0))

  beast = Beast {
    size: 0,
    body_length: 0,
    body_height: 0,
    leg_length: 0,
    leg_spread: 5,
    head_size: 2,
    head_height: 0,
    snout_length: 17,
    snout_droop: 20,
    tail: 0,
  }

  drawing = beast.figure().drawing
  expect_sorted(drawing.strokes, [through([(756, 715), (1205, 715)])], head_of(drawing))
}

test "a long, flat body is known to be the animal's before the ground under it is judged" {
  beast = Beast {
    size: 17,
    body_length: 16,
    body_height: 0,
    leg_length: 0,
    leg_width: 17,
    leg_spread: 1,
    head_size: 0,
    head_height: 0,
    neck: 2,
    snout_length: 0,
  }

  drawing = beast.figure().drawing
  expect_sorted(drawing.strokes, [through([(270, 1244), (1730, 1244)])], head_of(drawing))

  slug = [oval(1500.0, 700.0, 150.0, 150.0), oval(850.0, 730.0, 520.0, 120.0)]
  expect_sorted(slug, [through([(200, 855), (1300, 855)])], point(1500.0, 700.0))
}

test "a small dome needs its belly, even beside a larger head" {
  animal = [
    oval(900.0, 900.0, 250.0, -250.0, share: 0.5),
    oval(1300.0, 680.0, 200.0, 200.0),
    through([(400, 900), (1700, 900)]),
  ]
  expect_sorted(animal, [], point(1300.0, 680.0))
}

test "each ready-made animal is parted from a ground" {
  drawing = each(Example.all).drawing()
  box = box_round(drawing.outline())
  y = box.bottom + each(-30.0, 0.0, 40.0)
  floor = line_through([point(box.left - 100.0, y), point(box.right + 100.0, y)])
  expect_sorted(drawing.outline(), [floor], head_of(drawing))
}

test "so is any beast" (beast: Beast, left: Dial, right: Dial, left_drop: Dial, right_drop: Dial) {
  set_time_limit(2m)
  figure = beast.figure()
  box = box_round(figure.drawing.strokes)
  feet = box_round(figure.legs.map(leg => line_through([leg.tip])))
  floor = line_through([
    point(feet.left - turned(left, 120.0, 900.0), box.bottom + turned(left_drop, -40.0, 60.0)),
    point(feet.right + turned(right, 120.0, 900.0), box.bottom + turned(right_drop, -40.0, 60.0)),
  ])
  expect_sorted(figure.drawing.strokes, [floor], head_of(figure.drawing))
}
