// These read the family back from the page, and hold it to the rules.
import test_tabs { BrowserTab, css, wait }
import ./drawing { Dot, Drawing }
import ./examples { Example }
import ./geometry { distance, nearest_on_line }
import ./readings { adult, baby, everyone, path_borders, path_points, placed, stage }
import ./sketches { beast_with_back, encloses, horse, horse_head, level_beast, oval, through }
import ./steps { drag_through, draw, open_beast, open_with, tap_at }

with test_tabs

// Goes round one of a relative's paths, before the relative is scaled and put in its place.
fn own_box(tab: BrowserTab, relative: Str, selector: Str) -> Rect {
  points = path_points(tab, "{relative} {selector}")
  Rect.around(points) else panic("{selector} is empty")
}

test "the legend lists the parts that were found" {
  tab = open_with(Example.giraffe.drawing())
  expect tab.count(css("[data-part]")) == 0
  tab.click("Parts")
  expect tab.texts(css(".legend li"))
    == ["body", "head", "neck", "snout", "2 ears", "4 legs", "tail", "flattest seat"]
}

fn legs_and_tails(drawing: Drawing) -> List<Text> {
  tab = open_with(drawing)
  tab.click("Parts")
  tab.texts(css(".legend li")).filter(label => label.contains("leg") or label.contains("tail"))
}

test "a horse's hanging tail is a tail, whichever way it faces" {
  outline = [
    (500, 500), (1200, 500), (1260, 260), (1360, 220), (1600, 380), (1560, 460), (1380, 420),
    (1280, 640), (1240, 1130), (1170, 1130), (1170, 790), (590, 790), (590, 1130), (520, 1130),
    (480, 640), (400, 900), (340, 860), (420, 560), (500, 500),
  ]
  forward = each(1, -1)
  two_legged = Drawing {
    strokes: [through(outline.map(((x, y)) => (1000 + forward * (x - 1000), y)))],
    head: Dot { x: 1000 + forward * 400, y: 340 },
  }

  expect legs_and_tails(two_legged) == ["2 legs", "tail"]
}

test "so is the tail of a horse with four legs" {
  expect legs_and_tails(Drawing { strokes: [horse], head: horse_head }) == ["4 legs", "tail"]
}

test "a caterpillar's last leg is a leg" {
  strokes = [350, 580, 810, 1040, 1270].flat_map(x => [
    oval(F64(x), 720.0, 122.0, 122.0),
    through([(x, 842), (x, 950)]),
  ])
  caterpillar = Drawing {
    strokes: strokes + [oval(1510.0, 620.0, 150.0, 150.0)],
    head: Dot { x: 1510, y: 620 },
  }

  expect legs_and_tails(caterpillar) == ["5 legs"]
}

test "each of the young has a larger head, a shorter snout and stubbier legs than the last" {
  tab = open_with(Example.anteater.drawing())
  tab.click("Parts")
  shapes = everyone.map(who => {
    body = own_box(tab, who, "[data-part=body]").height()
    head = own_box(tab, who, "[data-part=head]").width()
    (
      head / body,
      own_box(tab, who, "[data-part=snout]").width() / head,
      own_box(tab, who, "[data-part=leg]").height() / body,
    )
  })

  for i in 1..shapes.size {
    (elder, younger) = (shapes[i - 1], shapes[i])
    expect younger.0 > 1.08 * elder.0 and younger.1 < 0.92 * elder.1 and younger.2 < 0.95 * elder.2
  }
}

test "a marking is on the same part of every relative" {
  tab = open_with(Drawing {
    ..Example.anteater.drawing(),
    strokes: Example.anteater.drawing().outline(),
  })

  tab.click("Parts")
  tab.click("Crayon")
  marks = [
    ("snout", 1800, 670), ("head", 1560, 600), ("body", 1000, 600), ("leg", 730, 950),
    ("tail", 300, 600),
  ]
  for i, (part, x, y) in marks {
    draw(tab, [(x, y), (x + 20, y + 20)])
    for who in everyone {
      mark = path_points(tab, "{who} .stroke:nth-of-type({i + 2})")
      region = path_borders(tab, "{who} [data-part={part}]")
      expect mark.size >= 2 and mark.all(p => encloses(region, p))
    }
  }
}

test "a line that ends on the outline ends on it for everyone" {
  tab = open_beast()
  tab.click("Crayon")
  draw(tab, [(1480, 300), (1650, 530)])
  for who in everyone {
    line = path_points(tab, "{who} [data-ink=crayon]")
    outline = path_points(tab, "{who} [data-ink=pen]")
    for end in [line[0], line[line.size - 1]] {
      // A pointer is only accurate to a pixel, which is about 3 units here.
      expect nearest_on_line(end, outline) is some(near) and distance(near, end) < 6.0
    }
  }
}

test "the baby sits astride the level stretch, and moves when a hump is drawn there" {
  tab = open_with(beast_with_back([(200, 450), (750, 450), (850, 560), (1380, 520)]))
  tab.click("Parts")
  rider = placed_box(tab, baby, "[data-part=body]")
  seat = Rect.around(path_points(tab, ".seat")) else panic("there's no seat")
  expect 200.0 <= seat.left and seat.right <= 755.0 and seat.top == 450.0 and seat.bottom == 450.0
  expect rider.left >= seat.left - 10.0 and rider.right <= seat.right + 10.0
  expect rider.top < 350.0 and 450.0 < rider.bottom < 500.0

  tab.click("Pen")
  draw(tab, [(380, 450), (470, 330), (560, 450)])

  // The flattest is now the gentle slope beyond x = 850, and the 430 units of seat begin just
  // before it.
  expect placed_box(tab, baby, "[data-part=body]").center().x.is_near(1040.0, 25.0)
}

test "on a slope the baby leans with its seat" {
  tab = open_with(beast_with_back([(200, 660), (1380, 420)]))
  lean = placed(tab, baby, point(100.0, 0.0)) - placed(tab, baby, point(0.0, 0.0))
  expect (lean.y / lean.x).is_near(-240.0 / 1180.0, 0.02)
}

fn placed_box(tab: BrowserTab, relative: Str, selector: Str) -> Rect {
  box = own_box(tab, relative, selector)
  corners = [point(box.left, box.top), point(box.right, box.bottom)]
  Rect.around(corners.map(corner => placed(tab, relative, corner))) else panic("there are corners")
}

test "a walk moves everyone's legs, and they stand still again to be drawn on" {
  tab = open_beast()
  tab.set_frame_rate(20)
  standing = everyone.map(who => path_points(tab, "{who} .stroke"))
  tab.click("Walk")
  wait(300ms)
  for i, who in everyone {
    walking = path_points(tab, "{who} .stroke")
    expect walking != standing[i] and walking.size == standing[i].size
  }

  tap_at(tab, 800, 700)
  expect tab.attribute("Walk", "aria-pressed") == "false"
  expect everyone.map(who => path_points(tab, "{who} [data-ink=pen]")) == standing
}

test "a walk ends with the family that was taking it" {
  tab = open_beast()
  tab.click("Walk")
  tab.click("Draw my own")
  wait(1s)
  tab.click("Undo")
  expect tab.attribute("Walk", "aria-pressed") == "false"
}

test "a stripe that's being painted is already where it will stay" {
  tab = open_beast()
  drag_through(tab, [(1620, 300), (800, 800)])
  wet = everyone.map(who => path_points(tab, "{who} [data-ink=brush]"))
  tab.pointer_up()
  expect everyone.map(who => path_points(tab, "{who} [data-ink=brush]")) == wet
}

test "everyone's coat fills their own outline, and holds in their own paint" {
  tab = open_beast()
  for number, who in everyone {
    outline = path_points(tab, "{who} [data-ink=pen]")
    coat = path_points(tab, "{who} .coat")
    expect coat.all(p => nearest_on_line(p, outline) is some(near) and distance(near, p) < 7.0)
    expect tab.attribute(css("{who} [clip-path]"), "clip-path") == "url(#inside-{number})"
    expect path_points(tab, "#inside-{number} path") == coat
  }
}

test "the baby keeps its seat as the adult bobs along" {
  tab = open_beast()
  tab.set_frame_rate(20)
  origin = point(0.0, 0.0)
  seated = placed(tab, baby, origin)
  tab.click("Walk")
  wait(300ms)
  bob = placed(tab, adult, origin)
  expect bob.y < -5.0 and distance(placed(tab, baby, origin), seated + bob) < 0.01
}

test "the last youngster's crayon tail is in the picture" {
  beast = level_beast()
  tail = through([(200, 600), (-500, 400)], tip: :crayon)
  tab = open_with(Drawing { ..beast, strokes: beast.strokes + [tail] })
  expect tab.bounding_box(css("[data-number='2'] [data-ink=crayon]")).x
    >= tab.bounding_box(stage()).x
}
