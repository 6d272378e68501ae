// These read the family back from the page, and hold it to the rules.
import test_tabs { BrowserTab, css }
import ./drawing { Drawing }
import ./examples { Example }
import ./geometry { distance, nearest_on_line }
import ./readings { baby, everyone, path_borders, path_points, placed, stage }
import ./sketches { beast_with_back, encloses, level_beast, through }
import ./steps { drag_through, draw, open_beast, open_with }

with test_tabs

// Goes round one of a relative's paths, before the relative is scaled and put in its place.
fn own_box(tab: BrowserTab, relative: Str, selector: Str) -> Rect {
  points = path_points(tab, "{relative} {selector}")
  Rect.around(points) else panic("{selector} is empty")
}

test "each of the young has a larger head, a shorter snout and stubbier legs than the last" {
  tab = open_with(Example.anteater.drawing())
  tab.click("Parts")
  shapes = everyone.map(who => {
    body = own_box(tab, who, "[data-part=body]").height()
    head = own_box(tab, who, "[data-part=head]").width()
    (
      head / body,
      own_box(tab, who, "[data-part=snout]").width() / head,
      own_box(tab, who, "[data-part=leg]").height() / body,
    )
  })

  for i in 1..shapes.size {
    (elder, younger) = (shapes[i - 1], shapes[i])
    expect younger.0 > 1.08 * elder.0 and younger.1 < 0.92 * elder.1 and younger.2 < 0.95 * elder.2
  }
}

test "a marking is on the same part of every relative" {
  tab = open_with(Drawing {
    ..Example.anteater.drawing(),
    strokes: Example.anteater.drawing().outline(),
  })

  tab.click("Parts")
  tab.click("Crayon")
  marks = [
    ("snout", 1800, 670), ("head", 1560, 600), ("body", 1000, 600), ("leg", 730, 950),
    ("tail", 300, 600),
  ]
  for i, (part, x, y) in marks {
    draw(tab, [(x, y), (x + 20, y + 20)])
    for who in everyone {
      mark = path_points(tab, "{who} .stroke:nth-of-type({i + 2})")
      region = path_borders(tab, "{who} [data-part={part}]")
      expect mark.size >= 2 and mark.all(p => encloses(region, p))
    }
  }
}

test "a line that ends on the outline ends on it for everyone" {
  tab = open_beast()
  tab.click("Crayon")
  draw(tab, [(1480, 300), (1650, 530)])
  for who in everyone {
    line = path_points(tab, "{who} [data-ink=crayon]")
    outline = path_points(tab, "{who} [data-ink=pen]")
    for end in [line[0], line[line.size - 1]] {
      // A pointer is only accurate to a pixel, which is about 3 units here.
      expect nearest_on_line(end, outline) is some(near) and distance(near, end) < 6.0
    }
  }
}

test "the baby sits astride the level stretch, and moves when a hump is drawn there" {
  tab = open_with(beast_with_back([(200, 450), (750, 450), (850, 560), (1380, 520)]))
  tab.click("Parts")
  rider = placed_box(tab, baby, "[data-part=body]")
  seat = Rect.around(path_points(tab, ".seat")) else panic("there's no seat")
  expect 200.0 <= seat.left and seat.right <= 755.0 and seat.top == 450.0 and seat.bottom == 450.0
  expect rider.left >= seat.left - 10.0 and rider.right <= seat.right + 10.0
  expect rider.top < 350.0 and 450.0 < rider.bottom < 500.0

  tab.click("Pen")
  draw(tab, [(380, 450), (470, 330), (560, 450)])

  // The flattest is now the gentle slope beyond x = 850, and the 430 units of seat begin just
  // before it.
  expect placed_box(tab, baby, "[data-part=body]").center().x.is_near(1040.0, 25.0)
}

test "on a slope the baby leans with its seat" {
  tab = open_with(beast_with_back([(200, 660), (1380, 420)]))
  lean = placed(tab, baby, point(100.0, 0.0)) - placed(tab, baby, point(0.0, 0.0))
  expect (lean.y / lean.x).is_near(-240.0 / 1180.0, 0.02)
}

fn placed_box(tab: BrowserTab, relative: Str, selector: Str) -> Rect {
  box = own_box(tab, relative, selector)
  corners = [point(box.left, box.top), point(box.right, box.bottom)]
  Rect.around(corners.map(corner => placed(tab, relative, corner))) else panic("there are corners")
}

test "a stripe that's being painted is already where it will stay" {
  tab = open_beast()
  drag_through(tab, [(1620, 300), (800, 800)])
  wet = everyone.map(who => path_points(tab, "{who} [data-ink=brush]"))
  tab.pointer_up()
  expect everyone.map(who => path_points(tab, "{who} [data-ink=brush]")) == wet
}

test "everyone's coat fills their own outline, and holds in their own paint" {
  tab = open_beast()
  for number, who in everyone {
    outline = path_points(tab, "{who} [data-ink=pen]")
    coat = path_points(tab, "{who} .coat")
    expect coat.all(p => nearest_on_line(p, outline) is some(near) and distance(near, p) < 7.0)
    expect tab.attribute(css("{who} [clip-path]"), "clip-path") == "url(#inside-{number})"
    expect path_points(tab, "#inside-{number} path") == coat
  }
}

test "the last youngster's crayon tail is in the picture" {
  beast = level_beast()
  tail = through([(200, 600), (-500, 400)], tip: :crayon)
  tab = open_with(Drawing { ..beast, strokes: beast.strokes + [tail] })
  expect tab.bounding_box(css("[data-number='2'] [data-ink=crayon]")).x
    >= tab.bounding_box(stage()).x
}
