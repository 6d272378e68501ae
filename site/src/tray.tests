import test_tabs { css }
import ./drawing { Dot, Drawing, Tip }
import ./geometry { point }
import ./readings { adult, baby, everyone, path_points, prompt, saved_drawing }
import ./sketches { encloses, level_beast, oval, through }
import ./steps { drag_through, draw, open_beast, open_with, settle, tap_at }

with test_tabs

test "a stripe appears on everyone while it's being painted, in the color that was picked" {
  tab = open_beast()
  tab.click("Purple")
  drag_through(tab, [(800, 520), (800, 800)])
  for name in everyone {
    expect tab.attribute(css("{name} [data-ink=brush]"), "stroke") == Color.purple.hex
  }

  tab.pointer_up()
  expect tab.count(css("[data-ink=brush]")) == 4
}

test "each tool keeps its own color, and a color puts down the eraser" {
  tab = open_beast()
  tab.click("Green")
  tab.click("Crayon")
  expect tab.attribute("Black", "aria-pressed") == "true"
  tab.click("Eraser")
  expect tab.count(css(".colors [aria-pressed=true]")) == 0
  tab.click("Pink")
  expect tab.texts(css(".tools [aria-pressed=true]")) == ["Brush"]
}

test "an animal that's drawn in color still gets a family" {
  tab = open_with(Drawing {})
  expect tab.texts(css(".tools button")) == ["Pen", "Eraser"]
  tab.click("Red")
  draw(tab, [(400, 400), (1500, 400), (1500, 900), (400, 900), (400, 400)])
  tap_at(tab, 1400, 600)
  expect tab.attribute(css("{baby} .stroke"), "stroke") == Color.red.hex
}

test "an eye stays where it was put, and is larger on the baby before that's made small" {
  tab = open_beast()
  tab.click("Eye")
  draw(tab, [(1650, 380), (1200, 700)])
  expect saved_drawing(tab).strokes[1].dots.size == 1
  widths = [adult, baby].map(name => {
    (tab.attribute(css("{name} [data-ink=eye]"), "stroke-width") else "").to_float() else 0.0
  })

  expect widths[0] > 0.0 and widths[1] > 1.4 * widths[0]
}

test "Fill colors everyone's coat, but not if it misses" {
  tab = open_beast()
  tab.click("Fill")
  tap_at(tab, 800, 1100)
  expect tab.is_disabled("Undo")
  tap_at(tab, 800, 700)
  for name in everyone {
    expect tab.attribute(css("{name} .coat"), "fill") == Color.blue.hex
  }
}

test "the eraser takes a stripe and spares the outline, until it's used on that alone" {
  tab = open_beast()
  draw(tab, [(800, 500), (800, 800)])
  tab.click("Eraser")
  draw(tab, [(800, 600), (800, 400)])
  expect tab.count(css("[data-ink=brush]")) == 0 and tab.count(css("[data-ink=pen]")) == 4

  draw(tab, [(800, 600), (800, 400)])
  expect prompt(tab) == "Draw a big grown-up animal, from the side."
  tab.click("Undo")
  expect tab.count(css(".relative")) == 4
}

test "the pen adds to everyone's shape" {
  tab = open_beast()
  tab.click("Pen")
  draw(tab, [(200, 600), (-100, 600), (-100, 700), (200, 700)])
  expect encloses([path_points(tab, "{adult} .coat")], point(0.0, 650.0))
  expect tab.count(css("{baby} .stroke")) == 2
}

test "the head can be moved, but only to somewhere on the animal" {
  tab = open_beast()
  tab.click("Head")
  tap_at(tab, 800, 1100)
  expect saved_drawing(tab).head == Dot { x: 1620, y: 390 }
  tap_at(tab, 300, 700)
  expect saved_drawing(tab).head is some(head) and (head.x - 300).abs() < 5
}

test "a pen stripe beside a gap in the outline doesn't open the gap" {
  body = oval(1000.0, 600.0, 450.0, 250.0, share: 0.88)
  tab = open_with(Drawing { strokes: [body], head: Dot { x: 650, y: 600 } })
  expect encloses([path_points(tab, "{adult} .coat")], point(1380.0, 640.0))
  tab.click("Pen")
  draw(tab, [(1300, 414), (1300, 786)])
  expect encloses([path_points(tab, "{adult} .coat")], point(1380.0, 640.0))
}

test "rubbing the grass doesn't take a stripe whose hidden end is there" {
  stripe = through([(800, 600), (800, 1150)], tip: :brush)
  tab = open_with(level_beast().adding(stripe))
  tab.click("Eraser")
  tap_at(tab, 800, 1100)
  expect tab.count(css("[data-ink=brush]")) == 4
}

test "all round the animal, the eraser takes just what shows under it" {
  set_time_limit(2m)
  (x, y) = each((800, 330), (60, 700), (800, 1100), (1700, 800))
  tip = each(Tip.crayon, :eye)
  painted = level_beast().adding(through([(900, 700), (x, y)], tip: :brush))
  tab = open_with(painted.adding(through([(x, y)], tip: tip)))
  tab.click("Eraser")
  tap_at(tab, x, y)
  expect saved_drawing(tab).strokes.map(stroke => stroke.ink.tip) == [:pen, :brush]
  settle()
  tap_at(tab, 900, 700)
  expect saved_drawing(tab).strokes.map(stroke => stroke.ink.tip) == [:pen]
}
