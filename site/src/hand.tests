// Drawing and decorating, from pressing on the paper to letting go.
import test_tabs { css }
import ./drawing { Color }
import ./geometry { distance, point }
import ./readings { adult, baby, everyone, path_points, saved_drawing, stage }
import ./sketches { encloses }
import ./steps { drag_through, draw, open_beast, open_with, tap_at }

with test_tabs

test "a line is drawn where the pointer went, and is still there after a reload" {
  tab = open_with(Drawing {})
  draw(tab, [(300, 300), (900, 350), (1000, 800)])
  tab.reload()
  line = path_points(tab, ".stroke")
  expect distance(line[0], point(300.0, 300.0)) < 3.0
  expect distance(line[line.size - 1], point(1000.0, 800.0)) < 3.0
}

test "Undo in the middle of a line drops that line too" {
  tab = open_with(Drawing {})
  draw(tab, [(300, 300), (900, 300)])
  drag_through(tab, [(300, 500), (900, 500)])
  expect tab.count(css(".stroke")) == 2
  tab.press("ctrl+z")
  tab.pointer_up()
  expect tab.count(css(".stroke")) == 0
}

test "a second finger doesn't draw, and an interrupted line is dropped" {
  tab = open_with(Drawing {})
  tab.finger_down(stage(), 300.0, 300.0)
  tab.finger_down(stage(), 900.0, 900.0, finger: 2)
  tab.finger_move(stage(), 1200.0, 900.0, finger: 2)
  tab.finger_up(finger: 2)
  tab.finger_move(stage(), 600.0, 300.0)
  tab.finger_up()
  expect path_points(tab, ".stroke").all(p => p.y.is_near(300.0, 3.0))

  tab.finger_down(stage(), 300.0, 600.0)
  tab.finger_move(stage(), 600.0, 600.0)
  tab.cancel_touch()
  expect tab.count(css(".stroke")) == 1
}

test "a stripe appears on everyone while it's being painted, in the color that was picked" {
  tab = open_beast()
  tab.click("Purple")
  drag_through(tab, [(800, 520), (800, 800)])
  for name in everyone {
    expect tab.attribute(css("{name} [data-ink=brush]"), "stroke") == Color.purple.hex
  }

  tab.pointer_up()
  expect tab.count(css("[data-ink=brush]")) == 4
}

test "an eye stays where it was put, and is larger on the baby before that's made small" {
  tab = open_beast()
  tab.click("Eye")
  draw(tab, [(1650, 380), (1200, 700)])
  expect saved_drawing(tab).strokes[1].dots.size == 1
  widths = [adult, baby].map(name => {
    (tab.attribute(css("{name} [data-ink=eye]"), "stroke-width") else "").to_float() else 0.0
  })

  expect widths[0] > 0.0 and widths[1] > 1.4 * widths[0]
}

test "Fill colors everyone's coat, but not if it misses" {
  tab = open_beast()
  tab.click("Fill")
  tap_at(tab, 800, 1100)
  expect tab.is_disabled("Undo")
  tap_at(tab, 800, 700)
  for name in everyone {
    expect tab.attribute(css("{name} .coat"), "fill") == Color.blue.hex
  }
}

test "the pen adds to everyone's shape" {
  tab = open_beast()
  tab.click("Pen")
  draw(tab, [(200, 600), (-100, 600), (-100, 700), (200, 700)])
  expect encloses([path_points(tab, "{adult} .coat")], point(0.0, 650.0))
  expect tab.count(css("{baby} .stroke")) == 2
}
