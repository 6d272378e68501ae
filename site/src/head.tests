// The tap on the head that makes a family, and the Head tool.
import test_tabs { BrowserTab, css }
import ./drawing { Dot, Drawing }
import ./geometry { distance, nearest_on_line, point }
import ./readings { in_hand, prompt, saved_drawing, scenery_in }
import ./sketches { dog_head, encloses, horse, horse_head, level_beast, sun, through }
import ./steps { draw, draw_beast, open_beast, open_with, settle, tap_at, trace_over }

with test_tabs

test "an eye that's dotted into a lone head counts as the tap, and Undo takes that back" {
  tab = open_with(Drawing {})
  trace_over(tab, [dog_head])
  only_head = saved_drawing(tab)
  tap_at(tab, 1470, 430)
  expect tab.count(css(".relative")) == 4 and in_hand(tab) == "Brush"

  tab.click("Undo")
  expect saved_drawing(tab) == only_head and tab.count(css(".stroke")) == 1
  expect in_hand(tab) == "Pen" and prompt(tab) == "All drawn? Tap its head!"
}

test "a tap beside the animal is only a dot, and a wobbly tap on it is still a tap" {
  tab = open_with(Drawing {})
  draw_beast(tab)
  tap_at(tab, 900, 1050)
  expect tab.count(css(".stroke")) == 4 and tab.count(css(".relative")) == 0
  draw(tab, [(1620, 390), (1630, 398), (1615, 400)])
  expect tab.count(css(".relative")) == 4
}

test "the head tap sorts out a sun in the same step of Undo, and the Head tool sorts nothing" {
  set_time_limit(2m)
  sketch = Drawing { strokes: [sun, horse] }
  tab = open_with(sketch)
  tap_at(tab, 1410, 340)
  expect scenery_in(tab) == [sun.points()] and tab.count(css(".relative .stroke")) == 4
  tab.click("Undo")
  expect saved_drawing(tab) == sketch and tab.is_disabled("Undo")

  earlier = open_with(Drawing { ..sketch, head: horse_head })
  earlier.click("Head")
  tap_at(earlier, 600, 650)
  expect saved_drawing(earlier).head != horse_head
    and saved_drawing(earlier).strokes == sketch.strokes
}

// The larger a drawing is, the further a tap may miss it.
fn open_long_tailed() -> BrowserTab {
  beast = level_beast()
  open_with(Drawing { strokes: beast.strokes + [through([(200, 600), (-1300, 600)])] })
}

test "a family that came from a near miss is still there when its tail is rubbed out" {
  tab = open_long_tailed()
  tap_at(tab, 1620, 195)
  settle()
  expect tab.count(css(".relative")) == 4
  tab.click("Eraser")
  tap_at(tab, -500, 600)
  expect tab.count(css(".relative .stroke")) == 4
}

test "the head that's saved is on the animal, wherever a first tap or the Head tool falls" {
  set_time_limit(2m)
  tab = open_long_tailed()
  if each(false, true) {
    tap_at(tab, 800, 700)
    settle()
    tab.click("Head")
  }

  for (x, y) in [(1620, 390), (1620, 195), (1795, 400), (1700, 575), (1435, 300), (800, 950)] {
    tap_at(tab, x, y)
    drawing = saved_drawing(tab)
    head = drawing.head?.point() else panic("the tap was refused")
    outline = drawing.strokes[0].points()
    expect distance(head, point(F64(x), F64(y))) < 70.0
    expect encloses([outline], head)
      or nearest_on_line(head, outline) is some(near) and distance(near, head) < 1.0
    tab.click("Undo")
    settle()
  }
}

test "the head can be moved, but only to somewhere on the animal" {
  tab = open_beast()
  tab.click("Head")
  tap_at(tab, 800, 1100)
  expect saved_drawing(tab).head == Dot { x: 1620, y: 390 }
  tap_at(tab, 300, 700)
  expect saved_drawing(tab).head is some(head) and (head.x - 300).abs() < 5
}
