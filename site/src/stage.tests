import test_tabs { BrowserTab, css, wait }
import ./drawing { Dot, Drawing }
import ./geometry { distance, nearest_on_line, point }
import ./readings { baby, placed, prompt, saved_drawing, scenery_in, stage }
import ./sketches { bear, encloses, horse, horse_head, level_beast, sun, through }
import ./steps { drag_through, draw, open_beast, open_with, settle, tap_at }

with test_tabs

// Its back is level from x = 300 to 850, and humped after that.
fn draw_beast(tab: BrowserTab) {
  draw(tab, [(300, 450), (850, 450), (1000, 560), (1150, 430), (1300, 520), (1450, 450)])
  draw(tab, [
    (1450, 450), (1480, 250), (1760, 250), (1760, 530), (1560, 530), (1500, 850), (1400, 850),
  ])
  draw(tab, [
    (1400, 850), (1400, 1120), (1280, 1120), (1280, 850), (520, 850), (520, 1120), (400, 1120),
    (400, 850), (300, 850), (300, 480),
  ])
}

test "the page leads a child from a blank sheet to a family" {
  tab = open_with(Drawing {})
  expect prompt(tab) == "Draw a big grown-up animal, from the side."
  draw(tab, [(300, 450), (500, 450)])
  expect prompt(tab) == "Keep going! Join up the line to give it a body."
  draw_beast(tab)
  expect prompt(tab) == "All drawn? Tap its head!"
  expect tab.count(css(".relative")) == 0

  tap_at(tab, 1620, 390)
  expect prompt(tab) == "Paint a stripe on the grown-up, and everyone gets one!"
  expect tab.count(css(".relative")) == 4
  expect tab.count(css("{baby} .stroke")) == 4

  tab.click("Undo")
  expect prompt(tab) == "All drawn? Tap its head!"
  expect tab.count(css(".stroke")) == 4
}

test "a tap beside the animal is only a dot, and a wobbly tap on it is still a tap" {
  tab = open_with(Drawing {})
  draw_beast(tab)
  tap_at(tab, 900, 1050)
  expect tab.count(css(".stroke")) == 4 and tab.count(css(".relative")) == 0
  draw(tab, [(1620, 390), (1630, 398), (1615, 400)])
  expect tab.count(css(".relative")) == 4
}

test "the page says why a baby isn't riding" {
  tab = open_with(bear)
  expect prompt(tab) == "Its back is too short to ride on, so the baby walks."
}

test "it says so too when the pen or the Head tool has just taken the seat away" {
  tab = open_with(Drawing { ..bear, head: Dot { x: 1000, y: 900 } })
  tab.click("Head")
  expect prompt(tab) == "Wrong end? Tap where the grown-up's head really is."
  tap_at(tab, 1000, 400)
  expect prompt(tab) == "Its back is too short to ride on, so the baby walks."
  tab.click("Pen")
  expect prompt(tab) == "Its back is too short to ride on, so the baby walks."
  tab.click("Eye")
  expect prompt(tab) == "Tap the grown-up to give it an eye."
}

test "a double tap on the head leaves no paint" {
  tab = open_with(Drawing {})
  draw_beast(tab)
  tap_at(tab, 1620, 390)
  tap_at(tab, 1620, 390)
  expect tab.count(css("{baby} .stroke")) == 3
  settle()
  tap_at(tab, 1620, 390)
  expect tab.count(css("{baby} .stroke")) == 4
}

test "a youngster that's drawn on jumps, and the page says where to draw" {
  tab = open_beast()
  tab.set_frame_rate(30)
  tab.click("Crayon")
  rest = placed(tab, baby, point(900.0, 650.0))
  tap_at(tab, rest.x.to_int_clamped(), rest.y.to_int_clamped() - 30)
  wait(200ms)
  expect placed(tab, baby, point(900.0, 650.0)).y < rest.y - 50.0
  expect prompt(tab)
    == "The young ones copy the grown-up, so draw on the big one, or switch on Scenery!"
  expect tab.is_disabled("Undo")

  wait(3s)
  expect placed(tab, baby, point(900.0, 650.0)) == rest
  expect prompt(tab) == "Give the grown-up a smile, whiskers or a hat."
}

test "an outline that's rubbed out and drawn again waits for its head to be tapped" {
  tab = open_beast()
  tab.click("Eraser")
  tap_at(tab, 800, 500)
  tab.click("Pen")
  settle()
  draw_beast(tab)
  expect prompt(tab) == "All drawn? Tap its head!"
}

test "for someone who wants less motion, the baby is seated at once" {
  tab = open_with(Drawing {})
  tab.set_reduced_motion(true)
  draw_beast(tab)
  tap_at(tab, 1620, 390)
  at_once = tab.attribute(css(baby), "transform")
  settle()
  expect tab.attribute(css(baby), "transform") == at_once
}

test "the view keeps still while a line is drawn, even if it was on its way somewhere" {
  tab = open_beast()
  tab.set_frame_rate(20)
  tab.click("More young")
  wait(200ms)
  drag_through(tab, [(800, 600), (800, 700)])
  held = tab.attribute(stage(), "viewBox")
  wait(1s)
  expect tab.attribute(stage(), "viewBox") == held
  tab.pointer_up()
  wait(1s)
  expect tab.attribute(stage(), "viewBox") != held
}

test "the right button doesn't draw" {
  tab = open_with(Drawing {})
  tab.right_click(stage())
  expect tab.is_disabled("Undo")
}

// The larger a drawing is, the further a tap may miss it.
fn open_long_tailed() -> BrowserTab {
  beast = level_beast()
  open_with(Drawing { strokes: beast.strokes + [through([(200, 600), (-1300, 600)])] })
}

test "a family that came from a near miss is still there when its tail is rubbed out" {
  tab = open_long_tailed()
  tap_at(tab, 1620, 195)
  settle()
  expect tab.count(css(".relative")) == 4
  tab.click("Eraser")
  tap_at(tab, -500, 600)
  expect tab.count(css(".relative .stroke")) == 4
}

test "the head that's saved is on the animal, wherever a first tap or the Head tool falls" {
  set_time_limit(2m)
  tab = open_long_tailed()
  if each(false, true) {
    tap_at(tab, 800, 700)
    settle()
    tab.click("Head")
  }

  for (x, y) in [(1620, 390), (1620, 195), (1795, 400), (1700, 575), (1435, 300), (800, 950)] {
    tap_at(tab, x, y)
    drawing = saved_drawing(tab)
    head = drawing.head?.point() else panic("the tap was refused")
    outline = drawing.strokes[0].points()
    expect distance(head, point(F64(x), F64(y))) < 70.0
    expect encloses([outline], head)
      or nearest_on_line(head, outline) is some(near) and distance(near, head) < 1.0
    tab.click("Undo")
    settle()
  }
}

test "the head tap sorts out a sun in the same step of Undo, and the Head tool sorts nothing" {
  set_time_limit(2m)
  sketch = Drawing { strokes: [sun, horse] }
  tab = open_with(sketch)
  tap_at(tab, 1410, 340)
  expect scenery_in(tab) == [sun.points()] and tab.count(css(".relative .stroke")) == 4
  tab.click("Undo")
  expect saved_drawing(tab) == sketch and tab.is_disabled("Undo")

  earlier = open_with(Drawing { ..sketch, head: horse_head })
  earlier.click("Head")
  tap_at(earlier, 600, 650)
  expect saved_drawing(earlier).head != horse_head
    and saved_drawing(earlier).strokes == sketch.strokes
}
