// When the view and the young move, and when they keep still.
import test_tabs { css, wait }
import ./drawing { Drawing }
import ./readings { baby, stage }
import ./steps { drag_through, draw_beast, open_beast, open_with, settle, tap_at }

with test_tabs

test "for someone who wants less motion, the baby is seated at once" {
  tab = open_with(Drawing {})
  tab.set_reduced_motion(true)
  draw_beast(tab)
  tap_at(tab, 1620, 390)
  at_once = tab.attribute(css(baby), "transform")
  settle()
  expect tab.attribute(css(baby), "transform") == at_once
}

test "the view keeps still while a line is drawn, even if it was on its way somewhere" {
  tab = open_beast()
  tab.set_frame_rate(20)
  tab.click("More young")
  wait(200ms)
  drag_through(tab, [(800, 600), (800, 700)])
  held = tab.attribute(stage(), "viewBox")
  wait(1s)
  expect tab.attribute(stage(), "viewBox") == held
  tab.pointer_up()
  wait(1s)
  expect tab.attribute(stage(), "viewBox") != held
}
