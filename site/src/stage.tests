// What a press on the paper does besides drawing, and the presses that are ignored.
import test_tabs { css, wait }
import ./drawing { Drawing }
import ./geometry { point }
import ./readings { baby, placed, prompt, stage }
import ./steps { draw_beast, open_beast, open_with, settle, tap_at }

with test_tabs

test "a double tap on the head leaves no paint" {
  tab = open_with(Drawing {})
  draw_beast(tab)
  tap_at(tab, 1620, 390)
  tap_at(tab, 1620, 390)
  expect tab.count(css("{baby} .stroke")) == 3
  settle()
  tap_at(tab, 1620, 390)
  expect tab.count(css("{baby} .stroke")) == 4
}

test "a youngster that's drawn on jumps, and the page says where to draw" {
  tab = open_beast()
  tab.set_frame_rate(30)
  tab.click("Crayon")
  rest = placed(tab, baby, point(900.0, 650.0))
  tap_at(tab, rest.x.to_int_clamped(), rest.y.to_int_clamped() - 30)
  wait(200ms)
  expect placed(tab, baby, point(900.0, 650.0)).y < rest.y - 50.0
  expect prompt(tab)
    == "The young ones copy the grown-up, so draw on the big one, or switch on Scenery!"
  expect tab.is_disabled("Undo")

  wait(3s)
  expect placed(tab, baby, point(900.0, 650.0)) == rest
  expect prompt(tab) == "Give the grown-up a smile, whiskers or a hat."
}

test "the right button doesn't draw" {
  tab = open_with(Drawing {})
  tab.right_click(stage())
  expect tab.is_disabled("Undo")
}
