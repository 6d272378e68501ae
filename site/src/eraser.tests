import test_tabs { css }
import ./geometry { point }
import ./readings { adult, everyone, prompt, saved_drawing }
import ./sketches { level_beast, through }
import ./steps { draw, draw_beast, draw_dog, open_beast, open_with, settle, tap_at }

const back = through([(0, 0), (1000, 0)])
const stripe = through([(500, 0), (500, 300)], tip: :brush)

test "a quick rub touches what it jumps over, and a wide stroke is easier to touch" {
  expect touched([back, stripe], none, point(100.0, -200.0), point(100.0, 200.0)) == [back]
  expect touched([back, stripe], none, point(540.0, 40.0), point(540.0, 40.0)) == [stripe]
}

test "the outline goes only if nothing else was touched" {
  expect remaining([back, stripe], [back, stripe]) == [back]
  expect remaining([back, stripe], [back]) == [stripe]
}

test "a marking stays when the leg that it was on is rubbed out" with test_tabs {
  set_time_limit(2m)
  tab = draw_dog()
  tab.click("Crayon")
  draw(tab, [(1110, 1000), (1190, 1000)])
  tab.click("Eraser")
  tap_at(tab, 1150, 900)
  expect tab.count(css("{adult} [data-ink=pen]")) == 5
  expect everyone.all(who => tab.count(css("{who} [data-ink=crayon]")) == 1)
  tab.click("Parts")
  expect tab.texts(css(".legend li")).has("3 legs")
}

test "the eraser takes a stripe and spares the outline, until it's used on that alone"
    with test_tabs {
  tab = open_beast()
  draw(tab, [(800, 500), (800, 800)])
  tab.click("Eraser")
  draw(tab, [(800, 600), (800, 400)])
  expect tab.count(css("[data-ink=brush]")) == 0 and tab.count(css("[data-ink=pen]")) == 4

  draw(tab, [(800, 600), (800, 400)])
  expect prompt(tab) == "Draw a big grown-up animal, from the side."
  tab.click("Undo")
  expect tab.count(css(".relative")) == 4
}

test "rubbing the grass doesn't take a stripe whose hidden end is there" with test_tabs {
  overlong = through([(800, 600), (800, 1150)], tip: :brush)
  tab = open_with(level_beast().adding(overlong))
  tab.click("Eraser")
  tap_at(tab, 800, 1100)
  expect tab.count(css("[data-ink=brush]")) == 4
}

test "all round the animal, the eraser takes just what shows under it" with test_tabs {
  set_time_limit(2m)
  (x, y) = each((800, 330), (60, 700), (800, 1100), (1700, 800))
  tip = each(Tip.crayon, :eye)
  painted = level_beast().adding(through([(900, 700), (x, y)], tip: :brush))
  tab = open_with(painted.adding(through([(x, y)], tip: tip)))
  tab.click("Eraser")
  tap_at(tab, x, y)
  expect saved_drawing(tab).strokes.map(stroke => stroke.ink.tip) == [:pen, :brush]
  settle()
  tap_at(tab, 900, 700)
  expect saved_drawing(tab).strokes.map(stroke => stroke.ink.tip) == [:pen]
}

test "an outline that's rubbed out and drawn again waits for its head to be tapped" with test_tabs {
  tab = open_beast()
  tab.click("Eraser")
  tap_at(tab, 800, 500)
  tab.click("Pen")
  settle()
  draw_beast(tab)
  expect prompt(tab) == "All drawn? Tap its head!"
}
