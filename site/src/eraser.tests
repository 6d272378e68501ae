import test_tabs { css }
import ./geometry { point }
import ./readings { adult, everyone }
import ./sketches { through }
import ./steps { draw, draw_dog, tap_at }

const back = through([(0, 0), (1000, 0)])
const stripe = through([(500, 0), (500, 300)], tip: :brush)

test "a quick rub touches what it jumps over, and a wide stroke is easier to touch" {
  expect touched([back, stripe], none, point(100.0, -200.0), point(100.0, 200.0)) == [back]
  expect touched([back, stripe], none, point(540.0, 40.0), point(540.0, 40.0)) == [stripe]
}

test "the outline goes only if nothing else was touched" {
  expect remaining([back, stripe], [back, stripe]) == [back]
  expect remaining([back, stripe], [back]) == [stripe]
}

test "a marking stays when the leg that it was on is rubbed out" with test_tabs {
  set_time_limit(2m)
  tab = draw_dog()
  tab.click("Crayon")
  draw(tab, [(1110, 1000), (1190, 1000)])
  tab.click("Eraser")
  tap_at(tab, 1150, 900)
  expect tab.count(css("{adult} [data-ink=pen]")) == 5
  expect everyone.all(who => tab.count(css("{who} [data-ink=crayon]")) == 1)
  tab.click("Parts")
  expect tab.texts(css(".legend li")).has("3 legs")
}
