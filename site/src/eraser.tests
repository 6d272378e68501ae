import ./geometry { point }
import ./sketches { through }

const back = through([(0, 0), (1000, 0)])
const stripe = through([(500, 0), (500, 300)], tip: :brush)

test "a quick rub touches what it jumps over, and a wide stroke is easier to touch" {
  expect touched([back, stripe], none, point(100.0, -200.0), point(100.0, 200.0)) == [back]
  expect touched([back, stripe], none, point(540.0, 40.0), point(540.0, 40.0)) == [stripe]
}

test "the outline goes only if nothing else was touched" {
  expect remaining([back, stripe], [back, stripe]) == [back]
  expect remaining([back, stripe], [back]) == [stripe]
}
