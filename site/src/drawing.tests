import json

const black_pen = Ink { tip: :pen, color: :ink }

test "a stroke skips positions that are too close to matter" {
  var stroke = Stroke { ink: black_pen, dots: [Dot { x: 0, y: 0 }] }
  for x in [2.0, 5.0, 7.4, 9.0, 20.0] { stroke.extend_to(point(x, 0.0)) }
  expect stroke.dots.map(dot => dot.x) == [0, 7, 20]
}

test "a pointer that's dragged far away stays on the paper" {
  expect Dot.near(point(1e9, -1e9)) == Dot { x: 10_000, y: -10_000 }
}

test "only the pen's strokes are the outline" {
  line = Stroke { ink: black_pen, dots: [Dot { x: 1, y: 1 }] }
  stripe = Stroke { ink: Ink { tip: :brush, color: :ink }, dots: [Dot { x: 2, y: 2 }] }
  expect Drawing { strokes: [stripe, line] }.outline() == [line]
}

test "a saved drawing reads back the same" (drawing: Drawing) {
  expect json.try_decode<Drawing>(json.encode(drawing)) == drawing
}
