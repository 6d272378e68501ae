import ./sketches { oval, through }

const body = oval(0.0, 0.0, 400.0, 300.0)
const hat = through([(0, -300), (0, -600)], tip: :crayon)

fn strays(stroke: Stroke) -> Bool {
  is_stray(stroke, [body, hat], Silhouette.of([body], none) else panic("there's no body"))
}

test "a stripe may start and end outside the animal" {
  expect not strays(through([(100, -500), (100, 500)], tip: :brush))
  expect strays(through([(600, -500), (600, 500)], tip: :brush))
}

test "a crayon's mark may hang on another, but paint out there wouldn't show" {
  expect not strays(through([(0, -640)], tip: :crayon))
  expect strays(through([(0, -700)], tip: :crayon))
  expect strays(through([(0, -640)], tip: :brush))
}
