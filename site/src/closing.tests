// Which gaps in an outline are closed, and that they stay so.
import test_tabs
import ./beasts { Dial, line_through, turned }
import ./drawing { Dot, Drawing }
import ./geometry { point }
import ./readings { adult, path_points }
import ./silhouette { Silhouette }
import ./sketches { encloses, oval, shape_of, through }
import ./steps { draw, open_with }

fn Silhouette.has(self, x: F64, y: F64) -> Bool { @covers(point(x, y)) }

test "an outline that stops short is closed" {
  expect shape_of([oval(0.0, 0.0, 400.0, 300.0, share: each(0.99, 0.95, 0.85))]).has(0.0, 0.0)
}

test "an outline in four pieces with gaps between them is closed" {
  pieces = [
    through([(60, 0), (840, 0)]),
    through([(900, 60), (900, 440)]),
    through([(840, 500), (60, 500)]),
    through([(0, 440), (0, 60)]),
  ]
  expect shape_of(pieces).has(450.0, 250.0)
}

test "a gap in the body is closed, and the space between stick legs isn't" {
  beast = shape_of([
    oval(0.0, 0.0, 400.0, 250.0, share: 0.92),
    through([(-150, 230), (-150, 700)]),
    through([(-50, 245), (-50, 700)]),
  ])
  expect beast.has(0.0, 0.0) and beast.has(-150.0, 600.0)
  expect not beast.has(-100.0, 500.0)
}

test "the space between two feet that point at each other isn't closed" {
  beast = shape_of([
    oval(0.0, 0.0, 400.0, 250.0),
    through([(-160, 230), (-160, 700), (-110, 700)]),
    through([(0, 250), (0, 700)]),
  ])
  expect not beast.has(-80.0, 500.0)
}

test "stick legs aren't webbed by bridges that lead only to a wider one, which was left out" {
  beast = shape_of([
    oval(0.0, 0.0, 270.0, 175.0),
    through([(-162, 140), (-170, 600)]),
    through([(-76, 168), (-80, 440)]),
    through([(0, 175), (0, 312)]),
    through([(76, 168), (80, 583)]),
    through([(162, 140), (170, 600)]),
  ])
  expect [-120.0, -40.0, 40.0, 120.0].all(x => not beast.has(x, 250.0))
}

test "once the head has been tapped, nothing that the pen adds takes any of the body away" (
  gap: Dial,
  second_gap: Dial,
  lines: [(Dial, Dial, Dial); 3],
) {
  set_time_limit(2m)
  rim = oval(0.0, 0.0, 450.0, 250.0, share: turned(gap, 0.85, 0.99)).points()
  strokes = [line_through(rim[..25]), line_through(rim[24 + second_gap / 4..])]
  var drawing = Drawing { strokes: strokes.list(), head: Dot { x: -350, y: 0 } }
  first = shape_of(drawing.outline())

  // The grid changes with the drawing's size, so the cells at the very edge are left out.
  flesh = first.grid
    .cells_where(cell => first.thickness[cell] > 20.0)
    .map(cell => first.grid.center(cell))
  for (start, x, y) in lines {
    end = point(turned(x, -700.0, 700.0), turned(y, -500.0, 500.0))
    drawing = drawing.adding(line_through([rim[3 * start], end]))
    shape = shape_of(drawing.outline())
    expect flesh.count(p => not shape.has(p.x, p.y)) == 0
  }
}

test "a pen stripe beside a gap in the outline doesn't open the gap" with test_tabs {
  body = oval(1000.0, 600.0, 450.0, 250.0, share: 0.88)
  tab = open_with(Drawing { strokes: [body], head: Dot { x: 650, y: 600 } })
  expect encloses([path_points(tab, "{adult} .coat")], point(1380.0, 640.0))
  tab.click("Pen")
  draw(tab, [(1300, 414), (1300, 786)])
  expect encloses([path_points(tab, "{adult} .coat")], point(1380.0, 640.0))
}
