import ./geometry { Point, distance, nearest_on_line, point }

const paper = Lattice { origin: point(0.0, 0.0), spacing: 100.0, columns: 2, rows: 2 }

// The middle knot is pulled from (100, 100) on the paper to (150, 125).
fn pulled_net() -> Net {
  var knots = paper.at_rest().knots
  knots[1][1] = Knot { x: 384, y: 320 }
  Net.of(knots) else panic("this net has no fold")
}

fn line(from: (u8, u8), to: (u8, u8)) -> Stroke {
  dots = [Dot { x: from.0, y: from.1 }, Dot { x: to.0, y: to.1 }]
  Stroke { ink: Ink { tip: :pen, color: :ink }, dots: dots.list() }
}

fn carried_points(stroke: Stroke) -> List<Point> {
  carry_strokes(pin_strokes([stroke], paper), pulled_net())[0].spots.map(spot => paper.point(spot))
}

test "a long straight line bends with the net" {
  expect carried_points(line((0, 100), (200, 100)))
    == [point(0.0, 100.0), point(150.0, 125.0), point(200.0, 100.0)]
}

test "whatever touches the middle of a line still touches it" (
  from: (u8, u8),
  to: (u8, u8),
  along: u8,
) {
  stroke = line(from, to)
  touch = stroke.dots[0].point().mix(stroke.dots[1].point(), F64(along) / 255.0)
  moved = paper.carry(pulled_net(), touch)
  nearest = nearest_on_line(moved, carried_points(stroke)) else panic("the line has gone")

  // Both are rounded to a step of the net, which is 0.4 units here before it's stretched.
  expect distance(moved, nearest) < 1.0
}
