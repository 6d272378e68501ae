// It's proved that each dot gets its pin. These are about the pins between the dots.
import ./geometry { distance, nearest_on_segment }

// Its steps are one unit wide, and it's small enough that many lines leave it.
const paper = Lattice { origin: point(-100.0, 50.0), spacing: 256.0, columns: 4, rows: 3 }

fn somewhere(x: u8, y: u8) -> Point { point(F64(x) * 7.0 - 400.0, F64(y) * 5.0 - 200.0) }

// Whether a line of the net passes between two positions, by more than their rounding.
fn is_divided(a: Int, b: Int) -> Bool {
  (min(a, b) + 1).floor_div(steps) < (max(a, b) - 2).floor_div(steps)
}

test "a line is pinned wherever it leaves a triangle" (from: (u8, u8), to: (u8, u8)) {
  pins = paper.pin_line([somewhere(from.0, from.1), somewhere(to.0, to.1)])
  for i in 1..pins.size {
    (a, b) = (pins[i - 1], pins[i])
    expect not is_divided(a.x, b.x) and not is_divided(a.y, b.y)
    expect not is_divided(a.x + a.y, b.x + b.y)
  }
}

test "the pins of a straight line are on it, and never turn back" (from: (u8, u8), to: (u8, u8)) {
  (start, end) = (somewhere(from.0, from.1), somewhere(to.0, to.1))
  places = paper.pin_line([start, end]).map(pin => paper.origin + point(F64(pin.x), F64(pin.y)))
  expect places.all(p => distance(p, nearest_on_segment(p, start, end)) < 0.71)
  expect places.map(p => distance(p, start)).is_sorted()
}

test "on the net at rest, a point is shown where it was drawn" (x: u8, y: u8) {
  expect paper.carry(paper.at_rest(), somewhere(x, y)) == somewhere(x, y)
}

test "dots that are closer than a step share a pin, and a line may come back to its start" {
  dots = [point(0.0, 60.0), point(0.2, 60.0), point(9.0, 60.0), point(0.0, 60.0)]
  expect paper.pin_line(dots).map(pin => (pin.x, pin.y)) == [(100, 10), (109, 10), (100, 10)]
}
