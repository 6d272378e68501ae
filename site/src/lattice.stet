// Where the net at rest lies on the paper, and how a line on the paper is pinned to it.
import ./geometry { Point, point }
import ./net { Knot, Net, Spot, area, farthest, steps }

pub data Lattice { origin: Point, spacing: F64, columns: Size, rows: Size }

pub fn Lattice.at_rest(self) -> Net { Net.at_rest(@columns, @rows) }

pub fn Lattice.pin(self, p: Point) -> Knot { knot_near((p - @origin) / @spacing) }

pub fn Lattice.point(self, spot: Spot) -> Point {
  @origin + point(F64(spot.x), F64(spot.y)) * (@spacing / F64(steps * steps))
}

// Where a point of the adult is on the relative that has this net.
pub fn Lattice.carry(self, net: Net, p: Point) -> Point { @point(net.carry(@pin(p))) }

// How many times as wide the net has made small spots at these pins, on average.
pub fn magnification(net: Net, pins: [Knot]) -> F64 {
  total = pins.sum(pin => {
    column = (pin.x / steps).clamp(0, net.columns() - 1)
    row = (pin.y / steps).clamp(0, net.rows() - 1)
    (above, below) = (net.knots[row], net.knots[row + 1])
    upper = area(above[column], above[column + 1], below[column])
    lower = area(below[column + 1], below[column], above[column + 1])
    (F64(upper + lower) / 2.0).sqrt() / F64(steps)
  })

  total / F64(pins.size)
}

// The knot at a position that's measured in cells.
pub fn knot_near(cells: Point) -> Knot {
  Knot {
    x: (cells.x * F64(steps)).round().to_int_clamped(-farthest, farthest),
    y: (cells.y * F64(steps)).round().to_int_clamped(-farthest, farthest),
  }
}

// A straight line bends where it passes from one triangle to the next, so it gets a pin there too.
// Without those, a long line would cut a corner and miss the lines that touch it.
pub fn Lattice.pin_line(self, points: [Point]) -> List<Knot> {
  var pins = List<Knot>()
  for i, p in points {
    if i > 0 {
      (from, to) = ((points[i - 1] - @origin) / @spacing, (p - @origin) / @spacing)
      shares =
        crossings(from.x, to.x) + crossings(from.y, to.y) + crossings(from.x + from.y, to.x + to.y)
      for share in shares.sorted() { pins.push(knot_near(from.mix(to, share))) }
    }

    pins.push(@pin(p))
  }

  pins.dedup()
  pins
}

// The shares of the way from one number to another at which a whole number is passed.
fn crossings(from: F64, to: F64) -> List<F64> {
  var shares = List<F64>()
  var whole = min(from, to).floor() + 1.0
  while whole < max(from, to) {
    shares.push((whole - from) / (to - from))
    whole += 1.0
  }

  shares
}
