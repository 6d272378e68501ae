// Where the net at rest lies on the paper, and how a line on the paper is pinned to it.
import ./geometry { Point, point }
import ./net { Knot, Net, Spot, area, farthest, steps }

pub data Lattice { origin: Point, spacing: F64, columns: Size, rows: Size }

pub fn Lattice.at_rest(self) -> Net { Net.at_rest(@columns, @rows) }

// The smallest drawing that has a body gets a spacing of 0.6, and the largest one of 455.
pub spec fn Lattice.suits_a_drawing(self) -> Bool {
  0.6 <= @spacing <= 500.0 and @origin.x.abs() <= 12_000.0 and @origin.y.abs() <= 12_000.0
}

pub fn Lattice.pin(self, p: Point) -> Knot {
  // The pin is where the point is, to within half a step.
  claim if @suits_a_drawing() and p.x.abs() <= 10_000.0 and p.y.abs() <= 10_000.0 {
    (F64(result.x) - (p.x - @origin.x) / @spacing * F64(steps)).abs() <= 0.501
      and (F64(result.y) - (p.y - @origin.y) / @spacing * F64(steps)).abs() <= 0.501
  }

  knot_near((p - @origin) / @spacing)
}

pub fn Lattice.point(self, spot: Spot) -> Point {
  @origin + point(F64(spot.x), F64(spot.y)) * (@spacing / F64(steps * steps))
}

// Where a point of the adult is on the relative that has this net.
pub fn Lattice.carry(self, net: Net, p: Point) -> Point { @point(net.carry(@pin(p))) }

// How many times as wide the net has made small spots at these pins, on average.
pub fn magnification(net: Net, pins: [Knot]) -> F64 {
  total = pins.sum(pin => {
    column = (pin.x / steps).clamp(0, net.columns() - 1)
    row = (pin.y / steps).clamp(0, net.rows() - 1)
    (above, below) = (net.knots[row], net.knots[row + 1])
    upper = area(above[column], above[column + 1], below[column])
    lower = area(below[column + 1], below[column], above[column + 1])
    (F64(upper + lower) / 2.0).sqrt() / F64(steps)
  })

  total / F64(pins.size)
}

// The knot at a position that's measured in cells.
pub fn knot_near(cells: Point) -> Knot {
  Knot {
    x: (cells.x * F64(steps)).round().to_int_clamped(-farthest, farthest),
    y: (cells.y * F64(steps)).round().to_int_clamped(-farthest, farthest),
  }
}

// Whether `pins` has the pin of each of `points`, in their order. Neighbors may share one.
pub spec fn Lattice.passes_through(self, pins: [Knot], points: [Point]) -> Bool {
  last_point = points.last() else return true
  last_pin = pins.last() else return false
  last_pin == @pin(last_point) and @passes_through(pins, points[..points.size - 1])
    or @passes_through(pins[..pins.size - 1], points)
}

pub fn Lattice.pin_line(self, points: [Point]) -> List<Knot> {
  claim @passes_through(result, points)
  claim every p in points { result.has(@pin(p)) }
  claim result.first() == points.first().map(p => @pin(p))
  claim result.last() == points.last().map(p => @pin(p))

  var pins = List<Knot>()
  for i, p in points {
    // The points so far have their pins, and a bend only ever comes after them.
    invariant @passes_through(pins, points[..i])
    invariant every k in 0..i { pins.has(@pin(points[k])) }
    invariant if i == 0 {
      pins.is_empty()
    } else {
      pins.first() == @pin(points[0]) and pins.last() == @pin(points[i - 1])
    }

    if i > 0 {
      for bend in @bends(points[i - 1], p) {
        invariant @passes_through(pins, points[..i])
        invariant every k in 0..i { pins.has(@pin(points[k])) }
        invariant pins.first() == @pin(points[0])

        if pins.last() != bend { pins.push(bend) }
      }
    }

    pin = @pin(p)
    if pins.last() != pin { pins.push(pin) }
  }

  pins
}

// A straight line bends where it passes from one triangle to the next, so it gets a pin there too.
// Without those, a long line would cut a corner and miss the lines that touch it.
fn Lattice.bends(self, start: Point, end: Point) -> List<Knot> {
  (from, to) = ((start - @origin) / @spacing, (end - @origin) / @spacing)
  shares =
    crossings(from.x, to.x) + crossings(from.y, to.y) + crossings(from.x + from.y, to.x + to.y)
  shares.sorted().map(share => knot_near(from.mix(to, share)))
}

// The shares of the way from one number to another at which a whole number is passed.
fn crossings(from: F64, to: F64) -> List<F64> {
  var shares = List<F64>()
  var whole = min(from, to).floor() + 1.0
  while whole < max(from, to) {
    shares.push((whole - from) / (to - from))
    whole += 1.0
  }

  shares
}
