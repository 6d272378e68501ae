// A net is a sheet of square cells, each cut into two triangles, that is laid over the adult.
// A relative is the same net with its knots moved, and every stroke rides along on it.
//
// A net can be stretched but never torn or folded. That is why lines which meet on the adult meet
// on each relative, and why a marking can't slide off the part that it was drawn on.

// Positions are whole numbers, so that the checks are exact. A cell at rest is this many steps
// wide.
pub const steps = 256

pub const farthest = 10_000_000

pub type Steps = Int where -farthest <= it <= farthest

pub data Knot { x: Steps, y: Steps }

// Where a point has been carried to. It's finer than a Knot, with `steps` units to each step.
pub data Spot { x: Int, y: Int }

// Twice the area of a triangle, which is negative if it has been turned over.
pub fn area(a: Knot, b: Knot, c: Knot) -> Int {
  (Int(b.x) - a.x) * (Int(c.y) - a.y) - (Int(b.y) - a.y) * (Int(c.x) - a.x)
}

fn is_full_grid(knots: [List<Knot>]) -> Bool {
  knots.size >= 2 and knots[0].size >= 2 and knots.all(row => row.size == knots[0].size)
}

spec fn is_unfolded(knots: [List<Knot>], row: Int, column: Int) -> Bool {
  area(knots[row][column], knots[row][column + 1], knots[row + 1][column]) > 0
    and area(knots[row + 1][column + 1], knots[row + 1][column], knots[row][column + 1]) > 0
}

// With a rectangle for its border, the net can't curl round and overlap itself.
fn has_straight_border(knots: [List<Knot>]) -> Bool {
  require is_full_grid(knots)

  (top, bottom) = (knots[0], knots[knots.size - 1])
  last = top.size - 1
  top.all(knot => knot.y == top[0].y)
    and bottom.all(knot => knot.y == bottom[0].y)
    and knots.all(row => row[0].x == top[0].x and row[last].x == top[last].x)
}

pub type Net { pub readonly knots: List<List<Knot>> }
  claim is_full_grid(@knots) and has_straight_border(@knots)
  claim every row in 0..@knots.size - 1 {
    every column in 0..@knots[0].size - 1 { is_unfolded(@knots, row, column) }
  }

// This is the only way to make a net, so whatever proposes the knots needs no proof of its own.
pub fn Net.of(take knots: List<List<Knot>>) -> Net? {
  claim if result is some(net) { net.knots == old knots }

  // A sound net is never refused, which would leave a youngster looking older than it should.
  claim if is_full_grid(old knots) and has_straight_border(old knots) and result is none {
    any row in 0..(old knots).size - 1 {
      any column in 0..(old knots)[0].size - 1 { not is_unfolded(old knots, row, column) }
    }
  }

  if not is_full_grid(knots) or not has_straight_border(knots) { return none }
  for row in 0..knots.size - 1 {
    // The rows above are sound. Saying so spares the prover a long search.
    invariant every r in 0..row {
      every c in 0..knots[0].size - 1 { is_unfolded(knots, r, c) }
    }

    (above, below) = (knots[row], knots[row + 1])
    for column in 0..above.size - 1 {
      // This row is sound so far.
      invariant every c in 0..column { is_unfolded(knots, row, c) }

      if area(above[column], above[column + 1], below[column]) <= 0 { return none }
      if area(below[column + 1], below[column], above[column + 1]) <= 0 { return none }
    }
  }

  Net { knots }
}

pub fn Net.at_rest(columns: Int, rows: Int) -> Net {
  require columns >= 1 and rows >= 1

  knots = List.filled_by(rows + 1, row => {
    List.filled_by(columns + 1, column => Knot { x: column * steps, y: row * steps })
  })

  Net.of(knots) else panic("a net of squares has no fold")
}

pub fn Net.columns(self) -> Int { @knots[0].size - 1 }
pub fn Net.rows(self) -> Int { @knots.size - 1 }

// Whether a spot is on a triangle's side of its edge from `a` to `b`.
spec fn is_beside(spot: Spot, a: Knot, b: Knot) -> Bool {
  (b.x - a.x) * (spot.y - a.y * steps) >= (b.y - a.y) * (spot.x - a.x * steps)
}

spec fn is_inside(spot: Spot, a: Knot, b: Knot, c: Knot) -> Bool {
  is_beside(spot, a, b) and is_beside(spot, b, c) and is_beside(spot, c, a)
}

// If `pin` was in either triangle of this cell, edges included, `spot` is in the same triangle now.
pub spec fn Net.keeps_in_cell(self, pin: Knot, spot: Spot, row: Int, column: Int) -> Bool {
  (across, down) = (pin.x - column * steps, pin.y - row * steps)
  (above, below) = (@knots[row], @knots[row + 1])
  if 0 <= across <= steps and 0 <= down <= steps {
    (across + down > steps or is_inside(spot, above[column], above[column + 1], below[column]))
      and (across + down < steps
        or is_inside(spot, below[column + 1], below[column], above[column + 1]))
  } else {
    true
  }
}

// Where this net takes the point that was at `pin` on the net at rest. A point beyond the border
// keeps its distance from the border.
pub fn Net.carry(self, pin: Knot) -> Spot {
  claim every row in 0..@rows() {
    every column in 0..@columns() { @keeps_in_cell(pin, result, row, column) }
  }

  (x, y) = (Int(pin.x).clamp(0, @columns() * steps), Int(pin.y).clamp(0, @rows() * steps))
  (column, row) = (min(x / steps, @columns() - 1), min(y / steps, @rows() - 1))
  spot = @in_cell(row, column, x - column * steps, y - row * steps)
  prove every r in 0..@rows() {
    every c in 0..@columns() { @keeps_in_cell(Knot { x, y }, spot, r, c) }
  } by {
    cells_agree(self, Knot { x, y }, row, column, r, c)
  }

  Spot { x: spot.x + (pin.x - x) * steps, y: spot.y + (pin.y - y) * steps }
}

type Offset = Int where 0 <= it <= steps

fn Net.in_cell(self, row: Int, column: Int, across: Offset, down: Offset) -> Spot {
  require 0 <= row < @rows() and 0 <= column < @columns()

  (above, below) = (@knots[row], @knots[row + 1])
  if across + down <= steps {
    between(above[column], above[column + 1], below[column], across, down)
  } else {
    between(below[column + 1], below[column], above[column + 1], steps - across, steps - down)
  }
}

// Starts at a triangle's corner, and goes so many steps along each of the two edges from there.
fn between(corner: Knot, b: Knot, c: Knot, toward_b: Offset, toward_c: Offset) -> Spot {
  require toward_b + toward_c <= steps
  claim if area(corner, b, c) > 0 { is_inside(result, corner, b, c) }

  stay = steps - toward_b - toward_c
  Spot {
    x: corner.x * stay + b.x * toward_b + c.x * toward_c,
    y: corner.y * stay + b.y * toward_b + c.y * toward_c,
  }
}

// The net never tears: a pin on the edge between two cells goes to the same spot by either of them.
proof fn cells_agree(net: Net, pin: Knot, row: Int, column: Int, r: Int, c: Int) {
  require 0 <= row < net.rows() and 0 <= column < net.columns()
  require 0 <= r < net.rows() and 0 <= c < net.columns()
  require 0 <= pin.x - column * steps <= steps and 0 <= pin.y - row * steps <= steps
  claim net.keeps_in_cell(
    pin,
    net.in_cell(row, column, pin.x - column * steps, pin.y - row * steps),
    r,
    c,
  )

  (across, down) = (pin.x - c * steps, pin.y - r * steps)
  if 0 <= across <= steps and 0 <= down <= steps {
    spot = net.in_cell(row, column, pin.x - column * steps, pin.y - row * steps)
    (above, below) = (net.knots[r], net.knots[r + 1])
    prove is_unfolded(net.knots, r, c)
    if c != column { sides_agree(net, row, min(c, column), pin.y - row * steps) }
    if r != row { ends_agree(net, min(r, row), c, across) }
    prove spot == net.in_cell(r, c, across, down)

    if across + down >= steps {
      prove spot == between(below[c + 1], below[c], above[c + 1], steps - across, steps - down)
    }
  }
}

proof fn sides_agree(net: Net, row: Int, column: Int, down: Offset) {
  require 0 <= row < net.rows() and 0 <= column < net.columns() - 1
  claim net.in_cell(row, column, steps, down) == net.in_cell(row, column + 1, 0, down)
}

proof fn ends_agree(net: Net, row: Int, column: Int, across: Offset) {
  require 0 <= row < net.rows() - 1 and 0 <= column < net.columns()
  claim net.in_cell(row, column, across, steps) == net.in_cell(row + 1, column, across, 0)
}
